# offsets
Run to run control: corrects the setting for each new job, by separating the biases of its machine, its material and its other factors.
