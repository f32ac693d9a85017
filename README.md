# offsets
Run to run control for a shop where many kinds of job share many machines. You label each run with its factors, and report its setting and, whenever it comes, its result. The package separates the error into a bias for each label, and recommends the next setting with its uncertainty, even for a combination that was never run. If past runs can't determine a combination, it asks for a pilot run.

Add it to a Stet program with `stet add PATH/TO/THIS/FOLDER shop/offsets`.

```stet
import shop/offsets { Controller, Factor, Increments, Process }

fn main() {
  var controller = Controller(Process {
    factors: [
      Factor { name: "tank", spread: 2.0, drift: 0.02 },
      Factor { name: "metal", spread: 2.0 },
    ],
    gain: 0.5,
    baseline: 5.0,
    baseline_spread: 2.0,
    noise: 0.1,
    increments: Increments { lowest: 10, highest: 60, step: 0.5 },
  })

  controller.start_run("job 1", ["A", "steel"], 40)
  controller.start_run("job 2", ["A", "brass"], 40)
  controller.start_run("job 3", ["B", "steel"], 40)
  controller.report("job 3", 23.5)
  controller.report("job 1", 26.0)
  controller.report("job 2", 28.0)

  // Brass has never been in tank B. This prints "use 39.000000000, ± 0.20 in the result".
  match controller.recommend(["B", "brass"], target: 25.0) {
    :ready(next) =>
      Console.print("use {next.setting}, ± {next.result_uncertainty.to_fixed(2)} in the result")
    :needs_pilot(guess) => Console.print("run a pilot at {guess.setting}")
    :out_of_range(next) => Console.print("that would take a setting of {next.ideal_setting}")
  }
}
```

demo/main.stet is a longer example, with pilots and a reset. Build it with `stet build demo/main.stet -o tmp/demo`.

## Describing a process
A Kalman filter estimates the biases in this model:

    result = baseline + gain × setting + common bias + one bias for each factor + noise

| Field | What to put there |
|-|-|
| `gain` | How much the result rises when the setting rises by 1. It isn't learned, so take it from an experiment. |
| `baseline` | The result that a setting of 0 would give with no bias. |
| `baseline_spread` | How far off that may be. The error is learned as the common bias. |
| `noise` | The scatter of identical runs, including measurement error. |
| A factor's `spread` | How large the bias of a new or just reset label may be. If in doubt, err on the large side. |
| A factor's `drift` | How far a label's bias moves with each run that has it. With 0, old results count as much as new ones. |
| `increments` | The permitted settings: `lowest`, `lowest + step` and so on, up to `highest`. |

Spreads, drifts, noise and uncertainties are standard deviations, and the uncertainties are only as good as these figures. A `Setting` is an exact decimal with nine places, up to about ±9 billion. Other numbers have to be within ±1e30, and a spread or a drift can be up to 1e9 times the noise.

## Calls
| Call | What it does |
|-|-|
| `recommend(labels, target)` | Returns `:ready`, `:needs_pilot` or `:out_of_range`, each with a setting, the result to expect and their uncertainties. Labels are in the order of the factors. |
| `start_run(name, labels, setting)` | Records the next run, with the setting that was really used. |
| `report(name, measured)` | Reports a result, however late. A run that's never measured holds nothing up. |
| `withdraw(name)` | Takes back a wrong result, so that it can be reported again. |
| `reset(Label { factor, name })` | Forgets one label's bias, as after maintenance. Runs that were already started count as before the reset. |
| `labels()`, `bias(label)`, `common_bias()` | Show how the error is attributed. Runs only determine the differences within a factor, so a single bias stays less certain than a combination. |
| `run(name)`, `events()`, `process()` | Show what has been recorded. |
| `to_json()`, `Controller.from_json(text)` | Save and load everything, including runs that await results. |

A mistaken call fails with a `Problem`, such as an unknown run or the wrong number of labels.

## What's proved
These hold for calls that return.
- Results are applied in run order. After every call, what the controller knows is exactly what applying its runs and resets in order would give. A report changes only its own run, and swapping two runs' reports changes no advice.
- A reset removes no run or result, and leaves every other label's estimate exactly as it was. That it also keeps their uncertainties, and which combinations are determined, is only tested.
- A recommended setting is always a permitted one. No other is nearer to the ideal setting, once that's rounded to nine places, provided that it fits in a `Setting`.
- A combination with a label that isn't in `labels()` is always flagged for a pilot. That `labels()` has only the labels that were run, and flagging the other undetermined combinations, are only tested.
- A refused `start_run`, `report`, `withdraw` or `reset` changes nothing.

## What's only tested
- The estimates, their uncertainties and the flags, against a model that solves for all the runs at once, on random histories with late, withdrawn and missing results and resets. The pilot flag uses exact integer arithmetic, and no threshold.
- That a simulated plant stays on target, and misses by as much as the uncertainty says.
- That the most extreme numbers that are accepted still give sound answers.
- Saving and loading.

That nothing panics isn't proved. Indexes are checked at run time.

## Size and speed
The whole history is kept, at about 600 bytes a run at the peak of a save and load, and loading applies it all again. A result takes time in proportion to the square of the number of labels, and a late one also repeats the results of later runs. bench/main.stet measured these times for recommending, starting and reporting one run, with three factors:

| Labels in all | Runs | Prompt results | Up to 50 runs late | Saving and loading |
|-:|-:|-:|-:|-:|
| 30 | 1,000,000 | 0.01 ms | 0.04 ms | 5 s |
| 300 | 20,000 | 0.1 ms | 0.7 ms | 1.4 s |
| 1,000 | 3,000 | 1.6 ms | 11 ms | 3 s |

With more factors, the exact pilot test is slower until the runs have connected the labels. Six factors of 100 labels each, combined at random, averaged 5 ms and 72 ms over their first 700 runs. With 160 labels each, that benchmark took over three minutes for 1,500 runs.
