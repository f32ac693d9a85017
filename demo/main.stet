// A week in a plating shop. The setting is the minutes in the tank, and the result is the coating's
// thickness, which should be 25 microns.

import offsets { Controller, Factor, Increments, Label, Process }

const plating = Process {
  factors: [
    Factor { name: "tank", spread: 2.0, drift: 0.02 },
    Factor { name: "metal", spread: 2.0 },
  ],
  gain: 0.5,
  baseline: 5.0,
  baseline_spread: 2.0,
  noise: 0.1,
  increments: Increments { lowest: 10, highest: 60, step: 0.5 },
}

fn start_job(edit controller: Controller, name: Str, tank: Str, metal: Str) {
  (kind, next) = match controller.recommend([tank, metal], 25.0) {
    :ready(next) => ("production", next)
    :needs_pilot(next) => ("pilot", next)
    :in_doubt(_, labels) => {
      suspects = labels.map(label => "{label.factor} {label.name}").join(" and ")
      return Console.print("{name}: waits for a check of {suspects}")
    }
    :out_of_range(_) => return Console.print("{name}: tank {tank} can't plate {metal} to 25")
  }

  minutes = next.setting.text().without_trailing_zeros()
  outlook = "{next.expected_result.to_fixed(2)} ± {next.result_uncertainty.to_fixed(2)}"
  Console.print("{name}: {metal} in tank {tank}, {kind} at {minutes} min, expect {outlook}")
  controller.start_run(name, [tank, metal], next.setting)
}

fn main() {
  var controller = Controller(plating)
  start_job(edit controller, "job 1", "A", "steel")
  start_job(edit controller, "job 2", "A", "brass")
  start_job(edit controller, "job 3", "B", "steel")

  Console.print("The lab reports on jobs 3, 1 and 2.")
  controller.report("job 3", 23.5)
  controller.report("job 1", 26.0)
  controller.report("job 2", 28.0)
  start_job(edit controller, "job 4", "B", "brass")

  Console.print("Tank A is refilled.")
  controller.reset(Label { factor: "tank", name: "A" })
  start_job(edit controller, "job 5", "A", "steel")

  Console.print("The lab reports on job 5.")
  controller.report("job 5", 24.1)
  start_job(edit controller, "job 6", "A", "brass")

  for label in controller.labels() {
    bias = controller.bias(label) else panic("a listed label has a bias")
    share = "{bias.estimate.to_fixed(2)} ± {bias.uncertainty.to_fixed(2)}"
    Console.print("Bias of {label.factor} {label.name}: {share}")
  }
}
