// Times a controller on a simulated plant. Pass the number of runs, and of labels for each of its
// three factors, and optionally a limit.

import offsets { Controller, Entry, Factor, Increments, Label, Process }
import random
import ./timing { timed }

const plant = Process {
  factors: [
    Factor { name: "machine", spread: 2.0, drift: 0.02 },
    Factor { name: "material", spread: 2.0 },
    Factor { name: "product", spread: 2.0 },
  ],
  gain: 1.0,
  baseline: 0.0,
  baseline_spread: 5.0,
  noise: 0.3,
  increments: Increments { lowest: 0, highest: 200, step: 0.1 },
}

// Each result is reported after up to max_delay more runs, and one in a hundred never is.
fn simulate_plant(run_count: Int, label_count: Int, max_delay: Int, limit: F64?) -> Controller {
  var controller = Controller(plant), rng = random.new(1), due = Map<Int, List<Int>>()
  controller.set_limit(limit)
  for run in 0..run_count {
    label_names = plant.factors.map(_ => "{rng.below(label_count)}")
    controller.start_run(
      "{run}",
      label_names,
      controller.recommend(label_names, 100.0).best_guess().setting,
    )
    if rng.chance(0.001) {
      controller.reset(Label { factor: "machine", name: label_names[0] })
    }

    if rng.chance(0.99) {
      due.get_or_insert(run + rng.below(max_delay + 1), []).push(run)
    }

    for finished in due.swap_remove(run) else [] {
      controller.report("{finished}", 100.0 + rng.normal())
    }
  }

  controller
}

// Starts some runs, and returns their results in a random order.
fn start_runs(
  edit controller: Controller,
  count: Int,
  label_count: Int,
  edit rng: random.Rng,
) -> List<Entry> {
  var sheet = List<Entry>()
  for _ in 0..count {
    name = "{controller.events().size}"
    controller.start_run(name, plant.factors.map(_ => "{rng.below(label_count)}"), 100)
    sheet.push(Entry { name, measured: 100.0 + plant.noise * rng.normal() })
  }

  rng.shuffle(edit sheet)
  sheet
}

// Reports the whole history as one sheet, and then some short sheets of new runs.
fn time_sheets(run_count: Int, label_count: Int, limit: F64?) {
  var controller = Controller(plant), rng = random.new(1)
  controller.set_limit(limit)
  backlog = start_runs(edit controller, run_count, label_count, edit rng)
  Console.print("sheets:")
  Console.print("  {timed(() => controller.report_sheet(backlog))} for the whole history")
  text = controller.to_json()
  Console.print("  {timed(() => { _ = Controller.from_json(text) })} to load it")

  rounds = 200
  for size in [1, 10] {
    var together = 0s, singly = 0s
    for round in 0..2 * rounds {
      sheet = start_runs(edit controller, size, label_count, edit rng)

      // A replay's cost depends on its position in binary, so simply taking turns would be unfair.
      if round.count_ones() % 2 == 0 {
        together += timed(() => controller.report_sheet(sheet))
      } else {
        singly += timed(() => {
          for entry in sheet { controller.report(entry.name, entry.measured) }
        })
      }
    }

    Console.print("  {together / rounds} for the last {size}, and {singly / rounds} one by one")
  }
}

fn main() -> u8 {
  numbers = Env.args().map(arg => arg.to_int() else 0)
  [run_count, label_count, ..] = numbers else return usage()
  limit = numbers.get(2).map(number => F64(number))
  if run_count < 1 or label_count < 1 or numbers.size > 3 { return usage() }

  for max_delay in [0, 50] {
    start = Clock.monotonic()
    controller = simulate_plant(run_count, label_count, max_delay, limit)
    simulated = Clock.monotonic()
    restored = Controller.from_json(controller.to_json())
    Console.print("{restored.labels().size} labels, results up to {max_delay} runs late:")
    Console.print("  {(simulated - start) / run_count} for each run")
    Console.print("  {Clock.monotonic() - simulated} to save and load")
    Console.print("  {restored.held_runs().size} results held")
  }

  time_sheets(run_count, label_count, limit)
  0
}

fn usage() -> u8 {
  Log.line("usage: bench RUNS LABELS_PER_FACTOR [LIMIT]")
  2
}
