// Times large shops that measure only some of their runs, and panics if one is too slow.
// test/sampled.sh builds and runs this.

import offsets { Controller, Entry, Factor, Increments, Process }
import /bench/timing { timed }

const process = Process {
  factors: [
    Factor { name: "machine", spread: 2.0, drift: 0.02 },
    Factor { name: "material", spread: 2.0 },
    Factor { name: "product", spread: 2.0 },
  ],
  gain: 0.5,
  baseline: 5.0,
  baseline_spread: 2.0,
  noise: 0.1,
  increments: Increments { lowest: 10, highest: 60, step: 0.5 },
}

// Each step takes a few seconds, and this leaves room for a slow machine.
const time_allowed = 40s

fn import_and_load() {
  var shop = Controller(process), sheet = List<Entry>()
  check_time("starting the runs", time_allowed, () => {
    for run in 0..200_000 {
      shop.start_run("{run}", ["{run % 19}", "{run % 29}", "{run % 953}"], 40)
      if run % 50 == 0 { sheet.push(Entry { name: "{run}", measured: 25.0 }) }
    }
  })

  check_time("the sheet", time_allowed, () => shop.report_sheet(sheet))
  check_time("setting a limit", time_allowed, () => shop.set_limit(4.0))
  check_advice(shop)
  check_time("saving and loading", time_allowed, () => reload(edit shop))
  check_advice(shop)
}

fn check_advice(shop: Controller) {
  advice = shop.recommend(["0", "0", "0"], 25.0)
  is_right =
    advice is :ready(next) and next.setting == 40 and next.result_uncertainty.to_fixed(2) == "0.41"
  if not is_right { panic("the advice is {advice}") }
}

// What became of the results of the runs that brought in a shop's labels.
table Past | measured: F64? {
  awaited  | none
  counted  | 25.0
  held     | 250.0
}

const label_count = 1000

fn shop_with(past: Past) -> Controller {
  var shop = Controller(process)
  shop.set_limit(4.0)
  for run in 0..label_count {
    shop.start_run("{run}", ["0", "0", "{run}"], 40)
    if past.measured is some(measured) { shop.report("{run}", measured) }
  }

  shop
}

// Starts runs of one combination, and reports a result after each batch of them.
fn run_batches(edit shop: Controller, count: Int, size: Int) {
  for _ in 0..count {
    for _ in 0..size { shop.start_run("{shop.events().size}", ["0", "0", "0"], 40) }
    shop.report("{shop.events().size - 1}", 25.0)
  }
}

// However much a shop knows, its runs without results should cost about what they do in a new one.
// So a sample should take about as long as its results alone, and its runs in a new shop.
fn pay_only_for_results(past: Past) {
  var sampled = shop_with(past), results_only = shop_with(past), small = Controller(process)
  running = timed(() => run_batches(edit results_only, 100, 1))
    + timed(() => run_batches(edit small, 100, 2000))
  check_time(
    "running after {past} results",
    allowance(running),
    () => run_batches(edit sampled, 100, 2000),
  )

  loading = timed(() => reload(edit results_only)) + timed(() => reload(edit small))
  check_time("loading after {past} results", allowance(loading), () => reload(edit sampled))
}

// A busy machine may also pause the program.
fn allowance(expected: Duration) -> Duration { expected * 8 + 1s }

fn reload(edit shop: Controller) { shop = Controller.from_json(shop.to_json()) }

fn check_time<E>(task: Str, allowed: Duration, work: fn() fails E) fails E {
  taken = timed(work)
  Console.print("{task} took {taken}, of {allowed} allowed")
  if taken > allowed { panic("{task} is too slow") }
}

fn main() {
  for past in Past.all { pay_only_for_results(past) }
  import_and_load()
}
