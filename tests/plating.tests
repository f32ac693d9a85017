// The plating shop of the README's example, and helpers for the tests that are set in it.

import offsets { Comparison, Controller, Entry, Factor, Increments, Label, Process, Setting }

pub const plating = Process {
  factors: [
    Factor { name: "tank", spread: 2.0, drift: 0.02 },
    Factor { name: "metal", spread: 2.0 },
  ],
  gain: 0.5,
  baseline: 5.0,
  baseline_spread: 2.0,
  noise: 0.1,
  increments: Increments { lowest: 10, highest: 60, step: 0.5 },
}

pub const tank_a = Label { factor: "tank", name: "A" }

pub fn plate(
  edit shop: Controller,
  job: Int,
  tank: Str,
  metal: Str,
  measured: F64?,
  setting: Setting = 40,
) {
  shop.start_run("job {job}", [tank, metal], setting)
  if measured is some(value) { shop.report("job {job}", value) }
}

pub fn after_three_jobs() -> Controller {
  var shop = Controller(plating)
  shop.set_limit(4.0)
  plate(edit shop, 1, "A", "steel", 26.0)
  plate(edit shop, 2, "A", "brass", 28.0)
  plate(edit shop, 3, "B", "steel", 23.5)
  shop
}

pub fn after_tank_a_shifts() -> Controller {
  var shop = after_three_jobs()
  plate(edit shop, 4, "A", "steel", 27.0)
  plate(edit shop, 5, "A", "brass", 29.0)
  plate(edit shop, 6, "A", "steel", none)
  plate(edit shop, 7, "B", "steel", 23.5)
  plate(edit shop, 8, "A", "brass", 29.1)
  shop
}

pub fn sheet(results: [(Int, F64)]) -> List<Entry> {
  results.map(((job, measured)) => Entry { name: "job {job}", measured })
}

pub fn advice(shop: Controller, tank: Str, metal: Str, target: F64 = 25.0) -> Text {
  advice = shop.recommend([tank, metal], target)
  setting = advice.best_guess().setting.text().without_trailing_zeros()
  match advice {
    :ready(_) => "ready at {setting}"
    :needs_pilot(_) => "pilot at {setting}"
    :in_doubt(_, labels) => "{labels.map(label => label.name).join(" and ")} in doubt at {setting}"
    :out_of_range(_) => "out of range at {setting}"
  }
}

// The uncertainty in the result of a run that follows the advice.
pub fn uncertainty(shop: Controller, tank: Str, metal: Str) -> Text {
  shop.recommend([tank, metal], 25.0).best_guess().result_uncertainty.to_fixed(2)
}

// A job's verdict and its surprise.
pub fn status(shop: Controller, job: Int, places: Size = 2) -> Text {
  match shop.verdict("job {job}") else panic("no such job") {
    :awaited => "awaited"
    :counted(comparison) => "counted {comparison.surprise.to_fixed(places)}"
    :held(comparison) => "held {comparison.surprise.to_fixed(places)}"
    :confirmed(comparison) => "confirmed {comparison.surprise.to_fixed(places)}"
  }
}

pub fn comparison(shop: Controller, job: Int) -> Comparison {
  shop.verdict("job {job}")?.comparison() else panic("no result")
}

pub fn doubts(shop: Controller) -> List<Text> { shop.labels_in_doubt().map(label => label.name) }

// The message that a call is refused with.
pub fn refusal<E: Shown>(call: fn() fails E) -> Text {
  call() catch problem { return "{problem}" }
  "accepted"
}
