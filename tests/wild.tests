// Wild results, shifted labels and sheets of results, in the plating shop of the README's example.

import offsets {
  Comparison, Controller, Entry, Factor, Increments, Label, Process, RefusedEntry, Setting,
}

pub const plating = Process {
  factors: [
    Factor { name: "tank", spread: 2.0, drift: 0.02 },
    Factor { name: "metal", spread: 2.0 },
  ],
  gain: 0.5,
  baseline: 5.0,
  baseline_spread: 2.0,
  noise: 0.1,
  increments: Increments { lowest: 10, highest: 60, step: 0.5 },
}

fn Controller.plate(
  edit self,
  job: Int,
  tank: Str,
  metal: Str,
  measured: F64?,
  setting: Setting = 40,
) {
  @start_run("job {job}", [tank, metal], setting)
  if measured is some(value) { @report("job {job}", value) }
}

fn after_three_jobs() -> Controller {
  var shop = Controller(plating)
  shop.set_limit(4.0)
  shop.plate(1, "A", "steel", 26.0)
  shop.plate(2, "A", "brass", 28.0)
  shop.plate(3, "B", "steel", 23.5)
  shop
}

fn Controller.advice(self, tank: Str, metal: Str, target: F64 = 25.0) -> Text {
  advice = @recommend([tank, metal], target)
  setting = advice.best_guess().setting.text().without_trailing_zeros()
  match advice {
    :ready(_) => "ready at {setting}"
    :needs_pilot(_) => "pilot at {setting}"
    :in_doubt(_, labels) => "{labels.map(label => label.name).join(" and ")} in doubt at {setting}"
    :out_of_range(_) => "out of range at {setting}"
  }
}

// A job's verdict and its surprise.
fn Controller.status(self, job: Int, places: Size = 2) -> Text {
  match @verdict("job {job}") else panic("no such job") {
    :awaited => "awaited"
    :counted(comparison) => "counted {comparison.surprise.to_fixed(places)}"
    :held(comparison) => "held {comparison.surprise.to_fixed(places)}"
    :confirmed(comparison) => "confirmed {comparison.surprise.to_fixed(places)}"
  }
}

fn Controller.comparison(self, job: Int) -> Comparison {
  @verdict("job {job}")?.comparison() else panic("no result")
}

test "a slipped decimal point is held, for as long as there's a limit" {
  var shop = after_three_jobs()
  for job in 1..=3 { expect shop.verdict("job {job}") is some(:counted(_)) }
  shop.plate(4, "A", "steel", 260.0)
  held = shop.comparison(4)
  expect shop.status(4, places: 1) == "held 1623.5"
  expect held.expected_result.to_fixed(2) == "26.00" and held.uncertainty.to_fixed(3) == "0.144"
  expect shop.held_runs() == ["job 4"] and shop.run("job 4")?.measured == 260.0
  expect shop.advice("A", "steel") == "ready at 38"

  shop.set_limit(none)
  expect shop.limit() is none and shop.verdict("job 4") == :counted(held)
  expect shop.advice("A", "steel") == "out of range at 10"
  shop.set_limit(4.0)
  expect shop.advice("A", "steel") == "ready at 38"

  expect shop.report("job 4", 26.1) fails :already_reported("job 4")
  shop.withdraw("job 4")
  shop.report("job 4", 26.1)
  expect shop.status(4) == "counted 0.70"
}

test "with no limit, good results outweigh a huge one" {
  var shop = after_three_jobs()
  shop.set_limit(none)
  shop.plate(4, "A", "steel", each(1e16, 1e17, 1e18, 1e20, -1e20))
  for job in 5..505 { shop.plate(job, "A", "steel", 26.0) }
  if each(false, true) { shop = Controller.from_json(shop.to_json()) }

  expect shop.advice("A", "steel") == "ready at 38"
  expect shop.recommend(["A", "steel"], 25.0).best_guess().ideal_setting.is_near(38.0, 0.001)
}

// By then, only tank A's drift can explain the result.
test "a huge result after a long stretch in one tank spares the other" {
  var shop = after_three_jobs()
  shop.set_limit(none)
  for job in 4..504 { shop.plate(job, "A", "steel", 26.0) }
  shop.plate(504, "A", "steel", 1e20)
  expect shop.advice("B", "steel") == "ready at 43" and shop.advice("B", "brass") == "ready at 39"
}

test "an earlier result has the later ones judged afresh" {
  var shop = after_three_jobs()
  shop.plate(4, "C", "steel", none)
  shop.plate(5, "C", "steel", none)
  var in_order = copy shop

  shop.report("job 5", 30.0)
  expect shop.status(4) == "awaited" and shop.status(5) == "counted 2.31"
  expect shop.advice("C", "steel") == "ready at 30"
  shop.report("job 4", 27.0)
  expect shop.status(4) == "counted 1.04" and shop.status(5) == "held 21.04"
  expect shop.advice("C", "steel") == "ready at 36"

  in_order.report("job 4", 27.0)
  in_order.report("job 5", 30.0)
  for job in 4..=5 {
    expect in_order.verdict("job {job}") == shop.verdict("job {job}")
  }

  expect in_order.recommend(["C", "steel"], 25.0) == shop.recommend(["C", "steel"], 25.0)

  shop.withdraw("job 4")
  expect shop.status(5) == "counted 2.31"
}

test "a held pilot leaves the need for one, until it's confirmed" {
  var shop = after_three_jobs()
  shop.plate(4, "C", "steel", 30.0, setting: 20)
  expect shop.status(4) == "held 6.57" and shop.advice("C", "steel") == "pilot at 41"

  shop.confirm("job 4")
  expect shop.status(4) == "confirmed 6.57" and shop.advice("C", "steel") == "ready at 10"
  restored = Controller.from_json(shop.to_json())
  expect restored.status(4) == "confirmed 6.57" and restored.advice("C", "steel") == "ready at 10"

  shop.confirm("job 4")
  shop.report("job 4", 30.0)
  expect shop.to_json() == restored.to_json()

  shop.withdraw("job 4")
  shop.report("job 4", 30.0)
  expect shop.status(4) == "held 6.57"
}

test "a result that's confirmed while it counts is never held later" {
  var shop = after_three_jobs()
  shop.plate(4, "C", "steel", none)
  shop.plate(5, "C", "steel", 30.0)
  shop.confirm("job 5")
  expect shop.status(5) == "confirmed 2.31"
  shop.report("job 4", 27.0)
  expect shop.status(5) == "confirmed 21.04" and shop.held_runs().is_empty()
}

test "a surprise of exactly the limit counts, either way" {
  var shop = after_three_jobs()
  shop.plate(4, "A", "steel", each(25.0, 27.0))
  size = shop.comparison(4).surprise.abs()
  shop.set_limit(size)
  expect shop.held_runs().is_empty()
  shop.set_limit(F64.from_bits(size.bits() - 1))
  expect shop.held_runs() == ["job 4"]
}

test "a controller starts with no limit, and takes one from 1 to 1e30" {
  var shop = Controller(plating)
  expect shop.limit() is none
  limit = each(1.0, 1e30)
  shop.set_limit(limit)
  expect shop.set_limit(each(0.9999999999999999, 1.000000000000001e30)) fails :invalid_limit(_)
  expect shop.limit() == limit
}

const tank_a = Label { factor: "tank", name: "A" }

fn after_tank_a_shifts() -> Controller {
  var shop = after_three_jobs()
  shop.plate(4, "A", "steel", 27.0)
  shop.plate(5, "A", "brass", 29.0)
  shop.plate(6, "A", "steel", none)
  shop.plate(7, "B", "steel", 23.5)
  shop.plate(8, "A", "brass", 29.1)
  shop
}

test "three held results in a row put a label in doubt, until one among them counts" {
  var shop = after_tank_a_shifts()
  expect [4, 5, 6, 7, 8].map(job => shop.status(job))
    == ["held 6.94", "held 6.96", "awaited", "counted -0.02", "held 7.51"]
  expect shop.labels_in_doubt() == [tank_a]
  expect shop.advice("A", "steel") == "A in doubt at 38"
  expect shop.advice("A", "steel", target: 100.0) == "A in doubt at 60"
  expect shop.advice("B", "brass") == "ready at 39"
  expect shop.advice("A", "copper") == "pilot at 36.5"

  shop.report("job 6", 26.0)
  expect shop.verdict("job 6") is some(:counted(_)) and shop.labels_in_doubt().is_empty()
  expect shop.advice("A", "steel") == "ready at 38"
}

test "a reset ends a doubt, and changes no verdict" {
  var shop = after_tank_a_shifts()
  shop.reset(tank_a)
  expect shop.labels_in_doubt().is_empty() and shop.held_runs() == ["job 4", "job 5", "job 8"]
  expect shop.advice("B", "brass") == "ready at 39" and shop.advice("A", "steel") == "pilot at 41"

  shop.plate(9, "A", "steel", 26.0, setting: 38)
  expect shop.status(9) == "counted 1.04"
  expect shop.advice("A", "steel") == "ready at 36" and shop.advice("A", "brass") == "ready at 32"
}

test "a confirmed result ends a doubt" {
  var shop = after_tank_a_shifts()
  shop.confirm("job 4")
  expect shop.status(5) == "held 6.82" and shop.status(8) == "held 7.37"
  expect shop.labels_in_doubt().is_empty() and shop.advice("A", "steel") == "ready at 37"
}

test "a higher limit ends a doubt, and the lower one brings it back" {
  var shop = after_tank_a_shifts()
  shop.set_limit(10.0)
  expect shop.held_runs().is_empty() and shop.status(8) == "counted 4.53"
  expect shop.advice("A", "steel") == "ready at 37"

  var restored = Controller.from_json(shop.to_json())
  expect restored.limit() == 10.0
  restored.set_limit(4.0)
  expect restored.held_runs() == ["job 4", "job 5", "job 8"]
  expect restored.labels_in_doubt() == [tank_a]
}

test "a refused confirmation or limit changes nothing" {
  var shop = after_tank_a_shifts()
  before = shop.to_json()
  expect shop.confirm("job 6") fails :no_result("job 6")
  expect shop.confirm("job 99") fails :unknown_run("job 99")
  expect shop.set_limit(each(0.5, -4.0, F64.infinity(), F64.nan())) fails :invalid_limit(_)
  expect shop.to_json() == before and shop.advice("A", "steel") == "A in doubt at 38"
}

test "advice names doubts by factor, and the list has them as the labels first appeared" {
  var shop = after_three_jobs()
  for job in 4..=6 { shop.plate(job, "B", "brass", 99.0) }
  expect shop.advice("B", "brass") == "B and brass in doubt at 39"
  for job in 7..=9 { shop.plate(job, "A", "brass", 99.0) }
  expect shop.labels_in_doubt().map(label => label.name) == ["A", "brass", "B"]

  // Brass could as well be what shifted, so servicing the tanks doesn't clear it.
  shop.reset(tank_a)
  shop.reset(Label { factor: "tank", name: "B" })
  expect shop.labels_in_doubt().map(label => label.name) == ["brass"]
}

test "late results from before a reset put no doubt on the serviced label" {
  var shop = after_three_jobs()
  for job in 4..=6 { shop.plate(job, "A", "steel", none) }
  shop.reset(tank_a)
  for job in 4..=6 { shop.report("job {job}", 99.0) }
  expect shop.labels_in_doubt().map(label => label.name) == ["steel"]
}

fn Controller.doubts(self) -> List<Text> { @labels_in_doubt().map(label => label.name) }

test "a new label's pilot leaves another label in doubt" {
  var shop = after_three_jobs()
  for at, metal in ["steel", "brass", "steel", "copper"] { shop.plate(4 + at, "A", metal, none) }
  var results = sheet([(4, 29.0), (5, 31.0), (6, 29.0), (7, 29.0)])
  if each(false, true) { results.reverse() }
  for entry in results { shop.report(entry.name, entry.measured) }
  expect shop.verdict("job 7") is some(:counted(_))
  if each(false, true) { shop.confirm("job 7") }
  if each(false, true) { shop = Controller.from_json(shop.to_json()) }

  expect shop.held_runs() == ["job 4", "job 5", "job 6"] and shop.doubts() == ["A"]
  expect shop.advice("A", "steel") == "A in doubt at 38"
  expect shop.advice("A", "copper") == "A in doubt at 32"
  expect shop.advice("B", "steel") == "ready at 43"

  shop.plate(8, "A", "steel", 26.0)
  expect shop.doubts().is_empty() and shop.advice("A", "steel") == "ready at 38"
}

test "a pilot that counts doesn't break a row of held results" {
  var shop = after_three_jobs()
  shop.plate(4, "A", "steel", 29.0)
  shop.plate(5, "A", "brass", 31.0)
  shop.plate(6, "A", "copper", 29.0)
  expect shop.doubts().is_empty()

  shop.plate(7, "A", "steel", 29.0)
  expect shop.held_runs() == ["job 4", "job 5", "job 7"] and shop.doubts() == ["A"]
}

test "a held pilot adds to a doubt" {
  var shop = after_three_jobs()
  shop.plate(4, "A", "steel", 29.0)
  shop.plate(5, "A", "brass", 31.0)
  shop.plate(6, "A", "copper", 290.0)
  expect shop.held_runs() == ["job 4", "job 5", "job 6"] and shop.doubts() == ["A"]
  expect shop.advice("A", "copper") == "pilot at 36.5"
}

test "a reset tank's pilot leaves its metal in doubt" {
  var shop = after_three_jobs()
  for job in 4..=6 { shop.plate(job, "A", "steel", 29.0) }
  expect shop.doubts() == ["A", "steel"]

  shop.reset(tank_a)
  shop.plate(7, "A", "steel", 29.0)
  expect shop.doubts() == ["steel"]
  expect shop.advice("A", "steel") == "steel in doubt at 32"
  expect shop.advice("B", "steel") == "steel in doubt at 43"

  shop.plate(8, "B", "steel", 23.5)
  expect shop.doubts().is_empty()
  expect shop.advice("A", "steel") == "ready at 32" and shop.advice("B", "steel") == "ready at 43"
}

test "whether a run is a pilot follows the earlier results, however late they come or go" {
  var shop = after_three_jobs()
  shop.plate(4, "A", "copper", none)
  shop.plate(5, "A", "steel", 29.0)
  shop.plate(6, "A", "brass", 31.0)
  shop.plate(7, "A", "steel", 29.0)
  shop.plate(8, "A", "copper", 29.0)
  expect shop.doubts() == ["A"]
  shop.report("job 4", 29.0)
  expect shop.doubts().is_empty()
  shop.withdraw("job 4")
  expect shop.doubts() == ["A"]
}

fn sheet(results: [(Int, F64)]) -> List<Entry> {
  results.map(((job, measured)) => Entry { name: "job {job}", measured })
}

const first_sheet = sheet([(3, 23.5), (1, 26.0), (2, 28.0)])

fn awaiting_three_jobs() -> Controller {
  var shop = Controller(plating)
  shop.set_limit(4.0)
  shop.plate(1, "A", "steel", none)
  shop.plate(2, "A", "brass", none)
  shop.plate(3, "B", "steel", none)
  shop
}

fn after_first_sheet() -> Controller {
  var shop = awaiting_three_jobs()
  shop.report_sheet(first_sheet)
  shop
}

test "a sheet may be empty, out of run order, or sent again" {
  var shop = awaiting_three_jobs()
  shop.report_sheet([])
  for job in 1..=3 { expect shop.status(job) == "awaited" }

  shop.report_sheet(first_sheet)
  for job in 1..=3 { expect shop.verdict("job {job}") is some(:counted(_)) }
  expect shop.recommend(["B", "brass"], 25.0) is :ready(next)
    and next.setting == 39
    and next.result_uncertainty.to_fixed(2) == "0.20"

  before = shop.to_json()
  shop.report_sheet(first_sheet)
  expect shop.to_json() == before and before == after_three_jobs().to_json()
}

test "a sheet that's sent again brings back a withdrawn result" {
  var shop = after_three_jobs()
  for job in 4..=5 { shop.plate(job, "C", "steel", none) }
  with_slip = sheet([(4, 32.0), (5, 23.0)])
  shop.report_sheet(with_slip)
  shop.withdraw("job 4")
  expect shop.advice("C", "steel") == "ready at 44"

  shop.report_sheet(sheet([(5, 23.0)]))
  expect shop.advice("C", "steel") == "ready at 44"
  shop.report_sheet(with_slip)
  expect shop.held_runs() == ["job 5"] and shop.advice("C", "steel") == "ready at 26"
}

test "a sheet may repeat a result" {
  var shop = awaiting_three_jobs()
  shop.report_sheet(sheet([(1, 26.0), (3, 23.5), (1, 26.0)]))
  expect shop.status(2) == "awaited"
  expect shop.advice("A", "steel") == "ready at 38" and shop.advice("B", "brass") == "pilot at 43"
}

test "of two zeros with different signs, the first stays on record" {
  var shop = awaiting_three_jobs()
  zero = each(0.0, -0.0)
  shop.report("job 2", zero)
  shop.report_sheet(sheet([(1, zero), (1, -zero), (2, -zero)]))
  expect shop.run("job {each(1, 2)}")?.measured?.bits() == zero.bits()
}

test "a wild result in a sheet is accepted and held" {
  var shop = after_first_sheet()
  shop.plate(4, "A", "steel", none)
  shop.plate(5, "B", "steel", none)
  shop.report_sheet(sheet([(4, 260.0), (5, 23.6)]))
  expect shop.status(4, places: 1) == "held 1623.5" and shop.status(5) == "counted 0.68"
  expect shop.advice("A", "steel") == "ready at 38"
}

test "a sheet has later results judged afresh, and keeps a confirmation" {
  var shop = after_first_sheet()
  shop.plate(4, "C", "steel", none)
  shop.plate(5, "C", "steel", 30.0)
  shop.report_sheet(sheet([(4, 27.0)]))
  expect shop.status(5) == "held 21.04" and shop.advice("C", "steel") == "ready at 36"

  shop.confirm("job 5")
  shop.report_sheet(sheet([(5, 30.0), (4, 27.0)]))
  expect shop.status(5) == "confirmed 21.04" and shop.advice("C", "steel") == "ready at 33"
}

test "a sheet can put a label in doubt" {
  var shop = after_first_sheet()
  shop.plate(4, "A", "steel", none)
  for job in 5..=6 { shop.plate(job, "A", "brass", none) }
  shop.report_sheet(sheet([(6, 29.1), (4, 27.0), (5, 29.0)]))
  if each(false, true) { shop = Controller.from_json(shop.to_json()) }

  expect [4, 5, 6].map(job => shop.status(job)) == ["held 6.94", "held 6.96", "held 7.58"]
  expect shop.labels_in_doubt() == [tank_a]
  expect shop.advice("A", "steel") == "A in doubt at 38"
  expect shop.advice("B", "brass") == "ready at 39"
}

test "a sheet is refused for its first bad entry, with a single report's problem" {
  var shop = after_first_sheet()
  expect shop.report_sheet(sheet([(99, 25.0), (1, F64.nan())])) fails RefusedEntry {
    place: 1,
    problem: :unknown_run("job 99"),
  }

  expect shop.report_sheet(sheet([(each(1, 99), F64.nan())])) fails RefusedEntry {
    place: 1,
    problem: :unusable_number(_),
  }

  expect shop.report_sheet(sheet([(2, 28.5)])) fails RefusedEntry {
    place: 1,
    problem: :already_reported("job 2"),
  }
}

test "a sheet that contradicts itself reports nothing, and its message says where and why" {
  var shop = awaiting_three_jobs(), message = ""
  shop.report_sheet(sheet([(1, 26.0), (1, 26.0), (3, 23.5), (1, 26.5), (99, 25.0)])) catch refusal {
    message = "{refusal}"
  }

  expect message == "entry 4 of the sheet: run job 1 already has a different result"
  expect shop.to_json() == awaiting_three_jobs().to_json() and shop.status(1) == "awaited"
}
