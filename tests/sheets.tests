// Reporting many results at once.

import offsets { Controller, RefusedEntry }
import ./plating { advice, after_three_jobs, plate, plating, refusal, sheet, status, tank_a }

fn awaiting_three_jobs() -> Controller {
  var shop = Controller(plating)
  shop.set_limit(4.0)
  plate(edit shop, 1, "A", "steel", none)
  plate(edit shop, 2, "A", "brass", none)
  plate(edit shop, 3, "B", "steel", none)
  shop
}

test "a sheet may be empty, out of run order, or sent again" {
  var shop = awaiting_three_jobs()
  shop.report_sheet([])
  for job in 1..=3 { expect status(shop, job) == "awaited" }

  first_sheet = sheet([(3, 23.5), (1, 26.0), (2, 28.0)])
  shop.report_sheet(first_sheet)
  for job in 1..=3 { expect shop.verdict("job {job}") is some(:counted(_)) }
  expect shop.recommend(["B", "brass"], 25.0) is :ready(next)
    and next.setting == 39
    and next.result_uncertainty.to_fixed(2) == "0.20"

  before = shop.to_json()
  shop.report_sheet(first_sheet)
  expect shop.to_json() == before and before == after_three_jobs().to_json()
}

test "a sheet that's sent again brings back a withdrawn result" {
  var shop = after_three_jobs()
  for job in 4..=5 { plate(edit shop, job, "C", "steel", none) }
  with_slip = sheet([(4, 32.0), (5, 23.0)])
  shop.report_sheet(with_slip)
  shop.withdraw("job 4")
  expect advice(shop, "C", "steel") == "ready at 44"

  shop.report_sheet(sheet([(5, 23.0)]))
  expect advice(shop, "C", "steel") == "ready at 44"
  shop.report_sheet(with_slip)
  expect shop.held_runs() == ["job 5"] and advice(shop, "C", "steel") == "ready at 26"
}

test "a sheet may repeat a result" {
  var shop = awaiting_three_jobs()
  shop.report_sheet(sheet([(1, 26.0), (3, 23.5), (1, 26.0)]))
  expect status(shop, 2) == "awaited"
  expect advice(shop, "A", "steel") == "ready at 38" and advice(shop, "B", "brass") == "pilot at 43"
}

test "of two zeros with different signs, the first stays on record" {
  var shop = awaiting_three_jobs()
  zero = each(0.0, -0.0)
  shop.report("job 2", zero)
  shop.report_sheet(sheet([(1, zero), (1, -zero), (2, -zero)]))
  expect shop.run("job {each(1, 2)}")?.measured?.bits() == zero.bits()
}

test "a wild result in a sheet is accepted and held" {
  var shop = after_three_jobs()
  plate(edit shop, 4, "A", "steel", none)
  plate(edit shop, 5, "B", "steel", none)
  shop.report_sheet(sheet([(4, 260.0), (5, 23.6)]))
  expect status(shop, 4, places: 1) == "held 1623.5" and status(shop, 5) == "counted 0.68"
  expect advice(shop, "A", "steel") == "ready at 38"
}

test "a sheet has later results judged afresh, and keeps a confirmation" {
  var shop = after_three_jobs()
  plate(edit shop, 4, "C", "steel", none)
  plate(edit shop, 5, "C", "steel", 30.0)
  shop.report_sheet(sheet([(4, 27.0)]))
  expect status(shop, 5) == "held 21.04" and advice(shop, "C", "steel") == "ready at 36"

  shop.confirm("job 5")
  shop.report_sheet(sheet([(5, 30.0), (4, 27.0)]))
  expect status(shop, 5) == "confirmed 21.04" and advice(shop, "C", "steel") == "ready at 33"
}

test "a sheet can put a label in doubt" {
  var shop = after_three_jobs()
  plate(edit shop, 4, "A", "steel", none)
  for job in 5..=6 { plate(edit shop, job, "A", "brass", none) }
  shop.report_sheet(sheet([(6, 29.1), (4, 27.0), (5, 29.0)]))
  if each(false, true) { shop = Controller.from_json(shop.to_json()) }

  expect [4, 5, 6].map(job => status(shop, job)) == ["held 6.94", "held 6.96", "held 7.58"]
  expect shop.labels_in_doubt() == [tank_a]
  expect advice(shop, "A", "steel") == "A in doubt at 38"
  expect advice(shop, "B", "brass") == "ready at 39"
}

test "a sheet is refused for its first bad entry, with a single report's problem" {
  var shop = after_three_jobs()
  expect shop.report_sheet(sheet([(99, 25.0), (1, F64.nan())])) fails RefusedEntry {
    place: 1,
    problem: :unknown_run("job 99"),
  }

  expect shop.report_sheet(sheet([(each(1, 99), F64.nan())])) fails RefusedEntry {
    place: 1,
    problem: :unusable_number(_),
  }

  expect shop.report_sheet(sheet([(2, 28.5)])) fails RefusedEntry {
    place: 1,
    problem: :already_reported("job 2"),
  }
}

test "a sheet that contradicts itself reports nothing, and its message says where and why" {
  var shop = awaiting_three_jobs()
  entries = sheet([(1, 26.0), (1, 26.0), (3, 23.5), (1, 26.5), (99, 25.0)])
  expect refusal(() => shop.report_sheet(entries))
    == "entry 4 of the sheet: run job 1 already has a different result"
  expect shop.to_json() == awaiting_three_jobs().to_json() and status(shop, 1) == "awaited"
}

test "an old sheet is refused once one of its results has been corrected" {
  var shop = after_three_jobs()
  plate(edit shop, 4, "A", "steel", none)
  plate(edit shop, 5, "B", "steel", none)
  shop.report_sheet(sheet([(4, 260.0), (5, 23.6)]))
  for job in 4..=5 { shop.withdraw("job {job}") }
  shop.report("job 4", 26.1)

  expect refusal(() => shop.report_sheet(sheet([(5, 23.6), (4, 260.0)])))
    == "entry 2 of the sheet: run job 4 already has a different result"
  expect status(shop, 5) == "awaited" and status(shop, 4) == "counted 0.70"
}
