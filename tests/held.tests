// Which results are held, and how limits and confirmations change that.

import offsets { Controller }
import ./plating {
  advice, after_tank_a_shifts, after_three_jobs, comparison, plate, plating, status,
}

test "a controller starts with no limit, and takes one from 1 to 1e30" {
  var shop = Controller(plating)
  expect shop.limit() is none
  limit = each(1.0, 1e30)
  shop.set_limit(limit)
  expect shop.set_limit(each(0.9999999999999999, 1.000000000000001e30)) fails :invalid_limit(_)
  expect shop.limit() == limit
}

test "a slipped decimal point is held, for as long as there's a limit" {
  var shop = after_three_jobs()
  for job in 1..=3 { expect shop.verdict("job {job}") is some(:counted(_)) }
  plate(edit shop, 4, "A", "steel", 260.0)
  held = comparison(shop, 4)
  expect status(shop, 4, places: 1) == "held 1623.5"
  expect held.expected_result.to_fixed(2) == "26.00" and held.uncertainty.to_fixed(3) == "0.144"
  expect shop.held_runs() == ["job 4"] and shop.run("job 4")?.measured == 260.0
  expect advice(shop, "A", "steel") == "ready at 38"

  shop.set_limit(none)
  expect shop.limit() is none and shop.verdict("job 4") == :counted(held)
  expect advice(shop, "A", "steel") == "out of range at 10"
  shop.set_limit(4.0)
  expect advice(shop, "A", "steel") == "ready at 38"

  expect shop.report("job 4", 26.1) fails :already_reported("job 4")
  shop.withdraw("job 4")
  shop.report("job 4", 26.1)
  expect status(shop, 4) == "counted 0.70"
}

test "a surprise of exactly the limit counts, either way" {
  var shop = after_three_jobs()
  plate(edit shop, 4, "A", "steel", each(25.0, 27.0))
  size = comparison(shop, 4).surprise.abs()
  shop.set_limit(size)
  expect shop.held_runs().is_empty()
  shop.set_limit(F64.from_bits(size.bits() - 1))
  expect shop.held_runs() == ["job 4"]
}

test "an earlier result has the later ones judged afresh" {
  var shop = after_three_jobs()
  plate(edit shop, 4, "C", "steel", none)
  plate(edit shop, 5, "C", "steel", none)
  var in_order = copy shop

  shop.report("job 5", 30.0)
  expect status(shop, 4) == "awaited" and status(shop, 5) == "counted 2.31"
  expect advice(shop, "C", "steel") == "ready at 30"
  shop.report("job 4", 27.0)
  expect status(shop, 4) == "counted 1.04" and status(shop, 5) == "held 21.04"
  expect advice(shop, "C", "steel") == "ready at 36"

  in_order.report("job 4", 27.0)
  in_order.report("job 5", 30.0)
  for job in 4..=5 {
    expect in_order.verdict("job {job}") == shop.verdict("job {job}")
  }

  expect in_order.recommend(["C", "steel"], 25.0) == shop.recommend(["C", "steel"], 25.0)

  shop.withdraw("job 4")
  expect status(shop, 5) == "counted 2.31"
}

test "a result that's confirmed while it counts is never held later" {
  var shop = after_three_jobs()
  plate(edit shop, 4, "C", "steel", none)
  plate(edit shop, 5, "C", "steel", 30.0)
  shop.confirm("job 5")
  expect status(shop, 5) == "confirmed 2.31"
  shop.report("job 4", 27.0)
  expect status(shop, 5) == "confirmed 21.04" and shop.held_runs().is_empty()
}

test "a refused confirmation or limit changes nothing" {
  var shop = after_tank_a_shifts()
  before = shop.to_json()
  expect shop.confirm("job 6") fails :no_result("job 6")
  expect shop.confirm("job 99") fails :unknown_run("job 99")
  expect shop.set_limit(each(0.5, -4.0, F64.infinity(), F64.nan())) fails :invalid_limit(_)
  expect shop.to_json() == before and advice(shop, "A", "steel") == "A in doubt at 38"
}
