// Pilots that are held or withdrawn, and what pilots do to doubts.

import offsets { Controller }
import ./plating { advice, after_three_jobs, doubts, plate, sheet, status, tank_a }

test "a held pilot leaves the need for one, until it's confirmed" {
  var shop = after_three_jobs()
  plate(edit shop, 4, "C", "steel", 30.0, setting: 20)
  expect status(shop, 4) == "held 6.57" and advice(shop, "C", "steel") == "pilot at 41"

  shop.confirm("job 4")
  expect status(shop, 4) == "confirmed 6.57" and advice(shop, "C", "steel") == "ready at 10"
  restored = Controller.from_json(shop.to_json())
  expect status(restored, 4) == "confirmed 6.57" and advice(restored, "C", "steel") == "ready at 10"

  shop.confirm("job 4")
  shop.report("job 4", 30.0)
  expect shop.to_json() == restored.to_json()

  shop.withdraw("job 4")
  shop.report("job 4", 30.0)
  expect status(shop, 4) == "held 6.57"
}

test "a held pilot adds to a doubt" {
  var shop = after_three_jobs()
  plate(edit shop, 4, "A", "steel", 29.0)
  plate(edit shop, 5, "A", "brass", 31.0)
  plate(edit shop, 6, "A", "copper", 290.0)
  expect shop.held_runs() == ["job 4", "job 5", "job 6"] and doubts(shop) == ["A"]
  expect advice(shop, "A", "copper") == "pilot at 36.5"
}

test "a new label's pilot leaves another label in doubt" {
  var shop = after_three_jobs()
  for at, metal in ["steel", "brass", "steel", "copper"] {
    plate(edit shop, 4 + at, "A", metal, none)
  }

  var results = sheet([(4, 29.0), (5, 31.0), (6, 29.0), (7, 29.0)])
  if each(false, true) { results.reverse() }
  for entry in results { shop.report(entry.name, entry.measured) }
  expect shop.verdict("job 7") is some(:counted(_))
  if each(false, true) { shop.confirm("job 7") }
  if each(false, true) { shop = Controller.from_json(shop.to_json()) }

  expect shop.held_runs() == ["job 4", "job 5", "job 6"] and doubts(shop) == ["A"]
  expect advice(shop, "A", "steel") == "A in doubt at 38"
  expect advice(shop, "A", "copper") == "A in doubt at 32"
  expect advice(shop, "B", "steel") == "ready at 43"

  plate(edit shop, 8, "A", "steel", 26.0)
  expect doubts(shop).is_empty() and advice(shop, "A", "steel") == "ready at 38"
}

test "a pilot that counts doesn't break a row of held results" {
  var shop = after_three_jobs()
  plate(edit shop, 4, "A", "steel", 29.0)
  plate(edit shop, 5, "A", "brass", 31.0)
  plate(edit shop, 6, "A", "copper", 29.0)
  expect doubts(shop).is_empty()

  plate(edit shop, 7, "A", "steel", 29.0)
  expect shop.held_runs() == ["job 4", "job 5", "job 7"] and doubts(shop) == ["A"]
}

test "a reset tank's pilot leaves its metal in doubt" {
  var shop = after_three_jobs()
  for job in 4..=6 { plate(edit shop, job, "A", "steel", 29.0) }
  expect doubts(shop) == ["A", "steel"]

  shop.reset(tank_a)
  plate(edit shop, 7, "A", "steel", 29.0)
  expect doubts(shop) == ["steel"]
  expect advice(shop, "A", "steel") == "steel in doubt at 32"
  expect advice(shop, "B", "steel") == "steel in doubt at 43"

  plate(edit shop, 8, "B", "steel", 23.5)
  expect doubts(shop).is_empty()
  expect advice(shop, "A", "steel") == "ready at 32" and advice(shop, "B", "steel") == "ready at 43"
}

test "whether a run is a pilot follows the earlier results, however late they come or go" {
  var shop = after_three_jobs()
  plate(edit shop, 4, "A", "copper", none)
  plate(edit shop, 5, "A", "steel", 29.0)
  plate(edit shop, 6, "A", "brass", 31.0)
  plate(edit shop, 7, "A", "steel", 29.0)
  plate(edit shop, 8, "A", "copper", 29.0)
  expect doubts(shop) == ["A"]
  shop.report("job 4", 29.0)
  expect doubts(shop).is_empty()
  shop.withdraw("job 4")
  expect doubts(shop) == ["A"]
}

test "withdrawing a pilot from before a reset brings back the need for one" {
  var shop = after_three_jobs()
  plate(edit shop, 4, "A", "copper", 29.0)
  shop.reset(tank_a)
  plate(edit shop, 5, "A", "steel", 29.0)
  expect shop.held_runs().is_empty()
  expect advice(shop, "B", "copper") == "ready at 37"
    and advice(shop, "A", "steel") == "ready at 32"

  shop.withdraw("job 4")
  expect advice(shop, "B", "copper") == "pilot at 42"
    and advice(shop, "A", "steel") == "ready at 32"
}
