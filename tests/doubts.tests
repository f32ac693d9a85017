// When a label falls into doubt, and what ends that.

import offsets { Controller, Label }
import ./plating { advice, after_tank_a_shifts, after_three_jobs, doubts, plate, status, tank_a }

test "three held results in a row put a label in doubt, until one among them counts" {
  var shop = after_tank_a_shifts()
  expect [4, 5, 6, 7, 8].map(job => status(shop, job))
    == ["held 6.94", "held 6.96", "awaited", "counted -0.02", "held 7.51"]
  expect shop.labels_in_doubt() == [tank_a]
  expect advice(shop, "A", "steel") == "A in doubt at 38"
  expect advice(shop, "A", "steel", target: 100.0) == "A in doubt at 60"
  expect advice(shop, "B", "brass") == "ready at 39"
  expect advice(shop, "A", "copper") == "pilot at 36.5"

  shop.report("job 6", 26.0)
  expect shop.verdict("job 6") is some(:counted(_)) and shop.labels_in_doubt().is_empty()
  expect advice(shop, "A", "steel") == "ready at 38"
}

test "a reset ends a doubt, and changes no verdict" {
  var shop = after_tank_a_shifts()
  shop.reset(tank_a)
  expect shop.labels_in_doubt().is_empty() and shop.held_runs() == ["job 4", "job 5", "job 8"]
  expect advice(shop, "B", "brass") == "ready at 39" and advice(shop, "A", "steel") == "pilot at 41"

  plate(edit shop, 9, "A", "steel", 26.0, setting: 38)
  expect status(shop, 9) == "counted 1.04"
  expect advice(shop, "A", "steel") == "ready at 36" and advice(shop, "A", "brass") == "ready at 32"
}

test "a confirmed result ends a doubt" {
  var shop = after_tank_a_shifts()
  shop.confirm("job 4")
  expect status(shop, 5) == "held 6.82" and status(shop, 8) == "held 7.37"
  expect shop.labels_in_doubt().is_empty() and advice(shop, "A", "steel") == "ready at 37"
}

test "a higher limit ends a doubt, and the lower one brings it back" {
  var shop = after_tank_a_shifts()
  shop.set_limit(10.0)
  expect shop.held_runs().is_empty() and status(shop, 8) == "counted 4.53"
  expect advice(shop, "A", "steel") == "ready at 37"

  var restored = Controller.from_json(shop.to_json())
  expect restored.limit() == 10.0
  restored.set_limit(4.0)
  expect restored.held_runs() == ["job 4", "job 5", "job 8"]
  expect restored.labels_in_doubt() == [tank_a]
}

test "advice names doubts by factor, and the list has them as the labels first appeared" {
  var shop = after_three_jobs()
  for job in 4..=6 { plate(edit shop, job, "B", "brass", 99.0) }
  expect advice(shop, "B", "brass") == "B and brass in doubt at 39"
  for job in 7..=9 { plate(edit shop, job, "A", "brass", 99.0) }
  expect doubts(shop) == ["A", "brass", "B"]

  // Brass could as well be what shifted, so servicing the tanks doesn't clear it.
  shop.reset(tank_a)
  shop.reset(Label { factor: "tank", name: "B" })
  expect doubts(shop) == ["brass"]
}

test "late results from before a reset put no doubt on the serviced label" {
  var shop = after_three_jobs()
  for job in 4..=6 { plate(edit shop, job, "A", "steel", none) }
  shop.reset(tank_a)
  for job in 4..=6 { shop.report("job {job}", 99.0) }
  expect doubts(shop) == ["steel"]
}
