// When a label falls into doubt, and what ends that.

import offsets { Controller, Label, Process }
import ./plating {
  advice, after_tank_a_shifts, after_three_jobs, doubts, plate, plating, status, tank_a,
}

test "three held results in a row put a label in doubt, until one among them counts" {
  var shop = after_tank_a_shifts()
  expect [4, 5, 6, 7, 8].map(job => status(shop, job))
    == ["held 6.94", "held 6.96", "awaited", "counted -0.02", "held 7.51"]
  expect shop.labels_in_doubt() == [tank_a]
  expect advice(shop, "A", "steel") == "A in doubt at 38"
  expect advice(shop, "A", "steel", target: 100.0) == "A in doubt at 60"
  expect advice(shop, "B", "brass") == "ready at 39"
  expect advice(shop, "A", "copper") == "pilot at 36.5"

  shop.report("job 6", 26.0)
  expect shop.verdict("job 6") is some(:counted(_)) and shop.labels_in_doubt().is_empty()
  expect advice(shop, "A", "steel") == "ready at 38"
}

test "a reset ends a doubt, and changes no verdict" {
  var shop = after_tank_a_shifts()
  shop.reset(tank_a)
  expect shop.labels_in_doubt().is_empty() and shop.held_runs() == ["job 4", "job 5", "job 8"]
  expect advice(shop, "B", "brass") == "ready at 39" and advice(shop, "A", "steel") == "pilot at 41"

  plate(edit shop, 9, "A", "steel", 26.0, setting: 38)
  expect status(shop, 9) == "counted 1.04"
  expect advice(shop, "A", "steel") == "ready at 36" and advice(shop, "A", "brass") == "ready at 32"
}

test "a confirmed result ends a doubt" {
  var shop = after_tank_a_shifts()
  shop.confirm("job 4")
  expect status(shop, 5) == "held 6.82" and status(shop, 8) == "held 7.37"
  expect shop.labels_in_doubt().is_empty() and advice(shop, "A", "steel") == "ready at 37"
}

test "a higher limit ends a doubt, and the lower one brings it back" {
  var shop = after_tank_a_shifts()
  shop.set_limit(10.0)
  expect shop.held_runs().is_empty() and status(shop, 8) == "counted 4.53"
  expect advice(shop, "A", "steel") == "ready at 37"

  var restored = Controller.from_json(shop.to_json())
  expect restored.limit() == 10.0
  restored.set_limit(4.0)
  expect restored.held_runs() == ["job 4", "job 5", "job 8"]
  expect restored.labels_in_doubt() == [tank_a]
}

test "advice names doubts by factor, and the list has them as the labels first appeared" {
  var shop = after_three_jobs()
  for job in 4..=6 { plate(edit shop, job, "B", "brass", 99.0) }
  expect advice(shop, "B", "brass") == "B and brass in doubt at 39"
  for job in 7..=9 { plate(edit shop, job, "A", "brass", 99.0) }
  expect doubts(shop) == ["A", "brass", "B"]

  // Brass could as well be what shifted, so servicing the tanks doesn't clear it.
  shop.reset(tank_a)
  shop.reset(Label { factor: "tank", name: "B" })
  expect doubts(shop) == ["brass"]
}

test "late results from before a reset put no doubt on the serviced label" {
  var shop = after_three_jobs()
  for job in 4..=6 { plate(edit shop, job, "A", "steel", none) }
  shop.reset(tank_a)
  for job in 4..=6 { shop.report("job {job}", 99.0) }
  expect doubts(shop) == ["steel"]
}

test "a result that counts clears its own labels, and no others" {
  var shop = after_three_jobs()
  for job in 4..=6 { plate(edit shop, job, "A", "steel", 29.0) }
  expect doubts(shop) == ["A", "steel"] and advice(shop, "B", "steel") == "steel in doubt at 43"

  plate(edit shop, 7, "B", "steel", 23.5)
  expect doubts(shop) == ["A"]
  expect advice(shop, "B", "steel") == "ready at 43"
  expect advice(shop, "A", "steel") == "A in doubt at 38"
}

test "a pairing whose own results are all held needn't be in doubt" {
  var shop = after_three_jobs()
  for job in 4..16 by 3 {
    plate(edit shop, job, "B", "brass", 28.5)
    plate(edit shop, job + 1, "B", "steel", 23.5)
    plate(edit shop, job + 2, "A", "brass", 28.0)
  }

  expect shop.held_runs() == ["job 4", "job 7", "job 10", "job 13"]
  expect doubts(shop).is_empty() and advice(shop, "B", "brass") == "ready at 39"
}

test "a process with no factors has no label to doubt" {
  var shop = Controller(Process { ..plating, factors: [] })
  shop.set_limit(4.0)
  for at, measured in [26.0, 29.0, 29.0, 29.0] {
    shop.start_run("job {at + 1}", [], 40)
    shop.report("job {at + 1}", measured)
  }

  expect shop.held_runs() == ["job 2", "job 3", "job 4"] and doubts(shop).is_empty()
  expect shop.recommend([], 25.0) is :ready(next) and next.setting == 38
}
