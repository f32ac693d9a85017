// Starting and reporting runs in the plating shop, and the messages for mistaken calls.

import offsets { Controller, Label }
import ./plating { advice, after_three_jobs, plate, refusal, status, uncertainty }

test "a run counts at the setting that it used, even if that isn't a permitted one" {
  var shop = after_three_jobs()
  plate(edit shop, 4, "A", "steel", 26.1, setting: 40.123456789)
  plate(edit shop, 5, "B", "brass", 55.5, setting: 100)
  if each(false, true) { shop = Controller.from_json(shop.to_json()) }

  expect status(shop, 4) == "counted 0.27" and status(shop, 5) == "counted 0.10"
  expect advice(shop, "A", "steel") == "ready at 38"
  expect advice(shop, "B", "brass") == "ready at 39" and uncertainty(shop, "B", "brass") == "0.13"
}

test "a refusal's message says what's wrong" {
  var shop = after_three_jobs()
  plate(edit shop, 4, "A", "steel", none)
  expect refusal(() => shop.set_limit(0.5)) == "a limit must be from 1 to 1e30, not 0.5"
  expect refusal(() => shop.confirm("job 4")) == "run job 4 has no result to confirm"
  expect refusal(() => shop.confirm("job 9")) == "there's no run named job 9"
  expect refusal(() => shop.reset(Label { factor: "tank", name: "a" }))
    == "no run has had a as its tank"
  expect refusal(() => shop.start_run("job 1", ["A", "steel"], 40))
    == "there's already a run named job 1"
  expect refusal(() => { _ = shop.recommend(["A"], 25.0) })
    == "expected 2 labels, one per factor, not 1"
  expect refusal(() => shop.report("job 1", F64.infinity()))
    == "Infinity isn't a number from -1e30 to 1e30"
}
