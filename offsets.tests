// The spreads are so wide beside the noise that the answers can be worked out by hand.
const shop = Process {
  factors: [Factor { name: "machine", spread: 10.0 }, Factor { name: "alloy", spread: 10.0 }],
  gain: 2.0,
  baseline: 20.0,
  baseline_spread: 10.0,
  noise: 0.01,
  increments: Increments { lowest: 10, highest: 60, step: 0.25 },
}

// With no bias, the setting of 40 would give 100.
fn Controller.measure(edit self, label_names: [Text], measured: F64) {
  name = "run {@events().size}"
  @start_run(name, label_names, 40)
  @report(name, measured)
}

fn with_three_corners() -> Controller {
  var controller = Controller(shop)
  controller.measure(["M1", "steel"], 101.0)
  controller.measure(["M1", "brass"], 104.0)
  controller.measure(["M2", "steel"], 103.2)
  controller
}

test "the first run is a pilot, at the setting that would be right with no bias" {
  expect Controller(shop).recommend(["M1", "steel"], 100.0) is :needs_pilot(guess)
    and guess.setting == 40
    and guess.result_uncertainty.is_near(17.32, 0.01)
}

test "a combination that was never run is inferred from three that were" {
  :ready(next) = with_three_corners().recommend(["M2", "brass"], 100.0) else panic("not ready")
  expect next.setting == 37
  expect next.ideal_setting.is_near(36.9, 1e-4)
  expect next.expected_result.is_near(100.2, 1e-4)
  expect next.setting_uncertainty.is_near(0.00866, 1e-5)
  expect next.result_uncertainty.is_near(0.02, 1e-5)
}

test "labels that were each seen still need a pilot if no runs connect them" {
  var controller = Controller(shop)
  for _ in 0..50 {
    controller.measure(["M1", "steel"], 101.0)
    controller.measure(["M2", "brass"], 104.0)
  }

  expect controller.recommend(["M1", "brass"], 100.0) is :needs_pilot(_)
}

test "a pilot only counts once its result is in" {
  var controller = with_three_corners()
  controller.start_run("pilot", ["M3", "steel"], 40)
  expect controller.recommend(["M3", "brass"], 100.0) is :needs_pilot(_)
  controller.report("pilot", 99.0)
  expect controller.recommend(["M3", "brass"], 100.0) is :ready(next) and next.setting == 39
}

test "a target that no setting can reach is flagged, but a pilot comes first" {
  controller = with_three_corners()
  expect controller.recommend(["M1", "steel"], 500.0) is :out_of_range(high) and high.setting == 60
  expect controller.recommend(["M1", "steel"], -1e30) is :out_of_range(low) and low.setting == 10
  expect controller.recommend(["M9", "steel"], 500.0) is :needs_pilot(_)
}

test "a target that's exactly half a step outside is in range" {
  increments = Increments { lowest: 0.2, highest: 0.7, step: 0.3 }
  var controller = Controller(Process { ..shop, gain: 1.0, baseline: 0.0, increments })
  label_names: List<Text> = ["M1", "steel"]
  controller.measure(label_names, 40.0)
  expect controller.recommend(label_names, 0.05) is :ready(low) and low.setting == 0.2
  expect controller.recommend(label_names, 0.35) is :ready(tied) and tied.setting == 0.2
  expect controller.recommend(label_names, 0.65) is :ready(high) and high.setting == 0.5
  expect controller.recommend(label_names, each(0.049999999, 0.650000001)) is :out_of_range(_)
}

test "with a negative gain, a high result calls for a higher setting" {
  var controller = Controller(Process { ..shop, gain: -2.0, baseline: 180.0 })
  controller.measure(["M1", "steel"], 104.0)
  expect controller.recommend(["M1", "steel"], 100.0) is :ready(next)
    and next.setting == 42
    and next.setting_uncertainty > 0.0
}

test "a drifting machine follows its latest run, and not its latest report" {
  factors: List<Factor> = [Factor { name: "machine", spread: 10.0, drift: 5.0 }]
  var controller = Controller(Process { ..shop, factors })
  controller.start_run("monday", ["M1"], 40)
  controller.start_run("friday", ["M1"], 40)
  controller.report("friday", 108.0)
  expect controller.recommend(["M1"], 100.0) is :ready(early) and early.setting == 36
  controller.report("monday", 100.0)
  expect controller.recommend(["M1"], 100.0) is :ready(late) and late.setting == 36
}

test "a process may have no factors" {
  var controller = Controller(Process { ..shop, factors: [] })
  expect controller.recommend([], 100.0) is :needs_pilot(_)
  controller.measure([], 102.0)
  expect controller.recommend([], 100.0) is :ready(next) and next.setting == 39
}

test "a mistaken call is refused, and a repeated report counts once" {
  expect Controller(Process { ..shop, gain: 0.0 }) fails :invalid_process(_)

  var controller = with_three_corners()
  controller.start_run("open", ["M1", "steel"], 40)
  before = controller.recommend(["M1", "steel"], 100.0)
  unusable = each(F64.nan(), F64.infinity(), 9.9e37)
  expect controller.recommend(["M1"], 100.0) fails :wrong_label_count(2, 1)
  expect controller.recommend(["M1", "steel"], unusable) fails :unusable_number(_)
  expect controller.start_run("new", ["M1", "steel", "red"], 40) fails :wrong_label_count(2, 3)
  expect controller.start_run("run 0", ["M1", "steel"], 40) fails :duplicate_run("run 0")
  expect controller.report("new", 100.0) fails :unknown_run("new")
  expect controller.report("open", unusable) fails :unusable_number(_)
  expect controller.report("run 0", 100.0) fails :already_reported("run 0")
  controller.report("run 0", 101.0)
  expect controller.recommend(["M1", "steel"], 100.0) == before
}

const m1 = Label { factor: "machine", name: "M1" }
const m2 = Label { factor: "machine", name: "M2" }
const steel = Label { factor: "alloy", name: "steel" }
const brass = Label { factor: "alloy", name: "brass" }

fn Controller.estimate(self, label: Label) -> F64 { @bias(label)?.estimate else panic("no bias") }

test "the error is attributed to the labels, and the shares add up to it" {
  controller = with_three_corners()
  expect controller.labels().keys() == [m1, steel, brass, m2]
  expect (controller.estimate(m2) - controller.estimate(m1)).is_near(2.2, 1e-4)
  expect (controller.estimate(brass) - controller.estimate(steel)).is_near(3.0, 1e-4)

  total = controller.common_bias().estimate + controller.estimate(m1) + controller.estimate(brass)
  expect total.is_near(4.0, 1e-4)
  expect controller.bias(Label { factor: "machine", name: "M3" }) is none
}

// The runs are 3.6 over on average, and steel is 1.5 below that. With equal spreads and two labels
// for each factor, half of the 3.6 is common, and each factor gets a quarter.
test "a spread of a million doesn't send a pilot astray" {
  factors = shop.factors.map(factor => Factor { ..factor, spread: 1e6 })
  var controller = Controller(Process { ..shop, factors, baseline_spread: 1e6 })
  for round in 0..1000 {
    scatter = if round < 500 { 0.01 } else { -0.01 }
    controller.measure(["M1", "steel"], 101.0 + scatter)
    controller.measure(["M1", "brass"], 104.0 + scatter)
    controller.measure(["M2", "steel"], 103.2 + scatter)
    controller.measure(["M2", "brass"], 106.2 + scatter)
  }

  :needs_pilot(guess) = controller.recommend(["M3", "steel"], 100.0) else panic("no pilot")
  expect guess.setting == 39.5
  expect guess.ideal_setting.is_near(39.4, 1e-9)
  expect controller.common_bias().estimate.is_near(1.8, 1e-9)
  expect controller.estimate(steel).is_near(-0.6, 1e-9)
}

test "after a reset, one pilot restores a machine for every alloy" {
  var controller = with_three_corners()
  controller.reset(m1)
  expect controller.bias(m1) == Bias { estimate: 0.0, uncertainty: 10.0 }
  expect controller.recommend(["M1", each("steel", "brass")], 100.0) is :needs_pilot(_)

  // Only M1 ever ran brass, and what it showed about brass is kept.
  expect controller.recommend(["M2", "brass"], 100.0) is :ready(other) and other.setting == 37
  controller.measure(["M1", "steel"], 95.0)
  expect controller.recommend(["M1", "brass"], 100.0) is :ready(next) and next.setting == 41
}

test "a late result from before a reset teaches about the alloy, and not the serviced machine" {
  var controller = with_three_corners()
  controller.start_run("late", ["M1", "zinc"], 40)
  controller.reset(m1)
  controller.report("late", 111.0)
  expect controller.bias(m1) == Bias { estimate: 0.0, uncertainty: 10.0 }
  expect controller.recommend(["M1", "zinc"], 100.0) is :needs_pilot(_)
  expect controller.recommend(["M2", "zinc"], 100.0) is :ready(next) and next.setting == 33.5
}

test "a label that no run has had can't be reset" {
  var controller = with_three_corners()
  wrong =
    each(Label { ..m1, name: "m1" }, Label { ..m1, factor: "alloy" }, Label { ..m1, factor: "" })
  expect controller.reset(wrong) fails :unknown_label(_)
  expect controller.events().size == 3
}

test "a withdrawn result leaves no trace, however wild it was" {
  var controller = with_three_corners()
  controller.start_run("typo", ["M3", "steel"], 40)
  controller.measure(["M2", "brass"], 106.2)
  before = controller.recommend(["M3", "brass"], 100.0)
  controller.report("typo", 1e29)
  controller.withdraw("typo")
  expect controller.recommend(["M3", "brass"], 100.0) == before and before is :needs_pilot(_)

  controller.withdraw("typo")
  controller.report("typo", 99.0)
  expect controller.run("typo")?.measured == 99.0
  expect controller.withdraw("nobody") fails :unknown_run("nobody")
}

const saved: Text = `{"process":{"factors":[{"name":"machine","spread":10}],"gain":2,"baseline":20,`
  + `"baseline_spread":10,"noise":0.01,"increments":{"lowest":10,"highest":60,"step":0.25}},`
  + `"events":[{"run":{"name":"one","labels":["M1"],"setting":40,"measured":102}},`
  + `{"run":{"name":"two","labels":["M2"],"setting":40}},`
  + `{"reset":{"factor":"machine","name":"M2"}}]}`

test "a result can be reported after a restart" {
  var controller = Controller.from_json(saved)
  expect controller.limit() is none
  expect controller.recommend(["M1"], 100.0) is :ready(next) and next.setting == 39
  controller.report("two", 90.0)
  expect controller.recommend(["M2"], 100.0) is :needs_pilot(_)
}

test "with no limit and no confirmation, runs are saved as they were before those existed" {
  text = Controller.from_json(saved).to_json()
  expect not text.contains("limit") and not text.contains("confirmed")
}

test "a damaged file is refused" {
  expect Controller.from_json(
    saved.replace(`"measured":102`, `"is_confirmed":true`)
  ) fails :no_result("one")
  expect Controller.from_json(saved.replace(`"events"`, `"limit":0,"events"`)) fails :invalid_limit(
    _
  )
  expect Controller.from_json(saved[..100]) fails :unreadable(_)
  expect Controller.from_json(saved.replace("measured", "measure")) fails :unreadable(_)
  expect Controller.from_json(saved.replace("0.25", "0")) fails :invalid_process(_)
  expect Controller.from_json(saved.replace("102", `"NaN"`)) fails :unusable_number(_)
  expect Controller.from_json(saved.replace("two", "one")) fails :duplicate_run("one")
  expect Controller.from_json(saved.replace(`["M1"]`, "[]")) fails :wrong_label_count(1, 0)
  expect Controller.from_json(saved.replace(`["M2"]`, `["M3"]`)) fails :unknown_label(_)
}

test "a result is compared with what was expected in its run's place" {
  var controller = with_three_corners()
  controller.start_run("first", ["M2", "brass"], 37)
  controller.start_run("second", ["M2", "brass"], 37)
  expect controller.verdict("second") == :awaited and controller.verdict("third") is none

  controller.report("second", 100.1)
  expect controller.verdict("second") is some(:counted(alone))
    and alone.expected_result.is_near(100.2, 1e-4)
    and alone.uncertainty.is_near(0.02, 1e-5)
    and alone.surprise.is_near(-5.0, 0.01)

  // The three corners have three times a run's variance, so this gets three quarters of the weight.
  controller.report("first", 100.0)
  expect controller.verdict("second") is some(:counted(after))
    and after.expected_result.is_near(100.05, 1e-4)
    and after.surprise > 0.0
}
