// Random days in a shop, in which the package has to agree with the model and keep its rules.

import offsets {
  Bias, Controller, Entry, Factor, Increments, Label, Process, RefusedEntry, Setting, Verdict,
}
import random
import ./model { Model }

const all_factors: List<Factor> = [
  Factor { name: "machine", spread: 2.0, drift: 0.3 },
  Factor { name: "alloy", spread: 3.0 },
  Factor { name: "tool", spread: 0.5, drift: 1.0 },
  Factor { name: "shift", spread: 1.0 },
]

type FactorCount = Int where 1 <= it <= 4

type Shop {
  controller: Controller,
  model: Model,
  rng: random.Rng,
  labels_per_factor: Int,
  run_count: Int = 0,
}

fn Shop.new(factor_count: FactorCount, seed: u32, labels_per_factor: Int = 3) -> Shop {
  factors = all_factors[..factor_count]
  process = Process {
    factors,
    gain: model.gain,
    baseline: model.baseline,
    baseline_spread: 4.0,
    noise: model.noise,
    increments: Increments { lowest: -5.1, highest: 5, step: 0.3 },
  }

  Shop {
    controller: Controller(process),
    model: Model(factors, process.baseline_spread),
    rng: random.new(seed),
    labels_per_factor,
  }
}

fn Shop.pick_name(edit self) -> Text { "{@rng.below(@labels_per_factor)}" }

fn Shop.pick_label_names(edit self) -> List<Text> {
  List.filled_by(@controller.process().factors.size, _ => @pick_name())
}

fn Shop.pick_label(edit self) -> Label {
  factor = @rng.below(@controller.process().factors.size)
  Label { factor: all_factors[factor].name, name: @pick_name() }
}

fn factor_of(label: Label) -> Int {
  all_factors.find_where(factor => factor.name == label.factor) else panic("no such factor")
}

fn Shop.start_run(edit self) {
  label_names = @pick_label_names()
  setting = Setting(@rng.between(-5, 5))
  @controller.start_run("{@run_count}", label_names, setting)
  @model.start_run(label_names, setting)
  @run_count += 1
}

// Picks any run so far, and reports or withdraws its result.
fn Shop.change_result(edit self, is_reported: Bool) {
  run = @rng.below(@run_count)
  measured: F64? = if is_reported { 30.0 + 5.0 * @rng.normal() } else { none }
  @controller.withdraw("{run}")
  if measured is some(value) { @controller.report("{run}", value) }
  @model.set_result(run, measured)
}

fn Shop.reset(edit self) {
  label = @pick_label()
  if @model.reset(factor_of(label), label.name) {
    @controller.reset(label)
  } else {
    expect @controller.reset(label) fails :unknown_label(_)
  }
}

fn Shop.step(edit self) {
  match if @run_count == 0 { 0 } else { @rng.below(20) } {
    0..=5 => @start_run()
    6..=17 => @change_result(is_reported: true)
    18 => @change_result(is_reported: false)
    else => @reset()
  }
}

// The results scatter far more than the noise, so even the highest of these limits holds some.
fn Shop.change_limit(edit self) {
  limits: List<F64?> = [none, 1.0, 2.0, 4.0, 8.0]
  @model.limit = limits[@rng.below(limits.size)]
  @controller.set_limit(@model.limit)
}

fn Shop.confirm(edit self) {
  run = @rng.below(@run_count)
  if @model.confirm(run) {
    @controller.confirm("{run}")
  } else {
    expect @controller.confirm("{run}") fails :no_result(_)
  }
}

fn Shop.step_with_limits(edit self) {
  if @run_count == 0 or @rng.chance(0.05) { @change_limit() }
  @step()
  if @rng.chance(0.1) { @confirm() }
}

// What happens in a busy shop. With limits, it also has results held and confirmed.
table Day     | steps: Int {
  plain       | 80
  with_limits | 120
}

fn busy_shop(factor_count: FactorCount, seed: u32, day: Day) -> Shop {
  var shop = Shop(factor_count, seed)
  for _ in 0..day.steps {
    match day {
      :plain => shop.step()
      :with_limits => shop.step_with_limits()
    }
  }

  shop
}

// These compare the package with the model.

fn Shop.check_advice(self, label_names: [Text]) {
  advice = @controller.recommend(label_names, 31.0)
  expect (advice is :needs_pilot(_)) == @model.needs_pilot(label_names)

  (mean, variance) = @model.next_bias(label_names)
  guess = advice.best_guess()
  unbiased = model.baseline + model.gain * F64(guess.setting)
  expect guess.ideal_setting.is_near((31.0 - model.baseline - mean) / model.gain, 1e-9)
  expect guess.expected_result.is_near(unbiased + mean, 1e-9)
  expect guess.result_uncertainty.is_near((variance + model.noise.powi(2)).sqrt(), 1e-9)
  expect guess.setting_uncertainty.is_near(variance.sqrt() / -model.gain, 1e-9)

  // The permitted settings go from -5.1 to 4.8.
  reachable = guess.ideal_setting.clamp(-5.1, 4.8)
  expect F64(guess.setting).is_near(reachable, 0.15 + 1e-9)
  doubted = @labels_in_doubt(List.filled_by(label_names.size, at => Label {
    factor: all_factors[at].name,
    name: label_names[at],
  }))

  expect advice is :needs_pilot(_)
    or if doubted.is_empty() {
      advice is not :in_doubt(_, _)
    } else {
      advice == :in_doubt(guess, doubted)
    }

  expect advice is :needs_pilot(_) | :in_doubt(_, _)
    or (advice is :ready(_)) == guess.ideal_setting.is_near(reachable, 0.15)
}

// Those of some labels that the model doubts.
fn Shop.labels_in_doubt(self, labels: [Label]) -> List<Label> {
  if @model.limit is none { return [] }
  verdicts = @model.verdicts()
  labels.filter(label => @model.is_in_doubt(factor_of(label), label.name, verdicts))
}

fn Shop.check_bias(self, label: Label) {
  expected = @model.bias(factor_of(label), label.name)
  expect @controller.labels().has(label) == (expected is not none)
  expect agrees(@controller.bias(label), expected)
}

fn agrees(bias: Bias?, expected: (F64, F64)?) -> Bool {
  (mean, variance) = expected else return bias is none
  bias is some(found)
    and found.estimate.is_near(mean, 1e-9)
    and found.uncertainty.is_near(variance.sqrt(), 1e-9)
}

fn Shop.check_verdicts(self) {
  var held = List<Text>()
  for run, expected in @model.verdicts() {
    expect @controller.verdict("{run}") is some(found) and is_like(found, expected)
    if expected is :held(_) { held.push("{run}") }
  }

  expect @controller.held_runs() == held
  expect @controller.labels_in_doubt() == @labels_in_doubt(@controller.labels().keys())
}

fn is_like(found: Verdict, expected: Verdict) -> Bool {
  match (found, expected) {
    (:awaited, :awaited) => true
    (:counted(a), :counted(b)) | (:held(a), :held(b)) | (:confirmed(a), :confirmed(b)) =>
      a.expected_result.is_near(b.expected_result, 1e-9)
        and a.uncertainty.is_near(b.uncertainty, 1e-9)
        and a.surprise.is_near(b.surprise, 1e-9)
    else => false
  }
}

test "the advice agrees with the model's" (factor_count: FactorCount, seed: u32) {
  var shop = Shop(factor_count, seed)
  for _ in 0..80 {
    shop.step()
    label_names = shop.pick_label_names()
    shop.check_advice(label_names)
  }
}

test "each bias and its uncertainty agree with the model's" (factor_count: FactorCount, seed: u32) {
  var shop = Shop(factor_count, seed)
  for _ in 0..80 {
    shop.step()
    expect agrees(shop.controller.common_bias(), shop.model.common_bias())
    label = shop.pick_label()
    shop.check_bias(label)
  }

  for label in shop.controller.labels() { shop.check_bias(label) }
}

test "the verdicts and their effects agree with the model's" (
  factor_count: FactorCount,
  seed: u32,
) {
  var shop = Shop(factor_count, seed)
  for _ in 0..80 {
    shop.step_with_limits()
    shop.check_verdicts()
    label_names = shop.pick_label_names()
    shop.check_advice(label_names)
  }
}

// Under changing limits a day may pass with no doubt, so this keeps a low one, and counts them.
test "doubts come and go as the model's do" {
  var shop = Shop(each(1, 2, 4), each(1, 2, 3), labels_per_factor: 2), doubts = 0
  shop.model.limit = 2.0
  shop.controller.set_limit(2.0)
  for _ in 0..150 {
    shop.step()
    if shop.rng.chance(0.1) { shop.confirm() }
    shop.check_verdicts()
    label_names = shop.pick_label_names()
    shop.check_advice(label_names)
    doubts += Int(shop.controller.recommend(label_names, 31.0) is :in_doubt(_, _))
  }

  expect 0 < doubts < 140
}

// Multiplies the spreads that are chosen. The baseline's comes after the factors'.
fn widened(process: Process, is_chosen: [Bool], times: F64) -> Process {
  var wide = copy process
  for at, edit factor in wide.factors {
    if is_chosen[at] { factor.spread *= times }
  }

  if is_chosen[wide.factors.size] { wide.baseline_spread *= times }
  wide
}

// Once some spreads dwarf the biases, widening them all alike makes no difference to any estimate.
// So the model, whose own rounding would spoil it at the widest spreads, can stop at moderate ones.
test "wide spreads give the model's estimates too" (factor_count: FactorCount, seed: u32) {
  var shop = Shop(factor_count, seed)
  is_chosen = List.filled_by(factor_count + 1, _ => shop.rng.chance(0.7))
  moderate = widened(shop.controller.process(), is_chosen, 1e4)
  wide = widened(shop.controller.process(), is_chosen, F64(10.0).powi(shop.rng.between(5, 8)))
  shop.model = Model(moderate.factors, moderate.baseline_spread)
  shop.controller = Controller(wide)

  for _ in 0..80 {
    shop.step()
    expect shop.controller.common_bias().estimate.is_near(shop.model.common_bias().0, 1e-3)

    label_names = shop.pick_label_names()
    (mean, variance) = shop.model.next_bias(label_names)
    advice = shop.controller.recommend(label_names, model.baseline)
    guess = advice.best_guess()
    expect guess.ideal_setting.is_near(-mean / model.gain, 1e-3)

    // A pilot's uncertainty widens with the spreads.
    expect advice is :needs_pilot(_)
      or guess.setting_uncertainty.is_near(variance.sqrt() / -model.gain, 1e-3)
  }

  for label in shop.controller.labels() {
    expect shop.controller.bias(label) is some(bias)
      and shop.model.bias(factor_of(label), label.name) is some((mean, _))
      and bias.estimate.is_near(mean, 1e-3)
  }
}

// Most combinations of many labels are undetermined for a long while. One that differs from a past
// run in a single label could go either way.
fn Shop.pick_label_names_near_a_run(edit self) -> List<Text> {
  name = "{@rng.below(@run_count)}"
  var label_names = copy (@controller.run(name) else panic("no such run")).labels
  label_names[@rng.below(label_names.size)] = @pick_name()
  label_names
}

// This goes on from when few runs are connected until most are, so both answers are common.
test "a shop with many labels agrees with the model" {
  set_time_limit(120s)
  (factor_count, labels_per_factor) = each((2, 40), (3, 25), (4, 16))
  var shop = Shop(factor_count, each(1, 2, 3), labels_per_factor), pilots = 0
  for round in 0..200 {
    for _ in 0..4 { shop.step() }
    label_names = shop.pick_label_names_near_a_run()
    needs_pilot = shop.controller.recommend(label_names, 31.0) is :needs_pilot(_)
    expect needs_pilot == shop.model.needs_pilot(label_names)
    pilots += Int(needs_pilot)
    if round % 25 == 24 {
      shop.check_advice(label_names)
      label = shop.pick_label()
      shop.check_bias(label)
    }
  }

  expect shop.run_count > 200 and 40 <= pilots <= 160
}

// These compare the package with itself, after other calls.

// Expects another controller to have the same record, and to give the same answers to the last bit.
fn Shop.check_same_as(edit self, other: Controller) {
  expect @controller.process() == other.process() and @controller.limit() == other.limit()
  expect @controller.events() == other.events() and @controller.to_json() == other.to_json()
  expect @controller.labels_in_doubt() == other.labels_in_doubt()
  for label in other.labels() { expect @controller.bias(label) == other.bias(label) }
  for run in 0..@run_count {
    expect @controller.verdict("{run}") == other.verdict("{run}")
  }

  for _ in 0..10 {
    label_names = @pick_label_names()
    expect @controller.recommend(label_names, 31.0) == other.recommend(label_names, 31.0)
  }
}

test "prompt and shuffled reports give the same bits" (factor_count: FactorCount, seed: u32) {
  var shop = busy_shop(factor_count, seed, :plain)
  var prompt = Controller(shop.controller.process())
  for event in shop.controller.events() {
    match event {
      :reset(label) => prompt.reset(label)
      :run(run) => {
        prompt.start_run(run.name, run.labels, run.setting)
        if run.measured is some(measured) { prompt.report(run.name, measured) }
      }
    }
  }

  shop.check_same_as(prompt)
}

// Loading sets the limit first, and applies each result in turn.
test "the order of the calls leaves no trace" (factor_count: FactorCount, seed: u32) {
  var shop = busy_shop(factor_count, seed, :with_limits)
  restored = Controller.from_json(shop.controller.to_json())
  expect restored.limit() == shop.model.limit
  shop.check_same_as(restored)
}

test "a saved controller reads back with the same bits" (factor_count: FactorCount, seed: u32) {
  var shop = busy_shop(factor_count, seed, :plain)
  restored = Controller.from_json(shop.controller.to_json())
  shop.check_same_as(restored)
}

test "a held result teaches nothing" (factor_count: FactorCount, seed: u32) {
  var shop = busy_shop(factor_count, seed, :with_limits)
  var untold = copy shop.controller
  untold.set_limit(none)
  for name in shop.controller.held_runs() { untold.withdraw(name) }

  expect untold.common_bias() == shop.controller.common_bias()
  for label in untold.labels() { expect untold.bias(label) == shop.controller.bias(label) }
  for _ in 0..10 {
    label_names = shop.pick_label_names()
    (a, b) = (untold.recommend(label_names, 31.0), shop.controller.recommend(label_names, 31.0))
    expect a.best_guess() == b.best_guess() and (a is :needs_pilot(_)) == (b is :needs_pilot(_))
  }
}

test "a reset changes no advice for other machines" (factor_count: FactorCount, seed: u32) {
  var shop = busy_shop(factor_count, seed, :plain)
  machine = shop.controller.labels().keys()[0]
  var serviced = copy shop.controller
  serviced.reset(machine)
  for _ in 0..30 {
    label_names = shop.pick_label_names()
    before = shop.controller.recommend(label_names, 31.0)
    after = serviced.recommend(label_names, 31.0)
    if label_names[0] == machine.name {
      expect after is :needs_pilot(_)
      continue
    }

    expect (after is :needs_pilot(_)) == (before is :needs_pilot(_))
    expect after.best_guess().ideal_setting == before.best_guess().ideal_setting
    expect after.best_guess().result_uncertainty
      .is_near(before.best_guess().result_uncertainty, 1e-9)
  }
}

// Most entries are new or repeat their run's result, and a few would be refused.
fn Shop.pick_sheet(edit self) -> List<Entry> {
  results = List.filled_by(@run_count, run => {
    @controller.run("{run}")?.measured else (30.0 + 5.0 * @rng.normal())
  })

  size = @rng.below(10)
  List.filled_by(size, _ => {
    run = @rng.below(@run_count)
    Entry {
      name: if @rng.chance(0.02) { "unknown" } else { "{run}" },
      measured: match @rng.below(40) {
        0 => F64.infinity()
        1 | 2 => 300.0
        else => results[run]
      },
    }
  })
}

// Returns false if the sheet is refused.
fn Shop.check_sheet(edit self, sheet: [Entry]) -> Bool {
  before = copy @controller
  var singly = copy @controller
  for at, entry in sheet {
    singly.report(entry.name, entry.measured) catch expected {
      expect @controller.report_sheet(sheet) fails RefusedEntry { place, problem }
        and place == at + 1
        and problem == expected
      @check_same_as(before)
      return false
    }
  }

  @controller.report_sheet(sheet)
  @check_same_as(singly)
  for entry in sheet {
    @model.report(entry.name.to_int() else panic("no such run"), entry.measured)
  }

  true
}

test "a sheet is like its entries one by one" (factor_count: FactorCount, seed: u32) {
  var shop = Shop(factor_count, seed), accepted = 0
  while accepted < 10 {
    for _ in 0..2 { shop.step_with_limits() }
    for _ in 0..2 { shop.start_run() }
    sheet = shop.pick_sheet()
    accepted += Int(shop.check_sheet(sheet))
    shop.check_verdicts()
    label_names = shop.pick_label_names()
    shop.check_advice(label_names)
  }
}
