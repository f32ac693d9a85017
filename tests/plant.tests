// The controller in a closed loop with a simulated plant, whose true biases the tests know.

import offsets { Controller, Factor, Increments, Label, Process, Setting }
import random

const plant = Process {
  factors: [
    Factor { name: "machine", spread: 3.0, drift: 0.1 },
    Factor { name: "material", spread: 3.0 },
  ],
  gain: 2.0,
  baseline: 20.0,
  baseline_spread: 5.0,
  noise: 0.5,
  increments: Increments { lowest: 0, highest: 100, step: 0.05 },
}

test "production stays on target, and misses by as much as the uncertainty says" {
  var controller = Controller(plant), rng = random.new(each(1, 2, 3))
  var machines = List.filled_by(5, _ => 3.0 * rng.normal())
  materials = List.filled_by(8, _ => 3.0 * rng.normal())
  var lab = List<(Text, F64)>(), misses = List<F64>(), scores = List<F64>()
  for run in 0..3000 {
    (machine, material) = (rng.below(5), rng.below(8))
    if run % 500 == 499 {
      machines[machine] = 3.0 * rng.normal()
      controller.reset(Label { factor: "machine", name: "{machine}" })
    }

    label_names: List<Text> = ["{machine}", "{material}"]
    advice = controller.recommend(label_names, 100.0)
    guess = advice.best_guess()
    machines[machine] += 0.1 * rng.normal()
    bias = -4.0 + machines[machine] + materials[material]
    measured = 20.0 + 2.0 * F64(guess.setting) + bias + 0.5 * rng.normal()
    scores.push((measured - guess.expected_result) / guess.result_uncertainty)
    if advice is :ready(_) { misses.push(measured - 100.0) }

    // The lab has a backlog, which it works through in no order.
    controller.start_run("{run}", label_names, guess.setting)
    lab.push(("{run}", measured))
    if lab.size > 8 {
      (name, result) = lab.swap_remove(rng.below(lab.size))
      controller.report(name, result)
    }
  }

  // With no control the misses would be about 6, and noise alone makes them 0.5.
  expect misses.size > 2900 and root_mean_square(misses) < 0.62
  expect root_mean_square(scores).is_near(1.0, 0.05)
}

// The typical miss of the runs that were ready, when one result in 500 is ten times too large.
fn miss_despite_typos(limit: F64?, seed: u32) -> F64 {
  var controller = Controller(plant), rng = random.new(seed), misses = List<F64>()
  var machines = List.filled_by(5, _ => 3.0 * rng.normal())
  materials = List.filled_by(8, _ => 3.0 * rng.normal())
  controller.set_limit(limit)
  for run in 0..3000 {
    (machine, material) = (rng.below(5), rng.below(8))
    label_names: List<Text> = ["{machine}", "{material}"]
    advice = controller.recommend(label_names, 100.0)
    setting = advice.best_guess().setting
    machines[machine] += 0.1 * rng.normal()
    bias = machines[machine] + materials[material]
    measured = 20.0 + 2.0 * F64(setting) + bias + 0.5 * rng.normal()
    if advice is :ready(_) { misses.push(measured - 100.0) }

    controller.start_run("{run}", label_names, setting)
    controller.report("{run}", if run % 500 == 250 { 10.0 * measured } else { measured })
  }

  expect misses.size > 2700 and controller.labels_in_doubt().is_empty()
  root_mean_square(misses)
}

test "with a limit, slipped decimal points leave production on target" {
  seed: u32 = each(1, 2, 3)
  expect miss_despite_typos(none, seed) > 5.0
  expect miss_despite_typos(4.0, seed) < 0.62
}

// Of how many results one is held, when they all follow the process exactly.
fn results_for_each_held(limit: F64, drift_over_noise: F64) -> F64 {
  drift = drift_over_noise * plant.noise
  var controller =
    Controller(Process { ..plant, factors: [Factor { name: "machine", spread: 3.0, drift }] })
  var rng = random.new(1), bias = 0.0
  controller.set_limit(limit)
  for run in 0..40_000 {
    bias += drift * rng.normal()
    controller.start_run("{run}", ["M1"], 0)
    controller.report("{run}", plant.baseline + bias + plant.noise * rng.normal())
  }

  F64(controller.events().size) / F64(controller.held_runs().size)
}

test "a limit of 2 holds good results as often as the README says" {
  set_time_limit(120s)
  (drift_over_noise, expected) = each((0.0, 22.0), (0.2, 22.0), (1.0, 15.0), (3.0, 12.0))
  expect results_for_each_held(2.0, drift_over_noise).is_near(expected, 0.15 * expected)
}

fn root_mean_square(xs: [F64]) -> F64 { (xs.sum(x => x * x) / F64(xs.size)).sqrt() }

// The results have no noise here, so any error beyond the assumed noise comes from rounding.
test "the most extreme processes that are accepted still find the right answer" {
  noise = each(1e-30, 1e-3, 1e20)
  scales: List<F64> = [1e-30, noise, noise * 1e9]
  process = Process {
    ..plant,
    factors: [
      Factor { name: "machine", spread: scales[each(0..3)], drift: each(0.0, 1e-200, noise * 1e9) },
      Factor { name: "material", spread: noise * 1e9 },
    ],
    gain: each(1e-30, -1e30),
    baseline: 0.0,
    baseline_spread: scales[each(0..3)],
    noise,
  }

  var controller = Controller(process), rng = random.new(1)
  for run in 0..200 {
    material = rng.below(4)
    label_names: List<Text> = ["{rng.below(3)}", "{material}"]
    measured = noise * 1e6 * F64(material)
    controller.start_run("{run}", label_names, 0)
    controller.report("{run}", measured)

    guess = controller.recommend(label_names, 0.0).best_guess()
    expected_at_zero = -guess.ideal_setting * process.gain
    expect expected_at_zero.is_near(measured, noise)
    expect noise * 0.999 <= guess.result_uncertainty <= noise * 1.001e9
    if run % 20 == 19 {
      controller.reset(Label { factor: "machine", name: label_names[0] })
    }
  }
}

// The rotations in a reset round, so this can't be exact. It's hardest where the biases start far
// less certain than a measurement is, and some sums are then known a billion times better.
test "a reset keeps the other uncertainties, however wide the spreads are" (seed: u32) {
  var rng = random.new(seed)
  scales: List<F64> = [1e-30, 1e-3, 1.0, 1e4, 1e9]
  factors = ["machine", "material", "tool"].map(name => Factor {
    name,
    spread: scales[rng.below(5)],
    drift: if rng.chance(0.5) { 0.0 } else { scales[rng.below(5)] },
  })

  var controller =
    Controller(Process { ..plant, factors, baseline_spread: scales[rng.below(5)], noise: 1.0 })
  for run in 0..40 {
    label_names = factors.map(_ => "{rng.below(3)}")
    controller.start_run("{run}", label_names, 0)
    if rng.chance(0.9) { controller.report("{run}", rng.normal()) }
    if rng.chance(0.7) { continue }

    at = rng.below(3)
    serviced = Label { factor: factors[at].name, name: label_names[at] }
    before = copy controller
    controller.reset(serviced)
    expect is_kept(controller.common_bias().uncertainty, before.common_bias().uncertainty)
    for label in before.labels() {
      expect label == serviced
        or is_kept(controller.bias(label)?.uncertainty, before.bias(label)?.uncertainty)
    }

    for _ in 0..10 {
      others = factors.map(_ => "{rng.below(3)}")
      expect others[at] == serviced.name
        or is_kept(
          controller.recommend(others, 0.0).best_guess().result_uncertainty,
          before.recommend(others, 0.0).best_guess().result_uncertainty,
        )
    }
  }
}

fn is_kept(after: F64?, before: F64?) -> Bool {
  after is some(a) and before is some(b) and a.is_near(b, b * 1e-6)
}

// That the estimates never overflow or become NaN isn't proved, and recommend would panic on one.
test "the wildest results that are accepted leave every number finite" (seed: u32) {
  var rng = random.new(seed)
  noise = pick(edit rng, [1e-30, 1.0, 1e30])
  spreads: List<F64> = [1e-30, noise, noise * 1e9]
  drifts = spreads + [0.0, 1e-160]
  numbers: List<F64> = [-1e30, -0.0, 5e-324, 0.1, 1e30]
  factors = ["machine", "material", "tool"].map(name => Factor {
    name,
    spread: pick(edit rng, spreads),
    drift: pick(edit rng, drifts),
  })

  var controller = Controller(Process {
    ..plant,
    factors,
    gain: pick(edit rng, [-1e30, 1e-30]),
    baseline: pick(edit rng, numbers),
    baseline_spread: pick(edit rng, spreads),
    noise,
  })

  for run in 0..60 {
    label_names = factors.map(_ => "{rng.below(3)}")
    guess = controller.recommend(label_names, pick(edit rng, numbers)).best_guess()
    expect guess.ideal_setting.is_finite() and guess.setting_uncertainty.is_finite()
    expect guess.expected_result.is_finite() and guess.result_uncertainty.is_finite()

    setting = Setting.units(pick(edit rng, [Int.min_value(), 1, Int.max_value()]))
    controller.start_run("{run}", label_names, setting)
    controller.report("{run}", pick(edit rng, numbers))
    expect controller.verdict("{run}")?.comparison() is some(comparison)
      and comparison.expected_result.is_finite()
      and comparison.uncertainty.is_finite()
      and comparison.surprise.is_finite()

    at = rng.below(3)
    if rng.chance(0.2) {
      controller.reset(Label { factor: factors[at].name, name: label_names[at] })
    }
  }

  restored = Controller.from_json(controller.to_json())
  for label in controller.labels() {
    expect controller.bias(label) is some(bias)
      and bias.estimate.is_finite()
      and bias.uncertainty.is_finite()
      and restored.bias(label) == bias
  }
}

fn pick<T: Copy>(edit rng: random.Rng, choices: [T]) -> T { choices[rng.below(choices.size)] }
