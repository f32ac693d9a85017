import ./increments { Increments }
import ./process { Factor }

const shop = Process {
  factors: [
    Factor { name: "machine", spread: 2.0 },
    Factor { name: "alloy", spread: 3.0, drift: 1.0 },
  ],
  gain: 2.0,
  baseline: 10.0,
  baseline_spread: 2.0,
  noise: 1.0,
  increments: Increments { lowest: 0, highest: 100, step: 0.5 },
}

fn after_one_run(measured: F64?) -> Knowledge {
  run = Run { name: "first", labels: ["M1", "steel"], setting: 5, measured }
  Knowledge(shop).after(shop, :run(run))
}

// The run is 19 over, and its variance of 19 is 4 common, 4 machine, 9 + 1 alloy and 1 noise.
test "a run's error is shared among its labels" {
  knowledge = after_one_run(39.0)
  expect knowledge.common_bias().mean.is_near(4.0, 1e-12)
  expect knowledge.bias(Label { factor: "machine", name: "M1" }) is some(machine)
    and machine.mean.is_near(4.0, 1e-12)
  expect knowledge.next_bias(shop, ["M2", "steel"]).mean.is_near(14.0, 1e-12)
  expect not knowledge.needs_pilot(shop, ["M1", "steel"])
  expect knowledge.needs_pilot(shop, ["M2", "steel"])
}

test "a run with no result adds drift, and determines nothing" {
  knowledge = after_one_run(none)
  expect knowledge.next_bias(shop, ["M1", "steel"]) == Estimate { mean: 0.0, variance: 19.0 }
  expect knowledge.next_bias(shop, ["M1", "brass"]) == Estimate { mean: 0.0, variance: 18.0 }
  expect knowledge.needs_pilot(shop, ["M1", "steel"])
}

test "a reset returns a label to its spread" {
  machine = Label { factor: "machine", name: "M1" }
  knowledge = after_one_run(39.0).after(shop, :reset(machine))
  expect knowledge.bias(machine) == Estimate { mean: 0.0, variance: 4.0 }
  expect knowledge.next_bias(shop, ["M1", "steel"]).mean.is_near(14.0, 1e-12)
  expect knowledge.needs_pilot(shop, ["M1", "steel"])
}

test "two factors may have labels of the same name" {
  expect after_one_run(39.0).bias(Label { factor: "alloy", name: "M1" }) is none
}
