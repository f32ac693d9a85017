const plain = Process {
  factors: [Factor { name: "machine", spread: 2.0 }],
  gain: -2.0,
  baseline: 0.0,
  baseline_spread: 5.0,
  noise: 0.5,
  increments: Increments { lowest: 0, highest: 100, step: 0.5 },
}

fn is_refused_for(process: Process, words: Str) -> Bool {
  process.flaw() is some(flaw) and flaw.contains(words)
}

expect plain.flaw() is none
expect is_refused_for(Process { ..plain, factors: plain.factors + plain.factors }, "two factors")

test "a number that would spoil the arithmetic is refused by name" {
  bad = each(F64.nan(), F64.infinity(), -F64.infinity(), 1e31)
  expect is_refused_for(Process { ..plain, gain: bad }, "gain")
  expect is_refused_for(Process { ..plain, baseline: bad }, "baseline")
  expect is_refused_for(Process { ..plain, noise: bad }, "noise must")
  expect is_refused_for(Process { ..plain, gain: 0.0 }, "gain")
  expect is_refused_for(Process { ..plain, noise: 0.0 }, "noise must")
}

test "a spread or a drift can't be negative, or dwarf the noise" {
  bad = each(F64.nan(), -1.0, 6e8)
  expect is_refused_for(Process { ..plain, baseline_spread: bad }, "baseline_spread")

  wide = Factor { name: "tool", spread: bad }
  expect is_refused_for(Process { ..plain, factors: [wide] }, "spread of tool")

  restless = Factor { name: "tool", spread: 1.0, drift: bad }
  expect is_refused_for(Process { ..plain, factors: [restless] }, "drift of tool")
}

test "there has to be a permitted setting, and a step" {
  increments = each(
    Increments { lowest: 1, highest: 0, step: 1 },
    Increments { lowest: 0, highest: 1, step: 0 },
    Increments { lowest: 0, highest: 1, step: -1 },
  )

  expect is_refused_for(Process { ..plain, increments }, "increments")
}
