// The steps start from lowest and not from zero, and the last one, at 1.95, falls short of highest.
const dial = Increments { lowest: -0.05, highest: 2, step: 0.25 }

expect dial.round(0.3) == 0.2
expect dial.round(0.33) == 0.45
expect dial.round(0.325) == 0.2
expect dial.round(2.19) == 1.95
expect dial.round(-7.0) == -0.05
expect dial.round(1e300) == 1.95 and dial.round(-F64.infinity()) == -0.05

expect dial.can_reach(2.07) and not dial.can_reach(2.08)
expect dial.can_reach(-0.17) and not dial.can_reach(-0.18)

test "a range may have just one setting" {
  fixed = Increments { lowest: 5, highest: 5, step: 1 }
  expect fixed.round(each(-1e30, 5.0, 5.6)) == 5
}

test "the widest range doesn't overflow" {
  lowest = Setting.units(Int.min_value())
  highest = Setting.units(Int.max_value())
  widest = Increments { lowest, highest, step: highest }
  expect widest.nearest(highest).units == Int.max_value() - 1
  expect widest.nearest(0).units == -1
}

test "the nearest setting is the one that a search finds" (lowest: i8, span: u8, gap: u8, at: i16) {
  highest = Int(lowest) + span
  step = Int(gap) + 1
  var best = Int(lowest)
  while best + step <= highest and (best + step - at).abs() < (best - at).abs() { best += step }

  increments = Increments {
    lowest: Setting(lowest),
    highest: Setting(highest),
    step: Setting(step),
  }

  expect increments.round(F64(at)) == Setting(best)
}
