// The steps start from lowest and not from zero, and the last one, at 1.95, falls short of highest.
const dial = Increments { lowest: -0.05, highest: 2, step: 0.25 }

expect dial.round(0.3) == 0.2
expect dial.round(0.33) == 0.45
expect dial.round(0.325) == 0.2
expect dial.round(2.19) == 1.95
expect dial.round(-7.0) == -0.05
expect dial.round(1e300) == 1.95 and dial.round(-F64.infinity()) == -0.05

expect dial.can_reach(2.07) and not dial.can_reach(2.08)
expect dial.can_reach(-0.17) and not dial.can_reach(-0.18)

// In floats, 0.2 - 0.15 is more than 0.05.
test "exactly half a step outside is still in range" {
  coarse = Increments { lowest: 0.2, highest: 0.7, step: 0.3 }
  expect coarse.can_reach(0.05) and not coarse.can_reach(0.049999999)
  expect coarse.can_reach(0.65) and not coarse.can_reach(0.650000001)
}

test "the range ends half a step outside, wherever that falls" (lowest: i16, count: u8, gap: u8) {
  half_step = Int(gap) + 1
  last = lowest + 2 * half_step * count
  increments = Increments {
    lowest: hundredths(lowest),
    highest: hundredths(last + half_step),
    step: hundredths(2 * half_step),
  }

  (low, high) = (F64(lowest - half_step) / 100.0, F64(last + half_step) / 100.0)
  expect increments.can_reach(low) and not increments.can_reach(low - 1e-9)
  expect increments.can_reach(high) and not increments.can_reach(high + 1e-9)
}

fn hundredths(count: Int) -> Setting { Setting.units(count * 10_000_000) }

test "an ideal that's too large for a Setting may still be within half a step" {
  huge = Increments { lowest: -9_000_000_000, highest: 9_000_000_000, step: 6_000_000_000 }
  sign = each(-1.0, 1.0)
  expect huge.can_reach(sign * 12e9) and not huge.can_reach(sign * 12_000_000_000.00001)
  expect not huge.can_reach(sign * each(1e11, 1e300, F64.infinity()))
  expect F64(huge.round(sign * 12e9)) == sign * 9e9
}

test "a range may have just one setting" {
  fixed = Increments { lowest: 5, highest: 5, step: 1 }
  expect fixed.round(each(-1e30, 5.0, 5.6)) == 5
}

test "the widest range doesn't overflow" {
  lowest = Setting.units(Int.min_value())
  highest = Setting.units(Int.max_value())
  widest = Increments { lowest, highest, step: highest }
  expect widest.nearest(highest.units).units == Int.max_value() - 1
  expect widest.nearest(0).units == -1
}

test "the nearest setting is the one that a search finds" (lowest: i8, span: u8, gap: u8, at: i16) {
  highest = Int(lowest) + span
  step = Int(gap) + 1
  var best = Int(lowest)
  while best + step <= highest and (best + step - at).abs() < (best - at).abs() { best += step }

  increments = Increments {
    lowest: Setting(lowest),
    highest: Setting(highest),
    step: Setting(step),
  }

  expect increments.round(F64(at)) == Setting(best)
}
