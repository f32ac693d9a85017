// The settings that a machine accepts, and how to choose among them.

// Settings are exact decimals, so that three steps of 0.1 are exactly 0.3.
pub type Setting = Decimal(9)

// The permitted settings are lowest, lowest + step and so on, as far as they stay within highest.
pub data Increments { lowest: Setting, highest: Setting, step: Setting }

pub fn Increments.is_valid(self) -> Bool { @step > 0 and @lowest <= @highest }

pub spec fn Increments.permits(self, setting: Setting) -> Bool {
  @step > 0
    and @lowest <= setting <= @highest
    and (setting.units - @lowest.units) % @step.units == 0
}

pub spec fn distance(a: Setting, b: Setting) -> Int { max(a.units - b.units, b.units - a.units) }

// Returns the permitted setting that's nearest to wanted, and the lower of two that tie.
pub fn Increments.nearest(self, wanted: Setting) -> Setting {
  require @is_valid()

  claim @permits(result)
  claim every other: Setting {
    if @permits(other) { distance(result, wanted) <= distance(other, wanted) }
  }

  // The range may be wider than an Int can count.
  step = i128(@step.units)
  within_range = i128(wanted.clamp(@lowest, @highest).units)
  below = @lowest.units + (within_range - @lowest.units) / step * step
  above = below + step
  is_above_nearer = above <= @highest.units and above - within_range < within_range - below
  Setting.units(Int(if is_above_nearer { above } else { below }))
}

// Returns the permitted setting that's nearest to an ideal one, which is first rounded to a
// Setting's nine places.
pub fn Increments.round(self, ideal: F64) -> Setting {
  require @is_valid(), not ideal.is_nan()

  claim @permits(result)
  claim if Setting.from_float(ideal, :half_even) is some(wanted) { result == @nearest(wanted) }

  // A number that's too large to be a Setting is beyond one end of the range.
  nearer_end = if ideal < 0.0 { @lowest } else { @highest }
  @nearest(Setting.from_float(ideal, :half_even) else nearer_end)
}

// Whether some permitted setting is within half a step of an ideal one.
pub fn Increments.can_reach(self, ideal: F64) -> Bool {
  require @is_valid()

  half_step = F64(@step) / 2.0
  F64(@lowest) - half_step <= ideal <= F64(@nearest(@highest)) + half_step
}
