// The settings that a machine accepts, and how to choose among them.

// Settings are exact decimals, so that three steps of 0.1 are exactly 0.3.
pub type Setting = Decimal(9)

// The permitted settings are lowest, lowest + step and so on, as far as they stay within highest.
pub data Increments { lowest: Setting, highest: Setting, step: Setting }

pub fn Increments.is_valid(self) -> Bool { @step > 0 and @lowest <= @highest }

// Returns the permitted setting that's nearest to wanted, and the lower of two that tie.
pub fn Increments.nearest(self, wanted: i128) -> Setting {
  require @is_valid()

  claim @is_nearest(result, wanted)

  // The range may be wider than an Int can count.
  step = i128(@step.units)
  within_range = min(max(wanted, i128(@lowest.units)), i128(@highest.units))
  below = @lowest.units + (within_range - @lowest.units) / step * step
  above = below + step
  is_above_nearer = above <= @highest.units and above - within_range < within_range - below
  Setting.units(Int(if is_above_nearer { above } else { below }))
}

// Returns the permitted setting that's nearest to an ideal one.
pub fn Increments.round(self, ideal: F64) -> Setting {
  require @is_valid(), not ideal.is_nan()

  claim @is_nearest(result, in_units(ideal))

  @nearest(in_units(ideal))
}

// Whether some permitted setting is within half a step of an ideal one.
pub fn Increments.can_reach(self, ideal: F64) -> Bool {
  require @is_valid(), not ideal.is_nan()

  claim result == @is_within_half_a_step(@round(ideal), in_units(ideal))

  // This is exact, since in floats 0.05 is more than half of 0.3 below 0.2.
  wanted = in_units(ideal)
  half_step = i128(@step.units / 2)
  @lowest.units - half_step <= wanted <= @nearest(@highest.units).units + half_step
}

// A float that's too large for a Setting has too few digits to need the ninth place.
type WideSetting = Decimal(8)

// This is beyond any WideSetting, and so more than half a step from every permitted setting.
const far_away: i128 = 100_000_000_000_000_000_000

// Rounds an ideal setting to nine places, and returns it in a Setting's units.
pub fn in_units(ideal: F64) -> i128 {
  claim if Setting.from_float(ideal, :half_even) is some(setting) { result == setting.units }

  if Setting.from_float(ideal, :half_even) is some(setting) { return setting.units }
  if WideSetting.from_float(ideal, :half_even) is some(wide) { return 10 * i128(wide.units) }
  if ideal < 0.0 { -far_away } else { far_away }
}

// These definitions are only for claims.

pub spec fn Increments.permits(self, setting: Setting) -> Bool {
  @step > 0
    and @lowest <= setting <= @highest
    and (setting.units - @lowest.units) % @step.units == 0
}

// What's wanted is in a Setting's units, and may be too large for one.
pub spec fn distance(setting: Setting, wanted: Int) -> Int {
  max(setting.units - wanted, wanted - setting.units)
}

// No other permitted setting is nearer, and one that's just as near is higher.
pub spec fn Increments.is_nearest(self, setting: Setting, wanted: Int) -> Bool {
  @permits(setting) and every other: Setting {
    if @permits(other) {
      distance(setting, wanted) < distance(other, wanted)
        or (distance(setting, wanted) == distance(other, wanted) and setting <= other)
    }
  }
}

pub spec fn Increments.is_within_half_a_step(self, setting: Setting, wanted: Int) -> Bool {
  2 * distance(setting, wanted) <= @step.units
}
