// The user's description of a process. A run's result is taken to be
//
//     baseline + gain * setting + a common bias + a bias for each of the run's labels + noise
//
// Spreads, drifts and noise are standard deviations, in the result's units.

import ./estimator { Estimate }
import ./increments { Increments, Setting }

// A way in which runs differ, such as "machine". Its labels needn't be declared.
pub data Factor {
  name: Text,
  // How large the bias of a label that's new, or was just reset, is likely to be.
  spread: F64,
  // How far a label's bias is likely to move with each run that has that label.
  drift: F64 = 0.0,
}

pub data Process {
  factors: List<Factor>,
  // How much the result rises when the setting rises by 1. It may be negative.
  gain: F64,
  // The result that a setting of 0 would give, if there were no bias.
  baseline: F64,
  // How far off the baseline is likely to be. That error is learned as the common bias.
  baseline_spread: F64,
  // How much the results of identical runs scatter, including the error in measuring them.
  noise: F64,
  increments: Increments,
}

// These keep squares, and products of squares, within a float's range.
const largest_number = 1e30
const smallest_number = 1e-30

// The filter's rounding grows with the square of this ratio, which takes up 18 of its 32 digits.
// Beside a much larger spread, rounding would rival the noise.
const max_spread_over_noise = 1e9

// This is false for NaN too.
pub fn is_usable(number: F64) -> Bool { number.abs() <= largest_number }

fn is_usable_scale(number: F64) -> Bool { smallest_number <= number <= largest_number }

// Says what's wrong with the description, if anything is.
pub fn Process.flaw(self) -> Text? {
  claim (result is none) == @is_sound()

  if not @increments.is_valid() { return "increments must have step > 0 and lowest <= highest" }
  if not is_usable_scale(@gain.abs()) { return "gain must be 1e-30 to 1e30, with either sign" }
  if not is_usable(@baseline) { return "baseline must be -1e30 to 1e30" }
  if not is_usable_scale(@noise) { return "noise must be 1e-30 to 1e30" }

  widest = @noise * max_spread_over_noise
  if not (smallest_number <= @baseline_spread <= widest) {
    return "baseline_spread must be from 1e-30 to 1e9 times the noise"
  }

  var names = Set<Text>()
  for at, Factor { name, spread, drift } in @factors {
    invariant every other: Text {
      names.has(other) == any i in 0..at { @factors[i].name == other }
    }

    invariant every i in 0..at { @has_sound_factor(i) }

    if names.has(name) { return "two factors are named {name}" }
    names.add(name)
    if not (smallest_number <= spread <= widest) {
      return "the spread of {name} must be from 1e-30 to 1e9 times the noise"
    }

    if not (0.0 <= drift <= widest) {
      return "the drift of {name} must be from 0 to 1e9 times the noise"
    }
  }

  none
}

pub fn Process.factor(self, name: Str) -> read Factor? {
  @factors.first_where(factor => factor.name == name)
}

pub fn Process.unbiased_result(self, setting: F64) -> F64 { @baseline + @gain * setting }

// The result to expect of a run, given its total bias. The variance includes the run's noise.
internal fn Process.predict(self, setting: Setting, bias: Estimate) -> Estimate {
  Estimate {
    mean: @unbiased_result(F64(setting)) + bias.mean,
    variance: bias.variance + @noise.powi(2),
  }
}

// These definitions are only for claims.

pub spec fn Process.is_sound(self) -> Bool {
  @increments.is_valid()
    and 1e-30 <= @gain.abs() <= 1e30
    and @baseline.abs() <= 1e30
    and 1e-30 <= @noise <= 1e30
    and 1e-30 <= @baseline_spread <= @noise * 1e9
    and every at in 0..@factors.size { @has_sound_factor(at) }
}

spec fn Process.has_sound_factor(self, at: Int) -> Bool {
  @factors.get(at) is some(factor)
    and 1e-30 <= factor.spread <= @noise * 1e9
    and 0.0 <= factor.drift <= @noise * 1e9
    and every earlier in 0..at { @factors[earlier].name != factor.name }
}
