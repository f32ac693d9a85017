// Numbers with about 32 digits, each kept as the sum of two floats. This is Dekker's double-double
// arithmetic.

// The number rounded to a float, and what that rounding left out.
pub type Precise { pub readonly rounded: F64, rest: F64 }

pub inline fn Precise.new(number: F64) -> Precise { Precise { rounded: number, rest: 0.0 } }

pub inline fn Precise.is_zero(self) -> Bool { @rounded == 0.0 }

pub inline fn Precise.negated(self) -> Precise { Precise { rounded: -@rounded, rest: -@rest } }

// The sum is good to 32 digits of the larger of the two.
pub inline fn Precise.plus(self, other: Precise) -> Precise {
  sum = @rounded + other.rounded
  from_other = sum - @rounded
  lost = (@rounded - (sum - from_other)) + (other.rounded - from_other)
  corrected(sum, lost + (@rest + other.rest))
}

pub inline fn Precise.times(self, other: Precise) -> Precise {
  product = @rounded * other.rounded
  lost = @rounded.mul_add(other.rounded, -product)
  corrected(product, @rounded.mul_add(other.rest, @rest.mul_add(other.rounded, lost)))
}

pub inline fn Precise.over(self, other: Precise) -> Precise {
  quotient = @rounded / other.rounded
  remainder = @plus(other.times(Precise(-quotient)))
  corrected(quotient, remainder.rounded / other.rounded)
}

// Adds a small correction to a first answer.
inline fn corrected(first: F64, correction: F64) -> Precise {
  rounded = first + correction
  Precise { rounded, rest: correction - (rounded - first) }
}
