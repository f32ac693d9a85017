// Numbers with about 32 digits, each kept as the sum of two floats. This is Dekker's double-double
// arithmetic.

// The number rounded to a float, and what that rounding left out.
pub type Precise { pub readonly rounded: F64, rest: F64 }

pub inline fn Precise.new(number: F64) -> Precise { Precise { rounded: number, rest: 0.0 } }

pub inline fn Precise.is_zero(self) -> Bool { @rounded == 0.0 }

pub inline fn Precise.negated(self) -> Precise { Precise { rounded: -@rounded, rest: -@rest } }

// The sum is good to 32 digits of the larger of the two.
pub inline fn Precise.plus(self, other: Precise) -> Precise {
  sum = @rounded + other.rounded
  from_other = sum - @rounded
  lost = (@rounded - (sum - from_other)) + (other.rounded - from_other)
  corrected(sum, lost + (@rest + other.rest))
}

pub inline fn Precise.minus(self, other: Precise) -> Precise { @plus(other.negated()) }

pub inline fn Precise.times(self, other: Precise) -> Precise {
  product = @rounded * other.rounded
  lost = @rounded.mul_add(other.rounded, -product)
  corrected(product, @rounded.mul_add(other.rest, @rest.mul_add(other.rounded, lost)))
}

// Adds a * b in fewer operations than times and plus would take. The answer is good to
// 32 digits of the larger of this number and the product.
pub inline fn Precise.plus_product(self, a: Precise, b: Precise) -> Precise {
  sum = @rounded + a.rounded * b.rounded  // With mul_add here, the next steps would be inexact.
  from_product = sum - @rounded
  lost = (@rounded - (sum - from_product)) + a.rounded.mul_add(b.rounded, -from_product)
  corrected(sum, lost + a.rounded.mul_add(b.rest, a.rest.mul_add(b.rounded, @rest)))
}

pub inline fn Precise.over(self, other: Precise) -> Precise {
  quotient = @rounded / other.rounded
  remainder = @plus(other.times(Precise(-quotient)))
  corrected(quotient, remainder.rounded / other.rounded)
}

// Adds a small correction to a first answer.
inline fn corrected(first: F64, correction: F64) -> Precise {
  rounded = first + correction
  Precise { rounded, rest: correction - (rounded - first) }
}

// A list of precise numbers. Their halves are kept apart, so that a loop over them needs no
// shuffles to use vector instructions.
pub type PreciseList { rounded: List<F64>, rests: List<F64> } where rests.size == rounded.size

pub fn PreciseList.zeros(size: Size) -> PreciseList {
  PreciseList { rounded: List.filled(size, 0.0), rests: List.filled(size, 0.0) }
}

pub inline fn PreciseList.size(self) -> Size { @rounded.size }

pub inline fn PreciseList.at(self, index: Int) -> Precise {
  proved require 0 <= index < @size()

  Precise { rounded: @rounded[index], rest: @rests[index] }
}

pub inline fn PreciseList.set(edit self, index: Int, number: Precise) {
  proved require 0 <= index < @size()

  @rounded[index] = number.rounded
  @rests[index] = number.rest
}
