import math
import random

// Has either sign, any size from about 1e-20 to 1e20, and digits beyond a float's.
fn draw(edit rng: random.Rng) -> Precise {
  first = rng.normal() * F64(10.0).powi(rng.between(-20, 20))
  corrected(first, first * 1e-16 * rng.float())
}

// Works out a * b + c - d with no rounding until the end.
fn exactly(a: Precise, b: Precise, c: Precise, d: Precise) -> F64 {
  math.exact_dot(
    [a.rounded, a.rounded, a.rest, a.rest, c.rounded, c.rest, d.rounded, d.rest],
    [b.rounded, b.rest, b.rounded, b.rest, 1.0, 1.0, -1.0, -1.0],
  )
}

test "sums, products and quotients are good to 30 digits" (seed: u32) {
  var rng = random.new(seed)
  a = draw(edit rng)
  b = draw(edit rng)
  (zero, one) = (Precise(0.0), Precise(1.0))
  expect exactly(a, one, b, a.plus(b)).abs() <= 1e-30 * max(a.rounded.abs(), b.rounded.abs())
  expect exactly(a, b, zero, a.times(b)).abs() <= 1e-30 * (a.rounded * b.rounded).abs()
  expect exactly(a.over(b), b, zero, a).abs() <= 1e-30 * a.rounded.abs()
  expect a.plus(a.negated()).is_zero()
}

test "adding a product is good to 30 digits, even if they all but cancel" (seed: u32) {
  var rng = random.new(seed)
  a = draw(edit rng)
  b = draw(edit rng)
  c = if each(false, true) {
    draw(edit rng)
  } else {
    a.times(b).times(Precise(each(-1.0, -0.999, 0.4, 3.0)))
  }

  larger = max((a.rounded * b.rounded).abs(), c.rounded.abs())
  expect exactly(a, b, c, c.plus_product(a, b)).abs() <= 1e-30 * larger
}

test "what a float would lose is still there when the rest cancels" {
  expect Precise(1e18).plus(Precise(1.0)).plus(Precise(-1e18)) == Precise(1.0)
}
