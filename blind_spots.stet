// Decides which sums of biases the measurements determine. Slots are numbered as in an Estimator.
//
// A blind spot is a way to shift the biases that no measurement so far would notice, such as
// raising every machine's and lowering every material's. A sum is determined exactly when no blind
// spot changes it. In other words, this is the null space of the design matrix.
//
// The arithmetic is exact. A threshold on a variance would take a confident guess for knowledge,
// and with three factors or more the weights can outgrow any fixed width.

part proofs/blind_spots

import big { Integer, Nat }
import ./specs/sums { Mix, Sum, mixed, sum_of }

// Holds only the weights that aren't zero. No other spot has a weight at this one's pivot, which
// keeps the spots independent, so that there are never more of them than biases.
type Spot { pivot: Int, weights: Map<Int, Integer> }

// Every blind spot is a combination of these.
pub type BlindSpots { spots: List<Spot> = [] }
  claim every spot in @spots { spot.has_no_zero() }

pub fn BlindSpots.new() -> BlindSpots {
  claim every sum: Sum { result.spare(sum) }

  BlindSpots {}
}

// Adds a bias that no measurement has included.
pub fn BlindSpots.add(edit self, slot: Int) {
  claim every sum: Sum {
    @spare(sum) == ((old self).spare(sum) and sum.times(slot) == 0)
  }

  spot = Spot { pivot: slot, weights: Map.of_pairs([(slot, Integer.from_int(1))]) }
  prove every sum: Sum { spot.effect(sum) == sum.times(slot) }
  @spots.push(spot)
}

// Whether no blind spot changes the sum of the biases in some slots.
pub fn BlindSpots.spare_sum_of(self, slots: [Int]) -> Bool {
  claim result == @spare(sum_of(slots))

  @spots.all(spot => spot.effect_on(slots).is_zero())
}

// Records that the sum of the biases in some slots was measured.
pub fn BlindSpots.measure(edit self, slots: [Int]) {
  claim every sum: Sum { @spare(sum) == (old self).spare_given(sum_of(slots), sum) }

  at = @shortest_exposed(slots) else {
    prove every sum: Sum { @spare(sum) == @spare_given(sum_of(slots), sum) } by {
      nothing_is_exposed(self, sum_of(slots), sum)
    }

    return
  }

  removed = @spots.swap_remove(at)
  @cancel(removed, slots)
  prove every sum: Sum { @spare(sum) == (old self).spare_given(sum_of(slots), sum) } by {
    one_is_exposed(old self, at, sum_of(slots), sum)
  }
}

// Any spot that shows in the sum would do, but the shortest keeps the others short.
fn BlindSpots.shortest_exposed(self, slots: [Int]) -> Int? {
  claim match result {
    some(at) => 0 <= at < @spots.size and @spots[at].effect(sum_of(slots)) != 0
    none => @spare(sum_of(slots))
  }

  var shortest: Int? = none
  for at, spot in @spots {
    if spot.effect_on(slots).is_zero() { continue }
    if shortest is some(best) and @spots[best].rank() < spot.rank() { continue }
    shortest = at
  }

  shortest
}

fn Spot.rank(self) -> (Int, Int) { (@weights.size, @pivot) }

// Replaces a bias with one that no measurement has included. What the old one's measurements said
// about the differences between other biases still holds.
pub fn BlindSpots.restart(edit self, slot: Int) {
  claim every sum: Sum {
    @spare(sum) == ((old self).spare(sum) and sum.times(slot) == 0)
  }

  @leave_out(slot)
  if @spots.find_where(spot => spot.pivot == slot) is some(at) { @choose_pivot(at) }
  @add(slot)
}

fn BlindSpots.leave_out(edit self, slot: Int) {
  claim every sum: Sum {
    if sum.times(slot) == 0 { @spare(sum) == (old self).spare(sum) }
  }

  for edit spot in @spots { spot.leave_out(slot) }
}

fn Spot.leave_out(edit self, slot: Int) {
  claim if (old self).has_no_zero() { @has_no_zero() }
  claim every sum: Sum {
    if sum.times(slot) == 0 { @effect(sum) == (old self).effect(sum) }
  }

  @weights.swap_remove(slot)
  prove every sum: Sum {
    (old self).effect(sum) == @effect(sum) + (old self).weight(slot) * sum.times(slot)
  } by {
    sums.value_is_linear(
      sum,
      k => (old self).weight(k),
      1,
      k => @weight(k),
      (old self).weight(slot),
      k => if k == slot { 1 } else { 0 },
    )
  }
}

// Gives a new pivot to a spot that has lost its own, or drops it if it has no weights left.
fn BlindSpots.choose_pivot(edit self, at: Int) {
  proved require 0 <= at < @spots.size

  claim every sum: Sum { @spare(sum) == (old self).spare(sum) }

  spot = @spots.swap_remove(at)
  prove every sum: Sum {
    (old self).spare(sum) == (@spare(sum) and spot.effect(sum) == 0)
  }

  pivot = spot.weights.keys().max() else return
  @cancel(spot, [pivot])

  spec before = spot
  moved = Spot { ..spot, pivot }
  prove every sum: Sum { moved.effect(sum) == before.effect(sum) }
  @spots.push(moved)
}

// Mixes enough of other into each spot that it has no effect on the sum of slots.
fn BlindSpots.cancel(edit self, other: Spot, slots: [Int]) {
  proved require other.effect(sum_of(slots)) != 0

  claim every sum: Sum {
    @spare(sum) == every spot in old @spots { spot.cancels(other, sum_of(slots), sum) }
  }

  scale = other.effect_on(slots)
  for edit spot in @spots { spot.cancel(other, slots, scale) }
}

fn Spot.cancel(edit self, other: Spot, slots: [Int], scale: Integer) {
  proved require scale.value() == other.effect(sum_of(slots)) and scale.value() != 0

  claim if (old self).has_no_zero() { @has_no_zero() }
  claim every sum: Sum {
    (@effect(sum) == 0) == (old self).cancels(other, sum_of(slots), sum)
  }

  effect = @effect_on(slots)
  if effect.is_zero() { return }
  @multiply(scale)
  @subtract(other, effect)
  prove every sum: Sum {
    @effect(sum) == scale.value() * (old self).effect(sum) - effect.value() * other.effect(sum)
  } by {
    sums.value_is_linear(
      sum,
      k => @weight(k),
      scale.value(),
      k => (old self).weight(k),
      -effect.value(),
      k => other.weight(k),
    )
  }

  @simplify()
}

fn Spot.multiply(edit self, scale: Integer) {
  claim every slot: Int { @weight(slot) == scale.value() * (old self).weight(slot) }

  for _, edit weight in @weights { weight = weight.mul(scale) }
}

fn Spot.subtract(edit self, other: Spot, times: Integer) {
  claim every slot: Int {
    @weight(slot) == (old self).weight(slot) - times.value() * other.weight(slot)
  }

  for slot, other_weight in other.weights {
    invariant every k: Int {
      @weight(k)
        == (old self).weight(k) - if _rest.has(k) { 0 } else { times.value() * other.weight(k) }
    }

    edit weight = @weights.get_or_insert(slot, Integer.from_int(0))
    weight = weight.sub(other_weight.mul(times))
  }
}

fn Spot.effect_on(self, slots: [Int]) -> Integer {
  claim result.value() == @effect(sum_of(slots))

  var effect = Integer.from_int(0)
  for at, slot in slots {
    invariant effect.value() == slots[..at].sum(k => @weight(k))

    if @weights.get(slot) is some(weight) { effect = effect.add(weight) }
  }

  proof sums.value_of_slots(slots, k => @weight(k))
  effect
}

// Without this, the weights could double in length with each measurement.
fn Spot.simplify(edit self) {
  claim @has_no_zero()
  claim every sum: Sum { (@effect(sum) == 0) == ((old self).effect(sum) == 0) }

  @weights.retain((_, weight) => not weight.is_zero())
  prove every slot: Int { @weight(slot) == (old self).weight(slot) }
  prove every sum: Sum { @effect(sum) == (old self).effect(sum) }

  var common = Nat.zero()
  for _, weight in @weights {
    common = common.gcd(weight.magnitude)
    if common.to_u64() == 1 { return }
  }

  // It's only zero if there are no weights.
  if not common.is_zero() { @divide(common.to_integer()) }
}

fn Spot.divide(edit self, divisor: Integer) {
  proved require divisor.value() != 0

  claim if (old self).has_no_zero() { @has_no_zero() }
  claim every sum: Sum { divisor.value() * @effect(sum) == (old self).effect(sum) }

  for _, edit weight in @weights {
    division = weight.div_rem_truncated(divisor) else never

    // Nat.gcd isn't proved, and a rounded weight could let a pilot be missed.
    if not division.remainder.is_zero() { panic("a gcd divides each of its numbers") }
    weight = division.quotient
  }

  prove every slot: Int { divisor.value() * @weight(slot) == (old self).weight(slot) }
  prove every sum: Sum { divisor.value() * @effect(sum) == (old self).effect(sum) } by {
    sums.value_is_linear(
      sum,
      k => (old self).weight(k),
      divisor.value(),
      k => @weight(k),
      0,
      k => 0,
    )
  }
}

// These definitions are only for claims.

// Whether no blind spot changes a sum.
pub spec fn BlindSpots.spare(self, sum: Sum) -> Bool {
  every spot in @spots { spot.effect(sum) == 0 }
}

// Whether adding some fraction of a measured sum to a sum gives one that's spared.
pub spec fn BlindSpots.spare_given(self, measured: Sum, sum: Sum) -> Bool {
  any mix: Mix { mix.first != 0 and @spare(mixed(mix, sum, measured)) }
}

spec fn Spot.weight(self, slot: Int) -> Int {
  if Int.min_value() <= slot <= Int.max_value() and @weights.get(slot) is some(weight) {
    weight.value()
  } else {
    0
  }
}

// How much the spot changes a sum.
spec fn Spot.effect(self, sum: Sum) -> Int {
  opaque

  sum.value(slot => @weight(slot))
}

spec fn Spot.has_no_zero(self) -> Bool {
  every _, weight in @weights { weight.value() != 0 }
}

// Whether the mix of two spots that has no effect on what was measured has none on sum either.
spec fn Spot.cancels(self, other: Spot, measured: Sum, sum: Sum) -> Bool {
  other.effect(measured) * @effect(sum) == @effect(measured) * other.effect(sum)
}
