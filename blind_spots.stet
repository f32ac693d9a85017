// Decides which sums of biases the measurements determine. Slots are numbered as in an Estimator.
//
// A blind spot is a way to shift the biases that no measurement so far would notice, such as
// raising every machine's and lowering every material's. A sum is determined exactly when no blind
// spot changes it. In other words, this is the null space of the design matrix.
//
// The arithmetic is exact. A threshold on a variance would take a confident guess for knowledge,
// and with three factors or more the weights can outgrow any fixed width.

import big { Integer, Nat }

// Holds only the weights that aren't zero. No other spot has a weight at this one's pivot, which
// keeps the spots independent, so that there are never more of them than biases.
type Spot { pivot: Int, weights: Map<Int, Integer> }

// Every blind spot is a combination of these.
pub type BlindSpots { spots: List<Spot> = [] }

pub fn BlindSpots.new() -> BlindSpots { BlindSpots {} }

// Adds a bias that no measurement has included.
pub fn BlindSpots.add(edit self, slot: Int) {
  @spots.push(Spot { pivot: slot, weights: Map.of_pairs([(slot, Integer.from_int(1))]) })
}

pub fn BlindSpots.is_determined(self, slots: [Int]) -> Bool {
  @spots.all(spot => spot.effect_on(slots).is_zero())
}

// Records that the sum of the biases in some slots was measured.
pub fn BlindSpots.measure(edit self, slots: [Int]) {
  // Any spot that shows in the sum would do, but the shortest keeps the others short.
  exposed = @spots.filter_map(spot => {
    if spot.effect_on(slots).is_zero() { none } else { (spot.weights.size, spot.pivot) }
  })

  (_, pivot) = exposed.min() else return
  removed = @remove(pivot) else panic("the pivot came from one of the spots")
  @cancel(removed, slots)
}

// Replaces a bias with one that no measurement has included. What the old one's measurements said
// about the differences between other biases still holds.
pub fn BlindSpots.restart(edit self, slot: Int) {
  for edit spot in @spots { spot.weights.swap_remove(slot) }
  if @remove(slot) is some(spot) and spot.weights.keys().max() is some(pivot) {
    @cancel(spot, [pivot])
    @spots.push(Spot { ..spot, pivot })
  }

  @add(slot)
}

fn BlindSpots.remove(edit self, pivot: Int) -> Spot? {
  @spots.swap_remove(try @spots.find_where(spot => spot.pivot == pivot))
}

// Mixes enough of other into each spot that it has no effect on the sum of slots.
fn BlindSpots.cancel(edit self, other: Spot, slots: [Int]) {
  scale = other.effect_on(slots)
  for edit spot in @spots {
    effect = spot.effect_on(slots)
    if effect.is_zero() { continue }
    for _, edit weight in spot.weights { weight = weight.mul(scale) }
    for slot, other_weight in other.weights {
      edit weight = spot.weights.get_or_insert(slot, Integer.from_int(0))
      weight = weight.sub(other_weight.mul(effect))
    }

    spot.simplify()
  }
}

fn Spot.effect_on(self, slots: [Int]) -> Integer {
  var effect = Integer.from_int(0)
  for slot in slots {
    if @weights.get(slot) is some(weight) { effect = effect.add(weight) }
  }

  effect
}

// Without this, the weights could double in length with each measurement.
fn Spot.simplify(edit self) {
  @weights.retain((_, weight) => not weight.is_zero())

  var common = Nat.zero()
  for _, weight in @weights {
    common = common.gcd(weight.magnitude)
    if common.to_u64() == 1 { return }
  }

  divisor = common.to_integer()
  for _, edit weight in @weights {
    weight = weight.div_rem_truncated(divisor)?.quotient else panic("no weight is zero")
  }
}
