// A Kalman filter for a set of biases that are only ever measured in sums. Each bias has a slot,
// which is its position in the order that they were added.
//
// The covariance is kept as U D U', where U is a triangle with ones on its diagonal, and D is
// diagonal. The textbook update subtracts from the covariance, and rounding can then make a
// variance negative if the biases start far less certain than a measurement is. In this form a
// variance is always a sum of squares.

pub data Estimate { mean: F64, variance: F64 }

// The part of a column of U that's above the diagonal, and its entry in D.
type Column { above: List<F64>, variance: F64 }

pub type Estimator {
  pub readonly means: List<F64> = [],
  columns: List<Column> = [],
  // Each bias's variance from drift since it was last measured. It's independent of all else, so it
  // can wait here, and a run that isn't measured needs no pass over the columns.
  drifts: List<F64> = [],
}
  claim @columns.size == @means.size and @drifts.size == @means.size
  claim is_triangle(@columns)

spec fn is_triangle(columns: [Column]) -> Bool {
  every slot, column in columns { column.above.size == slot }
}

pub spec fn Estimator.has(self, slot: Int) -> Bool { 0 <= slot < @means.size }

pub spec fn Estimator.mean_of(self, slots: [Int]) -> F64 {
  slots.sum(slot => @means.get(slot) else 0.0)
}

pub fn Estimator.new() -> Estimator { Estimator {} }

// Adds a bias that's expected to be zero, and returns its slot.
pub fn Estimator.add(edit self, variance: F64) -> Int {
  slot = @means.size
  @means.push(0.0)
  @columns.push(Column { above: List.filled(slot, 0.0), variance })
  @drifts.push(0.0)
  slot
}

// Estimates the sum of the biases in some slots.
pub fn Estimator.estimate(self, slots: [Int]) -> Estimate {
  proved require every slot in slots { @has(slot) }

  claim identical(result.mean, @mean_of(slots))

  Estimate { mean: slots.sum(slot => @means[slot]), variance: @variance_of(slots) }
}

pub fn Estimator.estimate_one(self, slot: Int) -> Estimate {
  proved require @has(slot)

  Estimate { mean: @means[slot], variance: @variance_of([slot]) }
}

pub fn Estimator.drift(edit self, slot: Int, variance: F64) {
  proved require @has(slot)

  @drifts[slot] += variance
}

// Learns from a measurement of the sum of the biases in some slots, by Bierman's update.
pub fn Estimator.measure(edit self, slots: [Int], sum: F64, noise_variance: F64) {
  proved require every slot in slots { @has(slot) }

  claim @means.size == old @means.size

  for slot in slots {
    if @drifts[slot] == 0.0 { continue }
    var direction = List.filled(slot + 1, 0.0)
    direction[slot] = 1.0
    add_variance(edit @columns, direction, replace(edit @drifts[slot], 0.0))
  }

  // These become each bias's covariance with the measurement, and the measurement's variance.
  var covariances = List.filled(@means.size, 0.0), total = noise_variance
  for slot, edit column in @columns {
    weight = column.weight_of(slots)
    if weight == 0.0 { continue }
    share = column.variance * weight
    before = total
    total += share * weight
    column.variance *= before / total
    mix(edit column.above, edit covariances[..slot], 1.0, -weight / before, share)
    covariances[slot] = share
  }

  surprise = sum - slots.sum(slot => @means[slot])
  for slot, edit mean in @means { mean += covariances[slot] / total * surprise }
}

// Replaces a bias with one that's unrelated to it, as if that had just been added. The other biases
// keep their means, their variances and their covariances with each other.
pub fn Estimator.restart(edit self, slot: Int, variance: F64) {
  proved require @has(slot)

  claim @means.size == old @means.size and @means[slot] == 0.0
  claim every other, mean in old @means { other == slot or identical(@means[other], mean) }

  @means[slot] = 0.0
  @drifts[slot] = 0.0
  for edit column in @columns[slot + 1..] { column.above[slot] = 0.0 }

  // The bias's own column also held some of the variance of earlier ones, which they have to keep.
  removed = replace(edit @columns[slot], Column { above: List.filled(slot, 0.0), variance })
  add_variance(edit @columns, removed.above, removed.variance)
}

fn Estimator.variance_of(self, slots: [Int]) -> F64 {
  proved require every slot in slots { @has(slot) }

  var variance = slots.sum(slot => @drifts[slot])
  for column in @columns {
    weight = column.weight_of(slots)
    variance += column.variance * weight * weight
  }

  variance
}

// Adds up this column of U over the rows in slots.
fn Column.weight_of(self, slots: [Int]) -> F64 {
  proved require every slot in slots { slot >= 0 }

  diagonal = @above.size
  slots.sum(slot => if slot < diagonal {
    @above[slot]
  } else if slot == diagonal {
    1.0
  } else {
    0.0
  })
}

// Adds variance * direction * direction' to the covariance, by Gentleman's rotations. The direction
// may leave out the zeros at its end.
fn add_variance(edit columns: [Column], take direction: List<F64>, variance: F64) {
  proved require is_triangle(columns) and direction.size <= columns.size

  claim is_triangle(columns)

  var rest = direction, rest_variance = variance
  for slot in reverse 0..rest.size {
    weight = rest[slot]
    if weight == 0.0 { continue }
    edit column = columns[slot]
    total = column.variance + rest_variance * weight * weight
    kept = column.variance / total
    mix(edit column.above, edit rest[..slot], kept, rest_variance * weight / total, -weight)
    column.variance = total
    rest_variance *= kept
  }
}

// The inner loop of both updates, in which a column and a vector each take in some of the other.
simd fn mix(edit column: [F64], edit vector: [F64], kept: F64, of_vector: F64, of_column: F64) {
  require column.size == vector.size

  for i in 0..column.size {
    (column[i], vector[i]) =
      (kept * column[i] + of_vector * vector[i], vector[i] + of_column * column[i])
  }
}
