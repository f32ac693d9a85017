// A Kalman filter for a set of biases that are only ever measured in sums. Each bias has a slot,
// which is its position in the order that they were added.
//
// The covariance is kept as U D U', where U is a triangle with ones on its diagonal, and D is
// diagonal. The textbook update subtracts from the covariance, and rounding can then make a
// variance negative if the biases start far less certain than a measurement is. In this form a
// variance is always a sum of squares.
//
// U and D need more digits than a float has. Where no measurement can tell some biases apart, D
// keeps their starting variance, which may be 1e18 times the noise's, and that multiplies a sum of
// entries of U that all but cancel. Rounding in those entries would move error from one such bias
// to another with each measurement.

import ./precise { Precise }

pub data Estimate { mean: F64, variance: F64 }

// The part of a column of U that's above the diagonal, and its entry in D.
type Column { above: Frozen<List<Precise>>, variance: Precise }

// Full precision takes several times as long, so the inner loop only uses it where it's needed.
type Precision = float | full

// Beside variances of up to this many times the noise's, a float's rounding is harmless.
const max_ratio_for_floats = 1e6

const zero = Precise(0.0)
const one = Precise(1.0)

pub type Estimator {
  pub readonly means: List<F64> = [],
  columns: Frozen<List<Column>>,
  // Each bias's variance from drift since it was last measured. It's independent of all else, so it
  // can wait here, and a run that isn't measured needs no pass over the columns.
  drifts: List<F64> = [],
}
  claim @columns.size == @means.size and @drifts.size == @means.size
  claim is_triangle(@columns)

spec fn is_triangle(columns: [Column]) -> Bool {
  every slot, column in columns { column.above.size == slot }
}

pub spec fn Estimator.has(self, slot: Int) -> Bool { 0 <= slot < @means.size }

pub spec fn Estimator.mean_of(self, slots: [Int]) -> F64 {
  slots.sum(slot => @means.get(slot) else 0.0)
}

pub fn Estimator.new() -> Estimator { Estimator { columns: Frozen.of([]) } }

// Adds a bias that's expected to be zero, and returns its slot.
pub fn Estimator.add(edit self, variance: F64) -> Int {
  slot = @means.size
  @means.push(0.0)
  @columns.edit_value(columns => columns.push(Column(slot, variance)))
  @drifts.push(0.0)
  slot
}

// Estimates the sum of the biases in some slots.
pub fn Estimator.estimate(self, slots: [Int]) -> Estimate {
  proved require every slot in slots { @has(slot) }

  claim identical(result.mean, @mean_of(slots))

  Estimate { mean: slots.sum(slot => @means[slot]), variance: @variance_of(slots) }
}

pub fn Estimator.estimate_one(self, slot: Int) -> Estimate {
  proved require @has(slot)

  Estimate { mean: @means[slot], variance: @variance_of([slot]) }
}

pub fn Estimator.drift(edit self, slot: Int, variance: F64) {
  proved require @has(slot)

  @drifts[slot] += variance
}

// Learns from a measurement of the sum of the biases in some slots.
pub fn Estimator.measure(edit self, slots: [Int], sum: F64, noise_variance: F64) {
  proved require every slot in slots { @has(slot) }

  claim @means.size == old @means.size

  precision = @precision_for(noise_variance)
  for slot in slots {
    if @drifts[slot] == 0.0 { continue }
    var direction = List.filled(slot + 1, zero)
    direction[slot] = one
    drift = Precise(replace(edit @drifts[slot], 0.0))
    @columns.edit_value(columns => add_variance(edit columns, direction, drift, precision))
  }

  (covariances, total) =
    @columns.edit_value(columns => narrow(edit columns, slots, noise_variance, precision))
  surprise = sum - slots.sum(slot => @means[slot])
  for slot, edit mean in @means { mean += covariances[slot].rounded / total.rounded * surprise }
}

// Replaces a bias with one that's unrelated to it, as if that had just been added. The other biases
// keep their means, their variances and their covariances with each other.
pub fn Estimator.restart(edit self, slot: Int, variance: F64) {
  proved require @has(slot)

  claim @means.size == old @means.size and @means[slot] == 0.0
  claim every other, mean in old @means { other == slot or identical(@means[other], mean) }

  @means[slot] = 0.0
  @drifts[slot] = 0.0
  @columns.edit_value(columns => {
    for edit column in columns[slot + 1..] {
      column.above.edit_value(above => { above[slot] = zero })
    }

    // The bias's own column also held some of the variance of earlier ones, which they have to
    // keep.
    removed = replace(edit columns[slot], Column(slot, variance))
    add_variance(edit columns, removed.above.into_owned(), removed.variance, :full)
  })
}

fn Estimator.precision_for(self, noise_variance: F64) -> Precision {
  limit = max_ratio_for_floats * noise_variance
  is_wide =
    @columns.any(column => column.variance.rounded > limit) or @drifts.any(drift => drift > limit)
  if is_wide { :full } else { :float }
}

fn Estimator.variance_of(self, slots: [Int]) -> F64 {
  proved require every slot in slots { @has(slot) }

  var variance = slots.sum(slot => @drifts[slot])
  for column in @columns {
    weight = column.weight_of(slots).rounded
    variance += column.variance.rounded * weight * weight
  }

  variance
}

// The column of a bias that's independent of the earlier ones.
fn Column.new(slot: Size, variance: F64) -> Column {
  Column { above: Frozen.of(List.filled(slot, zero)), variance: Precise(variance) }
}

// Adds up this column of U over the rows in slots.
fn Column.weight_of(self, slots: [Int]) -> Precise {
  proved require every slot in slots { slot >= 0 }

  diagonal = @above.size
  var weight = zero
  for slot in slots {
    if slot < diagonal { weight = weight.plus(@above[slot]) }
    if slot == diagonal { weight = weight.plus(one) }
  }

  weight
}

// Narrows the covariance for a measurement of the sum of some slots, by Bierman's update. Returns
// each bias's covariance with the measurement, and the measurement's variance.
fn narrow(
  edit columns: [Column],
  slots: [Int],
  noise_variance: F64,
  precision: Precision,
) -> (List<Precise>, Precise) {
  proved require is_triangle(columns) and every slot in slots { slot >= 0 }

  claim is_triangle(columns) and result.0.size == columns.size

  var covariances = List.filled(columns.size, zero), total = Precise(noise_variance)
  for slot, edit column in columns {
    weight = column.weight_of(slots)
    if weight.is_zero() { continue }
    share = column.variance.times(weight)
    before = total
    total = total.plus(share.times(weight))
    column.variance = column.variance.times(before.over(total))
    column.above.edit_value(above => {
      mix(
        edit above,
        edit covariances[..slot],
        one,
        weight.over(before).negated(),
        share,
        precision,
      )
    })

    covariances[slot] = share
  }

  (covariances, total)
}

// Adds variance * direction * direction' to the covariance, by Gentleman's rotations. The direction
// may leave out the zeros at its end.
fn add_variance(
  edit columns: [Column],
  take direction: List<Precise>,
  variance: Precise,
  precision: Precision,
) {
  proved require is_triangle(columns) and direction.size <= columns.size

  claim is_triangle(columns)

  var rest = direction, rest_variance = variance
  for slot in reverse 0..rest.size {
    weight = rest[slot]
    if weight.is_zero() { continue }
    edit column = columns[slot]
    share = rest_variance.times(weight)
    total = column.variance.plus(share.times(weight))
    kept = column.variance.over(total)
    column.above.edit_value(above => {
      mix(edit above, edit rest[..slot], kept, share.over(total), weight.negated(), precision)
    })

    column.variance = total
    rest_variance = rest_variance.times(kept)
  }
}

// The inner loop of both updates, in which a column and a vector each take in some of the other.
simd fn mix(
  edit column: [Precise],
  edit vector: [Precise],
  kept: Precise,
  of_vector: Precise,
  of_column: Precise,
  precision: Precision,
) {
  require column.size == vector.size

  match precision {
    :float => for i in 0..column.size {
      (c, v) = (column[i].rounded, vector[i].rounded)
      column[i] = Precise(kept.rounded * c + of_vector.rounded * v)
      vector[i] = Precise(v + of_column.rounded * c)
    }
    :full => for i in 0..column.size {
      (c, v) = (column[i], vector[i])
      column[i] = kept.times(c).plus(of_vector.times(v))
      vector[i] = v.plus(of_column.times(c))
    }
  }
}
