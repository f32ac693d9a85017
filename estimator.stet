// A Kalman filter for a set of biases that are only ever measured in sums. Each bias has a slot,
// which is its position in the order that they were added.
//
// The covariance is kept as U D U', where U is a triangle with ones on its diagonal, and D is
// diagonal. The textbook update subtracts from the covariance, and rounding can then make a
// variance negative if the biases start far less certain than a measurement is. In this form a
// variance is always a sum of squares.
//
// U and D need more digits than a float has. Where no measurement can tell some biases apart, D
// keeps their starting variance, which may be 1e18 times the noise's, and that multiplies a sum of
// entries of U that all but cancel. Rounding in those entries would move error from one such bias
// to another with each measurement.
//
// A huge measurement needs those digits too. It leaves huge means that all but cancel, and it
// multiplies whatever rounding is already in U. So floats won't do even while all is ordinary.

import ./precise { Precise, PreciseList }

pub data Estimate { mean: F64, variance: F64 }

pub fn Estimate.uncertainty(self) -> F64 { @variance.sqrt() }

// The part of a column of U that's above the diagonal, and its entry in D.
type Column { above: Frozen<PreciseList>, variance: Precise }

const zero = Precise(0.0)
const one = Precise(1.0)

pub type Estimator {
  pub readonly means: List<Precise> = [],
  columns: Frozen<List<Column>>,
  // Each bias's variance from drift since it was last measured. It's independent of all else, so it
  // can wait here, and a run that isn't measured needs no pass over the columns.
  drifts: List<F64> = [],
}
  claim @columns.size == @means.size and @drifts.size == @means.size
  claim is_triangle(@columns)

pub fn Estimator.new() -> Estimator { Estimator { columns: Frozen.of([]) } }

// Adds a bias that's expected to be zero, and returns its slot.
pub fn Estimator.add(edit self, variance: F64) -> Int {
  slot = @means.size
  @means.push(zero)
  @columns.edit_value(columns => columns.push(Column(slot, variance)))
  @drifts.push(0.0)
  slot
}

// Estimates the sum of the biases in some slots.
pub fn Estimator.estimate(self, slots: [Int]) -> Estimate {
  proved require every slot in slots { @has(slot) }

  claim identical(result.mean, @mean_of(slots).rounded)

  Estimate { mean: @total_mean(slots).rounded, variance: @variance_of(slots) }
}

pub fn Estimator.estimate_one(self, slot: Int) -> Estimate {
  proved require @has(slot)

  Estimate { mean: @means[slot].rounded, variance: @variance_of([slot]) }
}

pub fn Estimator.drift(edit self, slot: Int, variance: F64) {
  proved require @has(slot)

  @drifts[slot] += variance
}

// Learns from a measurement of the sum of the biases in some slots.
pub fn Estimator.measure(edit self, slots: [Int], sum: Precise, noise_variance: F64) {
  proved require every slot in slots { @has(slot) }

  claim @means.size == old @means.size

  for slot in slots {
    if @drifts[slot] == 0.0 { continue }
    var direction = PreciseList.zeros(slot + 1)
    direction.set(slot, one)
    drift = Precise(replace(edit @drifts[slot], 0.0))
    @columns.edit_value(columns => add_variance(edit columns, direction, drift))
  }

  (covariances, total) = @columns.edit_value(columns => narrow(edit columns, slots, noise_variance))
  correction = sum.minus(@total_mean(slots)).over(total)
  for slot, edit mean in @means { mean = mean.plus_product(covariances.at(slot), correction) }
}

// Replaces a bias with one that's unrelated to it, as if that had just been added. The other biases
// keep their means, their variances and their covariances with each other.
pub fn Estimator.restart(edit self, slot: Int, variance: F64) {
  proved require @has(slot)

  claim @means.size == old @means.size and @means[slot] == zero
  claim every other, mean in old @means { other == slot or identical(@means[other], mean) }

  @means[slot] = zero
  @drifts[slot] = 0.0
  @columns.edit_value(columns => {
    for edit column in columns[slot + 1..] {
      column.above.edit_value(above => above.set(slot, zero))
    }

    // The bias's own column also held some of the earlier ones' variance, which they have to keep.
    removed = replace(edit columns[slot], Column(slot, variance))
    add_variance(edit columns, removed.above.into_owned(), removed.variance)
  })
}

fn Estimator.total_mean(self, slots: [Int]) -> Precise {
  proved require every slot in slots { @has(slot) }

  claim identical(result, @mean_of(slots))

  var total = zero
  for at, slot in slots {
    invariant identical(total, @mean_of(slots[..at]))

    total = total.plus(@means[slot])
  }

  total
}

fn Estimator.variance_of(self, slots: [Int]) -> F64 {
  proved require every slot in slots { @has(slot) }

  var variance = slots.sum(slot => @drifts[slot])
  for column in @columns {
    weight = column.weight_of(slots).rounded
    variance += column.variance.rounded * weight * weight
  }

  variance
}

// The column of a bias that's independent of the earlier ones.
fn Column.new(slot: Size, variance: F64) -> Column {
  Column { above: Frozen.of(PreciseList.zeros(slot)), variance: Precise(variance) }
}

// Adds up this column of U over the rows in slots.
fn Column.weight_of(self, slots: [Int]) -> Precise {
  proved require every slot in slots { slot >= 0 }

  diagonal = @above.size()
  var weight = zero
  for slot in slots {
    if slot < diagonal { weight = weight.plus(@above.at(slot)) }
    if slot == diagonal { weight = weight.plus(one) }
  }

  weight
}

// Narrows the covariance for a measurement of the sum of some slots, by Bierman's update. Returns
// each bias's covariance with the measurement, and the measurement's variance.
fn narrow(edit columns: [Column], slots: [Int], noise_variance: F64) -> (PreciseList, Precise) {
  proved require is_triangle(columns) and every slot in slots { slot >= 0 }

  claim is_triangle(columns) and result.0.size() == columns.size

  var covariances = PreciseList.zeros(columns.size), total = Precise(noise_variance)
  for slot, edit column in columns {
    weight = column.weight_of(slots)
    if weight.is_zero() { continue }
    share = column.variance.times(weight)
    before = total
    total = total.plus_product(share, weight)
    column.variance = column.variance.times(before.over(total))
    column.above.edit_value(above => {
      mix(edit above, edit covariances, weight.over(before).negated(), share)
    })

    covariances.set(slot, share)
  }

  (covariances, total)
}

// Adds variance * direction * direction' to the covariance, by Gentleman's rotations. The direction
// may leave out the zeros at its end.
fn add_variance(edit columns: [Column], take direction: PreciseList, variance: Precise) {
  proved require is_triangle(columns) and direction.size() <= columns.size

  claim is_triangle(columns)

  var rest = direction, rest_variance = variance
  for slot in reverse 0..rest.size() {
    weight = rest.at(slot)
    if weight.is_zero() { continue }
    edit column = columns[slot]
    share = rest_variance.times(weight)
    total = column.variance.plus_product(share, weight)
    kept = column.variance.over(total)
    column.above.edit_value(above => {
      rotate(edit above, edit rest, kept, share.over(total), weight.negated())
    })

    column.variance = total
    rest_variance = rest_variance.times(kept)
  }
}

// The inner loop of Bierman's update, in which a column and the start of a vector each take in some
// of the other.
simd fn mix(
  edit column: PreciseList,
  edit vector: PreciseList,
  of_vector: Precise,
  of_column: Precise,
) {
  require column.size() <= vector.size()

  for i in 0..column.size() {
    (c, v) = (column.at(i), vector.at(i))
    column.set(i, c.plus_product(of_vector, v))
    vector.set(i, v.plus_product(of_column, c))
  }
}

// The same for Gentleman's rotations, where the column only keeps part of itself.
simd fn rotate(
  edit column: PreciseList,
  edit vector: PreciseList,
  kept: Precise,
  of_vector: Precise,
  of_column: Precise,
) {
  require column.size() <= vector.size()

  for i in 0..column.size() {
    (c, v) = (column.at(i), vector.at(i))
    column.set(i, kept.times(c).plus_product(of_vector, v))
    vector.set(i, v.plus_product(of_column, c))
  }
}

// These definitions are only for claims.

spec fn is_triangle(columns: [Column]) -> Bool {
  every slot, column in columns { column.above.size() == slot }
}

pub spec fn Estimator.has(self, slot: Int) -> Bool { 0 <= slot < @means.size }

pub spec fn Estimator.mean_of(self, slots: [Int]) -> Precise {
  last = slots.last() else return zero
  @mean_of(slots[..slots.size - 1]).plus(@means.get(last) else zero)
}
