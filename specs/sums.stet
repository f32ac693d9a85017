// Sums of biases, such as twice the one in slot 3 less the one in slot 5. This is only for claims.

pub spec data Term { slot: Int, times: Int }

// A slot may be in several terms.
pub spec data Sum { terms: [Term] }

// How many times to take each of two sums.
pub spec data Mix { first: Int, second: Int }

// The plain sum of the biases in some slots.
pub spec fn sum_of(slots: [Int]) -> Sum {
  Sum { terms: slots.map(slot => Term { slot, times: 1 }) }
}

pub spec fn mixed(mix: Mix, first: Sum, second: Sum) -> Sum {
  opaque

  Sum { terms: scaled(first.terms, mix.first) + scaled(second.terms, mix.second) }
}

spec fn scaled(terms: [Term], factor: Int) -> [Term] {
  terms.map(term => Term { slot: term.slot, times: factor * term.times })
}

// What the sum comes to, given the bias in each slot.
pub spec fn Sum.value(self, bias: fn(Int) -> Int) -> Int {
  @terms.sum(term => term.times * bias(term.slot))
}

// How many times the sum counts the bias in a slot.
pub spec fn Sum.times(self, slot: Int) -> Int {
  opaque

  @value(each => if each == slot { 1 } else { 0 })
}

// Whether the sum counts only the first few slots.
pub spec fn Sum.is_within(self, count: Int) -> Bool {
  every slot: Int { 0 <= slot < count or @times(slot) == 0 }
}

// These lemmas follow from the definitions above.

pub proof fn times_of_slots(slots: [Int]) {
  claim every slot: Int { (sum_of(slots).times(slot) == 0) == not slots.has(slot) }
}

pub proof fn times_of_mix(mix: Mix, first: Sum, second: Sum) {
  claim every slot: Int {
    mixed(mix, first, second).times(slot)
      == mix.first * first.times(slot) + mix.second * second.times(slot)
  } by {
    value_of_mix(mix, first, second, each => if each == slot { 1 } else { 0 })
  }
}

pub proof fn value_of_slots(slots: [Int], bias: fn(Int) -> Int) {
  claim sum_of(slots).value(bias) == slots.sum(bias)
}

pub proof fn value_of_mix(mix: Mix, first: Sum, second: Sum, bias: fn(Int) -> Int) {
  claim mixed(mix, first, second).value(bias)
    == mix.first * first.value(bias) + mix.second * second.value(bias)

  value_of_scaled(first.terms, mix.first, bias)
  value_of_scaled(second.terms, mix.second, bias)
}

proof fn value_of_scaled(terms: [Term], factor: Int, bias: fn(Int) -> Int) {
  claim Sum { terms: scaled(terms, factor) }.value(bias) == factor * Sum { terms }.value(bias)

  if terms.size > 0 { value_of_scaled(terms[..terms.size - 1], factor, bias) }
}

// If one set of biases is a mix of two others, so is the value of every sum.
pub proof fn value_is_linear(
  sum: Sum,
  whole: fn(Int) -> Int,
  a: Int,
  first: fn(Int) -> Int,
  b: Int,
  second: fn(Int) -> Int,
) {
  require every term in sum.terms {
    whole(term.slot) == a * first(term.slot) + b * second(term.slot)
  }

  decreases sum.terms.size

  claim sum.value(whole) == a * sum.value(first) + b * sum.value(second)

  if sum.terms.size > 0 {
    value_is_linear(Sum { terms: sum.terms[..sum.terms.size - 1] }, whole, a, first, b, second)
  }
}

// A sum that counts no slot is zero.
pub proof fn value_of_nothing(sum: Sum, bias: fn(Int) -> Int, count: Size) {
  require sum.is_within(0),
    every term in sum.terms { 0 <= term.slot < count or bias(term.slot) == 0 }

  claim sum.value(bias) == 0

  value_of_first_slots(sum, bias, count)
}

proof fn value_of_first_slots(sum: Sum, bias: fn(Int) -> Int, count: Size) {
  require sum.is_within(0)
  decreases count

  claim sum.value(slot => if 0 <= slot < count { bias(slot) } else { 0 }) == 0

  if count == 0 { return }
  last = count - 1
  value_of_first_slots(sum, bias, last)
  prove sum.times(last) == 0
  value_is_linear(
    sum,
    slot => if 0 <= slot < count { bias(slot) } else { 0 },
    1,
    slot => if 0 <= slot < last { bias(slot) } else { 0 },
    bias(last),
    slot => if slot == last { 1 } else { 0 },
  )
}
