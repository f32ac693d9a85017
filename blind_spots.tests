fn after_measuring(count: Int, sums: [List<Int>]) -> BlindSpots {
  var spots = BlindSpots()
  for slot in 0..count { spots.add(slot) }
  for sum in sums { spots.measure(sum) }
  spots
}

test "three corners of a rectangle determine the fourth, and two don't" {
  expect not after_measuring(4, [[0, 2], [1, 3]]).spare_sum_of([0, 3])
  expect after_measuring(4, [[0, 2], [1, 3], [1, 2]]).spare_sum_of([0, 3])
  expect not after_measuring(4, [[0, 2], [1, 3], [1, 2]]).spare_sum_of([0])
}

test "a sum may be determined only by halves of others" {
  expect after_measuring(3, [[0, 1], [1, 2], [0, 2]]).spare_sum_of([0])
}

test "a restart keeps the differences that were measured through the old bias" {
  var spots = after_measuring(3, [[0, 1], [0, 2]])
  spots.restart(0)
  expect not spots.spare_sum_of([0, 1]) and not spots.spare_sum_of([0, 2])
  spots.measure([0, 1])
  expect spots.spare_sum_of([0, 2])
}

test "restarts don't pile up spots" {
  var spots = after_measuring(4, [])
  for round in 0..200 {
    spots.restart(round % 4)
    spots.measure([round % 2, 2 + round / 3 % 2])
    expect spots.spots.size < 4
  }
}

// Each link doubles the weight of the one before it, so the weight of the first slot would be lost
// in a float beside that of the last, which doesn't fit in 128 bits.
test "weights of any size are exact" {
  var spots = after_measuring(3 * 150 + 1, [])
  for link in 0..150 {
    first = 3 * link
    spots.measure([first, first + 1])
    spots.measure([first, first + 2])
    spots.measure([first + 1, first + 2, first + 3])
  }

  expect not spots.spare_sum_of([0]) and not spots.spare_sum_of([450])
  expect spots.spots[0].weights[450].magnitude.bit_length() == 151
  spots.measure([450])
  expect spots.spare_sum_of([0])
}

type Slot = Int where 0 <= it < 6
type Step = measure(Set<Slot>) | restart(Slot)

test "each spot keeps its pivot to itself" (steps: List<Step>) {
  var spots = after_measuring(6, [])
  for step in steps {
    match step {
      :measure(slots) => spots.measure(slots.map(slot => Int(slot)))
      :restart(slot) => spots.restart(slot)
    }

    for i, spot in spots.spots {
      for j, other in spots.spots { expect other.weights.has(spot.pivot) == (i == j) }
    }
  }
}
