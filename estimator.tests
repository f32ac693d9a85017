fn with_variances(variances: [F64]) -> Estimator {
  var estimator = Estimator()
  for variance in variances { _ = estimator.add(variance) }
  estimator
}

fn Estimate.is_near(self, mean: F64, variance: F64) -> Bool {
  (@mean - mean).abs() <= 1e-9 and (@variance - variance).abs() <= 1e-9
}

test "an error is shared in proportion to each bias's variance" {
  var estimator = with_variances([6.0, 3.0, 5.0])
  estimator.measure([0, 1], Precise(20.0), 1.0)
  expect estimator.estimate([0]).is_near(12.0, 2.4)
  expect estimator.estimate([1]).is_near(6.0, 2.1)
  expect estimator.estimate([0, 1]).is_near(18.0, 0.9)
  expect estimator.estimate([2]).is_near(0.0, 5.0)
}

test "drift makes a later measurement count for more" {
  var estimator = with_variances([1.0])
  estimator.measure([0], Precise(2.0), 1.0)
  estimator.drift(0, 2.5)
  expect estimator.estimate([0]).is_near(1.0, 3.0)
  estimator.measure([0], Precise(5.0), 1.0)
  expect estimator.estimate([0]).is_near(4.0, 0.75)
}

// In the textbook update, 1e18 + 1 rounds to 1e18, and the noise is lost.
test "biases that start almost unknown don't swamp the noise" {
  var estimator = with_variances([1e18, 1e18, 1e18])
  for _ in 0..100 {
    estimator.measure([0, 1], Precise(7.0), 1.0)
    estimator.measure([0, 2], Precise(4.0), 1.0)
  }

  expect estimator.estimate([0, 1]).is_near(7.0, 0.01)
  expect estimator.estimate([0, 2]).is_near(4.0, 0.01)
}

type Slot = Int where 0 <= it < 4

test "a restart leaves every other sum as it was" (sums: List<(Slot, Slot, i8)>, restarted: Slot) {
  var estimator = with_variances([1.0, 4.0, 9.0, 16.0])
  for (a, b, sum) in sums {
    estimator.drift(a, 0.1)
    if a != b { estimator.measure([a, b], Precise(F64(sum)), 0.5) }
  }

  before = copy estimator
  estimator.restart(restarted, 25.0)
  expect estimator.estimate([restarted]).is_near(0.0, 25.0)
  for a in 0..4 {
    if a == restarted { continue }
    alone = before.estimate([a])
    expect estimator.estimate([a]).is_near(alone.mean, alone.variance)
    expect estimator.estimate([a, restarted]).is_near(alone.mean, alone.variance + 25.0)
    for b in 0..a {
      pair = before.estimate([a, b])
      expect b == restarted or estimator.estimate([a, b]).is_near(pair.mean, pair.variance)
    }
  }
}
