// Huge results in the README's plating shop.

import big { Integer }
import offsets { Controller, Label }
import random
import ./plating { advice, after_three_jobs, plate, plating, status, uncertainty }

test "with no limit, good results outweigh a huge one" {
  var shop = after_three_jobs()
  shop.set_limit(none)
  plate(edit shop, 4, "A", "steel", each(1e16, 1e17, 1e18, 1e20, -1e20))
  for job in 5..505 { plate(edit shop, job, "A", "steel", 26.0) }
  if each(false, true) { shop = Controller.from_json(shop.to_json()) }

  expect advice(shop, "A", "steel") == "ready at 38"
  expect shop.recommend(["A", "steel"], 25.0).best_guess().ideal_setting.is_near(38.0, 0.001)
}

// By then, only tank A's drift can explain the result.
test "a huge result after a long stretch in one tank spares the other" {
  var shop = after_three_jobs()
  shop.set_limit(none)
  for job in 4..504 { plate(edit shop, job, "A", "steel", 26.0) }
  plate(edit shop, 504, "A", "steel", 1e20)
  expect advice(shop, "B", "steel") == "ready at 43" and advice(shop, "B", "brass") == "ready at 39"
}

test "the hugest result leaves no trace once it's withdrawn, even if it was confirmed" {
  var shop = after_three_jobs()
  plate(edit shop, 4, "A", "steel", 1e30)
  expect shop.held_runs() == ["job 4"] and advice(shop, "A", "steel") == "ready at 38"

  shop.confirm("job 4")
  shop.withdraw("job 4")
  expect status(shop, 4) == "awaited"
  expect advice(shop, "A", "steel") == "ready at 38" and uncertainty(shop, "A", "steel") == "0.15"
}

// The other tests compare the package with a textbook Kalman filter that has 115 decimal places.
// The model in model.tests uses floats, so it would lose the same digits as a faulty package.

// A number is kept as a whole count of 2 to the power of minus this.
const fraction_bits = 384

fn fixed(number: F64) -> Integer {
  Integer.from_float(number * F64(2.0).powi(fraction_bits)) else panic("not finite")
}

fn squared(number: F64) -> Integer { fixed(number).pow(2).shr(fraction_bits) }

fn scaled(number: Integer, times: Integer, over: Integer) -> Integer {
  number.mul(times).div_rem_floor(over)?.quotient else panic("no variance")
}

fn total(numbers: [Integer], slots: [Int]) -> Integer {
  var sum = fixed(0.0)
  for slot in slots { sum = sum.add(numbers[slot]) }
  sum
}

// Slot 0 is the common bias. The tanks follow, and then the metals, and each is named by its slot.
const tanks = [1, 2, 3]
const metals = [4, 5, 6]
const slot_count = 7

type Shop { controller: Controller, means: List<Integer>, covariance: List<List<Integer>> }

fn Shop.new() -> Shop {
  zeros = List.filled(slot_count, fixed(0.0))
  var shop = Shop {
    controller: Controller(plating),
    means: zeros,
    covariance: List.filled(slot_count, zeros),
  }

  for slot in 0..slot_count { shop.covariance[slot][slot] = squared(2.0) }
  shop
}

// With no bias, the setting of 40 would give 25.
fn Shop.run(edit self, tank: Int, metal: Int, result: F64?) {
  name = "{@controller.events().size}"
  @controller.start_run(name, ["{tank}", "{metal}"], 40)
  @covariance[tank][tank] = @covariance[tank][tank].add(squared(0.02))

  measured = result else return
  @controller.report(name, measured)
  slots = [0, tank, metal]
  shares = @covariance.map(row => total(row, slots))
  variance = total(shares, slots).add(squared(0.1))
  error = fixed(measured).sub(fixed(25.0)).sub(total(@means, slots))
  for row, share in shares {
    @means[row] = @means[row].add(scaled(share, error, variance))
    for column, edit cell in @covariance[row] {
      cell = cell.sub(scaled(share, shares[column], variance))
    }
  }
}

fn Shop.reset(edit self, slot: Int) {
  @controller.reset(Label {
    factor: if tanks.has(slot) { "tank" } else { "metal" },
    name: "{slot}",
  })

  @means[slot] = fixed(0.0)
  for other in 0..slot_count {
    @covariance[slot][other] = fixed(0.0)
    @covariance[other][slot] = fixed(0.0)
  }

  @covariance[slot][slot] = squared(2.0)
}

// An ideal setting that's itself huge only has to agree in its first nine digits.
fn Shop.check_advice(self) {
  for tank in tanks {
    for metal in metals {
      correction =
        total(@means, [0, tank, metal]).divide_to_float(fixed(-0.5)) else panic("too large")
      guess = @controller.recommend(["{tank}", "{metal}"], 25.0).best_guess()
      expect guess.ideal_setting.is_near(40.0 + correction, 1e-6 + 1e-9 * correction.abs())
    }
  }
}

// It takes a few hundred runs of a combination for drift to outweigh a huge result.
test "results of up to 1e20 leave all the advice right" (seed: u32) {
  var shop = Shop(), rng = random.new(seed)
  for _ in 0..12 {
    (tank, metal) = (tanks[rng.below(3)], metals[rng.below(2)])
    huge = F64(10.0).powi(rng.between(14, 20)) * if rng.chance(0.5) { 1.0 } else { -1.0 }
    count = if rng.chance(0.3) { 300 } else { rng.between(1, 3) }
    if rng.chance(0.15) { shop.run(tank, metal, huge) }
    for _ in 0..count {
      shop.run(tank, metal, if rng.chance(0.9) { 26.0 + 0.1 * rng.normal() } else { none })
    }

    if rng.chance(0.15) { shop.run(tank, metal, huge) }
    if rng.chance(0.2) {
      shop.reset(if rng.chance(0.5) { tank } else { metal })
    }

    shop.check_advice()
  }
}

test "huge results that cancel leave the advice for a third tank right" {
  var shop = Shop()
  shop.run(tanks[0], metals[0], 1e20)
  shop.run(tanks[1], metals[0], -1e20)
  shop.check_advice()
}
