// Why removing one exposed spot, and canceling it in the rest, records a measurement.

part of blind_spots

proof fn effect_of_mix(spots: BlindSpots, first: Sum, second: Sum, mix: Mix) {
  claim every spot in spots.spots {
    spot.effect(mixed(mix, first, second))
      == mix.first * spot.effect(first) + mix.second * spot.effect(second)
  } by {
    sums.value_of_mix(mix, first, second, slot => spot.weight(slot))
  }
}

proof fn nothing_is_exposed(spots: BlindSpots, measured: Sum, sum: Sum) {
  require spots.spare(measured)

  claim spots.spare(sum) == spots.spare_given(measured, sum)

  prove every mix: Mix {
    if mix.first != 0 { spots.spare(mixed(mix, sum, measured)) == spots.spare(sum) }
  } by {
    effect_of_mix(spots, sum, measured, mix)
  }

  prove spots.spare(mixed(Mix { first: 1, second: 0 }, sum, measured)) == spots.spare(sum)
}

proof fn one_is_exposed(spots: BlindSpots, at: Int, measured: Sum, sum: Sum) {
  require 0 <= at < spots.spots.size, spots.spots[at].effect(measured) != 0

  claim (every spot in spots.spots { spot.cancels(spots.spots[at], measured, sum) })
    == spots.spare_given(measured, sum)

  exposed = spots.spots[at]
  prove every mix: Mix {
    if mix.first != 0 and spots.spare(mixed(mix, sum, measured)) {
      every spot in spots.spots { spot.cancels(exposed, measured, sum) }
    }
  } by {
    effect_of_mix(spots, sum, measured, mix)
    prove every spot in spots.spots { spot.cancels(exposed, measured, sum) } by {
      same_ratio(
        mix,
        spot.effect(sum),
        spot.effect(measured),
        exposed.effect(sum),
        exposed.effect(measured),
      )
    }
  }

  needed = Mix { first: exposed.effect(measured), second: -exposed.effect(sum) }
  effect_of_mix(spots, sum, measured, needed)
  prove if every spot in spots.spots { spot.cancels(exposed, measured, sum) } {
    spots.spare(mixed(needed, sum, measured))
  }
}

proof fn same_ratio(mix: Mix, a: Int, b: Int, c: Int, d: Int) {
  require mix.first != 0, mix.first * a + mix.second * b == 0, mix.first * c + mix.second * d == 0

  claim d * a == b * c
}
