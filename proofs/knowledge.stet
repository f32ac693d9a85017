// Lemmas for the proof that a Knowledge knows just what its events determine.

part of knowledge

proof fn known_given(knowledge: Knowledge, measured: Sum, sum: Sum) {
  require measured.is_within(1 + knowledge.labels.size)

  claim knowledge.knows_given(measured, sum)
    == (sum.is_within(1 + knowledge.labels.size)
      and knowledge.blind_spots.spare_given(measured, sum))

  count = 1 + knowledge.labels.size
  prove every mix: Mix {
    if mix.first != 0 {
      mixed(mix, sum, measured).is_within(count) == sum.is_within(count)
    }
  } by {
    sums.times_of_mix(mix, sum, measured)
  }
}

proof fn same_slots(process: Process, order: Set<Label>, labels: Set<Label>, names: [Text]) {
  require extends(order, labels)
  require every at in 0..process.factors.size { labels.has(label_at(process, names, at)) }

  claim run_slots(process, order, names) == run_slots(process, labels, names)

  prove every i in 1..1 + process.factors.size {
    run_slots(process, order, names)[1 + (i - 1)] == run_slots(process, labels, names)[1 + (i - 1)]
  }
}
