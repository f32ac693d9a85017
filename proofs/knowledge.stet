// Why a Knowledge knows just what its events determine, and a reset spares other combinations.

part of knowledge

proof fn known_given(knowledge: Knowledge, measured: Sum, sum: Sum) {
  require measured.is_within(1 + knowledge.labels.size)

  claim knowledge.knows_given(measured, sum)
    == (sum.is_within(1 + knowledge.labels.size)
      and knowledge.blind_spots.spare_given(measured, sum))

  count = 1 + knowledge.labels.size
  prove every mix: Mix {
    if mix.first != 0 {
      mixed(mix, sum, measured).is_within(count) == sum.is_within(count)
    }
  } by {
    sums.times_of_mix(mix, sum, measured)
  }
}

proof fn same_slots(process: Process, order: Set<Label>, labels: Set<Label>, label_names: [Text]) {
  require extends(order, labels)
  require every at in 0..process.factors.size { labels.has(label_at(process, label_names, at)) }

  claim run_slots(process, order, label_names) == run_slots(process, labels, label_names)
}

pub proof fn still_fits(before: Knowledge, after: Knowledge, process: Process, events: [Event]) {
  require events.size > 0, before.fits(process, events[..events.size - 1])
  require before.can_apply(process, events[events.size - 1])
  require after.comes_from(before, process, events[events.size - 1])

  claim after.fits(process, events)

  prove every order: Set<Label> {
    if extends(order, after.labels) {
      every sum: Sum {
        after.knows(sum) == events_determine_sum(process, order, events, sum)
      }
    }
  } by {
    if events[events.size - 1] is :run(run) { same_slots(process, order, after.labels, run.labels) }

    prove every sum: Sum {
      after.knows(sum) == events_determine_sum(process, order, events, sum)
    } by {
      inference.by_last_event(process, order, events, sum)
    }
  }
}

pub proof fn keeps_next_mean(
  before: Knowledge,
  after: Knowledge,
  process: Process,
  label: Label,
  label_names: [Text],
) {
  require after.keeps_other_means(before, label)
  require label_names.size == process.factors.size, not is_among(process, label_names, label)

  claim identical(after.next_mean(process, label_names), before.next_mean(process, label_names))

  slots = known_slots(process, before.labels, label_names, label_names.size)
  prove every slot in slots {
    identical(after.estimator.means.get(slot), before.estimator.means.get(slot))
  }

  prove every count in 0..=slots.size {
    identical(after.estimator.mean_of(slots[..count]), before.estimator.mean_of(slots[..count]))
  }
}
