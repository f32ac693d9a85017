// What it means for a history to determine a combination. This is only for claims, and shares
// nothing with the code that works it out.

import ../knowledge { Event, Label }
import ../process { Process }
import ./sums { Mix, Sum, mixed, sum_of }

// Whether the measured runs determine the total bias of a run with these labels. The order only
// numbers the biases, and has to have every label that was run.
pub spec fn events_determine(
  process: Process,
  order: Set<Label>,
  events: [Event],
  label_names: [Text],
) -> Bool {
  events_determine_sum(process, order, events, run_sum(process, order, label_names))
}

// One mix for each measured run, from the latest to the first.
spec data Mixes { list: [Mix] }

// A sum is determined if it's a linear combination of the measured runs.
pub spec fn events_determine_sum(
  process: Process,
  order: Set<Label>,
  events: [Event],
  sum: Sum,
) -> Bool {
  opaque

  any mixes: Mixes { cancels_out(process, order, events, sum, mixes.list) }
}

// Goes back through the events, and mixes each measured run into the sum. That has to leave
// nothing, and can't carry a label's bias back past its reset.
spec fn cancels_out(
  process: Process,
  order: Set<Label>,
  events: [Event],
  sum: Sum,
  mixes: [Mix],
) -> Bool {
  last = events.last() else return sum.is_within(0)
  earlier = events[..events.size - 1]
  match last {
    :reset(label) =>
      sum.times(slot_in(order, label)) == 0 and cancels_out(process, order, earlier, sum, mixes)
    :run(run) if run.measured is none => cancels_out(process, order, earlier, sum, mixes)
    :run(run) => {
      mix = mixes.first() else return false
      rest = mixed(mix, sum, run_sum(process, order, run.labels))
      mix.first != 0 and cancels_out(process, order, earlier, rest, mixes[1..])
    }
  }
}

// A run's total bias is the common one, which is in slot 0, and one for each factor.
pub spec fn run_sum(process: Process, order: Set<Label>, label_names: [Text]) -> Sum {
  sum_of(run_slots(process, order, label_names))
}

pub spec fn run_slots(process: Process, order: Set<Label>, label_names: [Text]) -> [Int] {
  opaque

  claim result.size == 1 + process.factors.size and result[0] == 0
  claim every at in 0..process.factors.size {
    result[1 + at] == slot_in(order, label_at(process, label_names, at))
  }

  [0] + range_list(0, process.factors.size)
    .map(at => slot_in(order, label_at(process, label_names, at)))
}

pub spec fn label_at(process: Process, label_names: [Text], at: Int) -> Label {
  Label { factor: process.factors.get(at)?.name else "", name: label_names.get(at) else "" }
}

// A label that was never run gets a slot that no run has.
pub spec fn slot_in(order: Set<Label>, label: Label) -> Int {
  1 + (order.position(label) else order.size)
}

// These lemmas follow from the definitions above.

// The same definition, one event at a time.
pub proof fn by_last_event(process: Process, order: Set<Label>, events: [Event], sum: Sum) {
  spec earlier = events[..max(events.size - 1, 0)]

  claim events_determine_sum(process, order, events, sum) == match events.last() {
    none => sum.is_within(0)
    some(:reset(label)) =>
      sum.times(slot_in(order, label)) == 0 and events_determine_sum(process, order, earlier, sum)
    some(:run(run)) if run.measured is none => events_determine_sum(process, order, earlier, sum)
    some(:run(run)) => any mix: Mix {
      mix.first != 0
        and events_determine_sum(
          process,
          order,
          earlier,
          mixed(mix, sum, run_sum(process, order, run.labels)),
        )
    }
  }

  if events.last() is some(:run(run)) and run.measured is not none {
    measured = run_sum(process, order, run.labels)
    prove every mix: Mix {
      every mixes: Mixes {
        if mix.first != 0
            and cancels_out(process, order, earlier, mixed(mix, sum, measured), mixes.list) {
          events_determine_sum(process, order, events, sum)
        }
      }
    } by {
      prove ([mix] + mixes.list)[1..] == mixes.list
      shown_by(process, order, events, sum, Mixes { list: [mix] + mixes.list })
    }

    prove every mixes: Mixes {
      if cancels_out(process, order, events, sum, mixes.list) {
        mixes.list.first() is some(mix)
          and mix.first != 0
          and events_determine_sum(process, order, earlier, mixed(mix, sum, measured))
      }
    } by {
      shown_by(process, order, earlier, mixed(mixes.list[0], sum, measured), Mixes {
        list: mixes.list[1..],
      })
    }
  } else {
    if events.size == 0 and sum.is_within(0) {
      shown_by(process, order, events, sum, Mixes { list: [] })
    }
  }
}

proof fn shown_by(process: Process, order: Set<Label>, events: [Event], sum: Sum, mixes: Mixes) {
  require cancels_out(process, order, events, sum, mixes.list)

  claim events_determine_sum(process, order, events, sum)
}

// A run's sum doesn't count a label that the run doesn't have.
pub proof fn has_no_other_slot(
  process: Process,
  order: Set<Label>,
  label_names: [Text],
  label: Label,
) {
  require label_names.size == process.factors.size,
    not knowledge.is_among(process, label_names, label)
  require order.has(label)
    or every at in 0..label_names.size { order.has(label_at(process, label_names, at)) }

  claim run_sum(process, order, label_names).times(slot_in(order, label)) == 0
}
