// The linear algebra behind laws/pilots.stet.

part of proved

spec fn slot_shift(order: Set<Label>, position: Int, shift: Shift, slot: Int) -> Int {
  if slot == 0 {
    shift.common
  } else if 1 <= slot <= order.size {
    shift.at(position, order.keys()[slot - 1])
  } else {
    0
  }
}

proof fn value_of_run(
  process: Process,
  order: Set<Label>,
  label_names: [Text],
  position: Int,
  shift: Shift,
) {
  require every at in 0..process.factors.size { order.has(label_at(process, label_names, at)) }

  claim run_sum(process, order, label_names).value(slot => slot_shift(order, position, shift, slot))
    == total_shift(process, label_names, position, shift)

  slots = run_slots(process, order, label_names)
  sums.value_of_slots(slots, slot => slot_shift(order, position, shift, slot))
  prove every at in 0..process.factors.size {
    slot_shift(order, position, shift, slots[1 + at])
      == shift.at(position, label_at(process, label_names, at))
  }
}

// A hidden shift changes no sum that the first few events determine.
proof fn hidden_sums(
  process: Process,
  order: Set<Label>,
  events: [Event],
  count: Int,
  sum: Sum,
  shift: Shift,
) {
  require 0 <= count <= events.size, is_hidden(process, events, shift)
  require every event in events {
    if event is :run(run) {
      every at in 0..process.factors.size { order.has(label_at(process, run.labels, at)) }
    }
  }

  require events_determine_sum(process, order, events[..count], sum)
  decreases count

  claim sum.value(slot => slot_shift(order, count, shift, slot)) == 0

  by_last_event(process, order, events[..count], sum)
  if count == 0 {
    sums.value_of_nothing(sum, slot => slot_shift(order, count, shift, slot), 1 + order.size)
    return
  }

  last = count - 1
  match events[last] {
    :reset(label) => {
      hidden_sums(process, order, events, last, sum, shift)
      reset = slot_in(order, label)
      jump = slot_shift(order, count, shift, reset) - slot_shift(order, last, shift, reset)
      sums.value_is_linear(
        sum,
        slot => slot_shift(order, count, shift, slot),
        1,
        slot => slot_shift(order, last, shift, slot),
        jump,
        slot => if slot == reset { 1 } else { 0 },
      )
    }
    :run(run) => {
      sums.value_is_linear(
        sum,
        slot => slot_shift(order, count, shift, slot),
        1,
        slot => slot_shift(order, last, shift, slot),
        0,
        slot => 0,
      )
      if run.measured is none {
        hidden_sums(process, order, events, last, sum, shift)
      } else {
        measured = run_sum(process, order, run.labels)
        value_of_run(process, order, run.labels, last, shift)
        prove every mix: Mix {
          if mix.first != 0
              and events_determine_sum(process, order, events[..last], mixed(mix, sum, measured)) {
            sum.value(slot => slot_shift(order, last, shift, slot)) == 0
          }
        } by {
          hidden_sums(process, order, events, last, mixed(mix, sum, measured), shift)
          sums.value_of_mix(mix, sum, measured, slot => slot_shift(order, last, shift, slot))
        }
      }
    }
  }
}

// A shift of just one label, from some position on.
spec fn only(label: Label, since: Int) -> Shift {
  Shift { common: 0, jumps: [Jump { label, since, amount: 1 }] }
}

proof fn shift_of_one_label(
  process: Process,
  label_names: [Text],
  position: Int,
  label: Label,
  since: Int,
) {
  require label_names.size == process.factors.size

  claim (total_shift(process, label_names, position, only(label, since)) != 0)
    == (position >= since and is_among(process, label_names, label))
}

// Any sum that's the same as a measured run's stays determined, while none of its slots is reset.
proof fn stays_determined(
  process: Process,
  order: Set<Label>,
  events: [Event],
  position: Int,
  measured: Sum,
  sum: Sum,
) {
  require 0 <= position < events.size
  require events[position] is :run(run)
    and run.measured is not none
    and identical(measured, run_sum(process, order, run.labels))
  require every slot: Int { sum.times(slot) == measured.times(slot) }
  require every at in position..events.size {
    if events[at] is :reset(label) { measured.times(slot_in(order, label)) == 0 }
  }

  decreases events.size

  claim events_determine_sum(process, order, events, sum)

  by_last_event(process, order, events, sum)
  earlier = events[..events.size - 1]
  if position == earlier.size {
    difference = Mix { first: 1, second: -1 }
    sums.times_of_mix(difference, sum, measured)
    nothing_is_determined(process, order, earlier, mixed(difference, sum, measured))
  } else {
    stays_determined(process, order, earlier, position, measured, sum)
    if events.last() is some(:run(run)) {
      unmixed = Mix { first: 1, second: 0 }
      other = run_sum(process, order, run.labels)
      stays_determined(process, order, earlier, position, measured, mixed(unmixed, sum, other))
    }
  }
}

proof fn nothing_is_determined(process: Process, order: Set<Label>, events: [Event], sum: Sum) {
  require sum.is_within(0)
  decreases events.size

  claim events_determine_sum(process, order, events, sum)

  by_last_event(process, order, events, sum)
  if events.size > 0 {
    nothing_is_determined(process, order, events[..events.size - 1], sum)
  }

  if events.last() is some(:run(run)) {
    unmixed = Mix { first: 1, second: 0 }
    other = run_sum(process, order, run.labels)
    nothing_is_determined(process, order, events[..events.size - 1], mixed(unmixed, sum, other))
  }
}
