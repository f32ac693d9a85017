// What the rule for pilots means for a shop. These laws aren't worded like that rule, so that they
// don't share its mistakes.

part of proved

// A way in which the true biases might differ from what anyone thinks. The amounts can be in as
// small a unit as you like.
pub spec data Shift { common: Int, jumps: [Jump] }

// A label's bias differs by an amount, from some position among the events on.
pub spec data Jump { label: Label, since: Int, amount: Int }

pub spec fn Shift.at(self, position: Int, label: Label) -> Int {
  @jumps.sum(jump => if jump.label == label and jump.since <= position { jump.amount } else { 0 })
}

// If no measured run would show a shift, then it wouldn't spoil a run that gets no pilot either.
pub proof fn no_hidden_bias_skips_a_pilot(
  controller: Controller,
  label_names: [Text],
  target: F64,
  shift: Shift,
) {
  require is_hidden(controller.process(), controller.counted_events(), shift)

  claim if controller.recommend(label_names, target) returns advice
      and advice is not :needs_pilot(_) {
    total_shift(controller.process(), label_names, controller.counted_events().size, shift) == 0
  }

  process = controller.process()
  events = controller.counted_events()
  order = controller.labels()
  if events_determine(process, order, events, label_names)
      and every at in 0..process.factors.size { order.has(label_at(process, label_names, at)) } {
    hidden_sums(process, order, events, events.size, run_sum(process, order, label_names), shift)
    value_of_run(process, order, label_names, events.size, shift)
  }
}

// A label's bias only jumps when it's reset, and no measured run's result would change.
pub spec fn is_hidden(process: Process, events: [Event], shift: Shift) -> Bool {
  every at, event in events {
    (every label: Label {
      event == :reset(label) or shift.at(at + 1, label) == shift.at(at, label)
    })
      and if event is :run(run) and run.measured is not none {
        total_shift(process, run.labels, at, shift) == 0
      }
  }
}

// How much a shift would change the result of a run at some position.
pub spec fn total_shift(process: Process, label_names: [Text], position: Int, shift: Shift) -> Int {
  shift.common + range_list(0, process.factors.size)
    .sum(at => shift.at(position, label_at(process, label_names, at)))
}

// A label needs a pilot until a run that has it is measured, and again after each reset.
pub proof fn an_unmeasured_label_needs_a_pilot(
  controller: Controller,
  label_names: [Text],
  target: F64,
  label: Label,
  since: Size,
) {
  require is_among(controller.process(), label_names, label)
  require since == 0 or controller.counted_events().get(since - 1) == :reset(label)
  require every at in since..controller.counted_events().size {
    not (controller.counted_events()[at] is :run(run)
      and run.measured is not none
      and is_among(controller.process(), run.labels, label))
  }

  claim if controller.recommend(label_names, target) returns advice { advice is :needs_pilot(_) }

  process = controller.process()
  events = controller.counted_events()

  // Shifting just this label would be hidden, and would change this combination.
  if label_names.size == process.factors.size {
    shift_of_one_label(process, label_names, events.size, label, since)
  }

  no_hidden_bias_skips_a_pilot(controller, label_names, target, only(label, since))
}

// A combination that has been measured needs no pilot, until one of its own labels is reset.
pub proof fn a_measured_combination_needs_no_pilot(
  controller: Controller,
  label_names: [Text],
  target: F64,
  position: Size,
) {
  require controller.counted_events().get(position) is some(:run(run))
    and run.labels == label_names
    and run.measured is not none
  require every at in position..controller.counted_events().size {
    not (controller.counted_events()[at] is :reset(label)
      and is_among(controller.process(), label_names, label))
  }

  claim if controller.recommend(label_names, target) returns advice {
    advice is not :needs_pilot(_)
  }

  process = controller.process()
  events = controller.counted_events()
  order = controller.labels()

  prove every at in position..events.size {
    if events[at] is :reset(label) {
      run_sum(process, order, label_names).times(slot_in(order, label)) == 0
    }
  }

  stays_determined(
    process,
    order,
    events,
    position,
    run_sum(process, order, label_names),
    run_sum(process, order, label_names),
  )
}
