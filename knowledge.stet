// What's known about the biases at one point in the history, and how each event changes that.

import ./blind_spots { BlindSpots }
import ./estimator { Estimate, Estimator }
import ./increments { Setting }
import ./process { Process }

// One value of a factor, such as the machine "M1".
pub data Label { factor: Text, name: Text }

// The labels are in the order of the process's factors.
pub data Run { name: Text, labels: List<Text>, setting: Setting, measured: F64? = none }

pub type Event = run(Run) | reset(Label)

const common_slot = 0

pub type Knowledge {
  // The slots of the labels follow the common one, in this order.
  pub readonly labels: Set<Label>,
  estimator: Estimator,
  blind_spots: BlindSpots,
}
  claim @estimator.means.size == 1 + @labels.size

pub fn Knowledge.new(process: Process) -> Knowledge {
  claim result.labels.is_empty()

  var estimator = Estimator(), blind_spots = BlindSpots()
  blind_spots.add(estimator.add(process.baseline_spread.powi(2)))
  Knowledge { labels: Set(), estimator, blind_spots }
}

pub fn Knowledge.after(take self, process: Process, event: Event) -> Knowledge {
  proved require @can_apply(process, event)

  claim every label: Label {
    result.labels.has(label) == ((old self).labels.has(label) or event.runs(process, label))
  }

  claim if event is :reset(label) { result.keeps_other_means(old self, label) }

  var knowledge = take self
  match event {
    :run(run) => knowledge.apply_run(process, run)
    :reset(label) => knowledge.apply_reset(process, label)
  }

  knowledge
}

pub fn Knowledge.common_bias(self) -> Estimate { @estimator.estimate_one(common_slot) }

pub fn Knowledge.bias(self, label: Label) -> Estimate? { @estimator.estimate_one(try @slot(label)) }

// Estimates the total bias of a run with these labels, if it were the next one.
pub fn Knowledge.next_bias(self, process: Process, labels: [Text]) -> Estimate {
  proved require labels.size == process.factors.size

  var slots: List<Int> = [common_slot], added_variance = 0.0
  for at, factor in process.factors {
    added_variance += factor.drift.powi(2)
    match @slot(Label { factor: factor.name, name: labels[at] }) {
      some(slot) => slots.push(slot)
      none => added_variance += factor.spread.powi(2)
    }
  }

  known = @estimator.estimate(slots)
  Estimate { ..known, variance: known.variance + added_variance }
}

// Whether the measured runs determine the total bias of a run with these labels.
pub fn Knowledge.determines(self, process: Process, labels: [Text]) -> Bool {
  proved require labels.size == process.factors.size

  claim if result {
    every at, factor in process.factors {
      @labels.has(Label { factor: factor.name, name: labels[at] })
    }
  }

  var slots: List<Int> = [common_slot]
  for at, factor in process.factors {
    slots.push(@slot(Label { factor: factor.name, name: labels[at] }) else return false)
  }

  @blind_spots.is_determined(slots)
}

// A run wears its machine whether or not it's ever measured.
fn Knowledge.apply_run(edit self, process: Process, run: Run) {
  proved require run.labels.size == process.factors.size

  claim every label: Label {
    @labels.has(label) == (old @labels.has(label) or is_among(process, run.labels, label))
  }

  var slots: List<Int> = [common_slot]
  for at, factor in process.factors {
    slot = @slot_or_add(Label { factor: factor.name, name: run.labels[at] }, factor.spread)
    @estimator.drift(slot, factor.drift.powi(2))
    slots.push(slot)
  }

  measured = run.measured else return
  error = measured - process.unbiased_result(F64(run.setting))
  @estimator.measure(slots, error, process.noise.powi(2))
  @blind_spots.measure(slots)
}

fn Knowledge.apply_reset(edit self, process: Process, label: Label) {
  proved require @can_apply(process, :reset(label))

  claim @keeps_other_means(old self, label)

  slot = @slot(label) else never
  factor = process.factor(label.factor) else never
  @estimator.restart(slot, factor.spread.powi(2))
  @blind_spots.restart(slot)
}

fn Knowledge.slot(self, label: Label) -> Int? { 1 + (try @labels.position(label)) }

fn Knowledge.slot_or_add(edit self, take label: Label, spread: F64) -> Int {
  if @slot(label) is some(slot) { return slot }
  @labels.add(label)
  slot = @estimator.add(spread.powi(2))
  @blind_spots.add(slot)
  slot
}

// These definitions are only for claims.

// Whether a label is one of a run's, whose names are in the order of the factors.
pub spec fn is_among(process: Process, names: [Text], label: Label) -> Bool {
  any at, factor in process.factors { factor.name == label.factor and names.get(at) == label.name }
}

pub spec fn Event.runs(self, process: Process, label: Label) -> Bool {
  self is :run(run) and is_among(process, run.labels, label)
}

pub spec fn was_run(process: Process, events: [Event], label: Label) -> Bool {
  any event in events { event.runs(process, label) }
}

pub spec fn Knowledge.can_apply(self, process: Process, event: Event) -> Bool {
  match event {
    :run(run) => run.labels.size == process.factors.size
    :reset(label) => @labels.has(label)
      and any factor in process.factors { factor.name == label.factor }
  }
}

// Whether this is true to the events.
pub spec fn Knowledge.fits(self, process: Process, events: [Event]) -> Bool {
  every label: Label { @labels.has(label) == was_run(process, events, label) }
}

pub spec fn Knowledge.keeps_other_means(self, before: Knowledge, label: Label) -> Bool {
  identical(@labels, before.labels) and every at, other in @labels.keys() {
    other == label or identical(@estimator.means.get(1 + at), before.estimator.means.get(1 + at))
  }
}
