// What's known about the biases at one point in the history, and how each event changes that.

import ./blind_spots { BlindSpots }
import ./estimator { Estimate, Estimator }
import ./increments { Setting }
import ./process { Process }

// One value of a factor, such as the machine "M1".
pub data Label { factor: Text, name: Text }

// The labels are in the order of the process's factors.
pub data Run { name: Text, labels: List<Text>, setting: Setting, measured: F64? = none }

pub type Event = run(Run) | reset(Label)

const common_slot = 0

pub type Knowledge {
  // The slots of the labels follow the common one, in this order.
  pub readonly labels: Set<Label>,
  estimator: Estimator,
  blind_spots: BlindSpots,
}

pub fn Knowledge.new(process: Process) -> Knowledge {
  var knowledge = Knowledge { labels: Set(), estimator: Estimator(), blind_spots: BlindSpots() }
  knowledge.add_bias(process.baseline_spread)
  knowledge
}

pub fn Knowledge.after(take self, process: Process, event: Event) -> Knowledge {
  claim if event is :reset(label) { result.keeps_other_means(old self, label) }

  var knowledge = take self
  match event {
    :run(run) => knowledge.apply_run(process, run)
    :reset(label) => knowledge.apply_reset(process, label)
  }

  knowledge
}

pub fn Knowledge.common_bias(self) -> Estimate { @estimator.estimate_one(common_slot) }

pub fn Knowledge.bias(self, label: Label) -> Estimate? { @estimator.estimate_one(try @slot(label)) }

// Estimates the total bias of a run with these labels, if it were the next one.
pub fn Knowledge.next_bias(self, process: Process, labels: [Text]) -> Estimate {
  var slots: List<Int> = [common_slot], added_variance = 0.0
  for at, factor in process.factors {
    added_variance += factor.drift.powi(2)
    match @slot(Label { factor: factor.name, name: labels[at] }) {
      some(slot) => slots.push(slot)
      none => added_variance += factor.spread.powi(2)
    }
  }

  known = @estimator.estimate(slots)
  Estimate { ..known, variance: known.variance + added_variance }
}

// Whether the measured runs determine the total bias of a run with these labels.
pub fn Knowledge.determines(self, process: Process, labels: [Text]) -> Bool {
  claim if result {
    every at, factor in process.factors {
      @labels.has(Label { factor: factor.name, name: labels[at] })
    }
  }

  var slots: List<Int> = [common_slot]
  for at, factor in process.factors {
    slots.push(@slot(Label { factor: factor.name, name: labels[at] }) else return false)
  }

  @blind_spots.is_determined(slots)
}

// A run wears its machine whether or not it's ever measured.
fn Knowledge.apply_run(edit self, process: Process, run: Run) {
  var slots: List<Int> = [common_slot]
  for at, factor in process.factors {
    slot = @slot_or_add(Label { factor: factor.name, name: run.labels[at] }, factor.spread)
    @estimator.drift(slot, factor.drift.powi(2))
    slots.push(slot)
  }

  measured = run.measured else return
  error = measured - process.unbiased_result(F64(run.setting))
  @estimator.measure(slots, error, process.noise.powi(2))
  @blind_spots.measure(slots)
}

fn Knowledge.apply_reset(edit self, process: Process, label: Label) {
  claim @keeps_other_means(old self, label)

  slot = @slot(label) else panic("only a label that has been run is reset")
  factor = process.factor(label.factor) else panic("a label that has been run has a factor")
  @estimator.restart(slot, factor.spread.powi(2))
  @blind_spots.restart(slot)
}

fn Knowledge.slot(self, label: Label) -> Int? { 1 + (try @labels.position(label)) }

fn Knowledge.slot_or_add(edit self, take label: Label, spread: F64) -> Int {
  if @slot(label) is some(slot) { return slot }
  @labels.add(label)
  @add_bias(spread)
  @labels.size
}

fn Knowledge.add_bias(edit self, spread: F64) { @blind_spots.add(@estimator.add(spread.powi(2))) }

pub spec fn Knowledge.keeps_other_means(self, before: Knowledge, label: Label) -> Bool {
  identical(@labels, before.labels) and every at, other in @labels.keys() {
    other == label or identical(@estimator.means.get(1 + at), before.estimator.means.get(1 + at))
  }
}
