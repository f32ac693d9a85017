// What's known about the biases at one point in the history, and how each event changes that.

part proofs/knowledge

import json { Json }
import ./blind_spots { BlindSpots }
import ./estimator { Estimate, Estimator }
import ./increments { Setting }
import ./precise { Precise }
import ./process { Process }
import ./specs/inference { events_determine_sum, label_at, run_slots, run_sum, slot_in }
import ./specs/sums { Mix, Sum, mixed, sum_of }

// One value of a factor, such as the machine "M1".
pub data Label { factor: Text, name: Text }

// The labels are given by their names, in the order of the process's factors.
pub data Run {
  name: Text,
  labels: List<Text>,
  setting: Setting,
  measured: F64? = none,
  // Whether the user has said that the result counts, however surprising it is.
  is_confirmed: Bool = false,
}

// Few runs are confirmed, so the others don't take up room in a file to say that they aren't.
pub Run is Json { omits_defaults = true }

pub type Event = run(Run) | reset(Label)

// A run's label for one factor. The loops below use this, since a list would copy every name.
inline fn label_of(process: Process, label_names: [Text], at: Int) -> Label {
  proved require 0 <= at < label_names.size and label_names.size == process.factors.size

  Label { factor: process.factors[at].name, name: label_names[at] }
}

// A run's labels, in the order of the factors.
pub fn labels_of(process: Process, label_names: [Text]) -> List<Label> {
  proved require label_names.size == process.factors.size

  claim every label: Label { result.has(label) == is_among(process, label_names, label) }
  claim result.size == label_names.size
    and every at, label in result { label == label_at(process, label_names, at) }

  List.filled_by(label_names.size, at => label_of(process, label_names, at))
}

const common_slot = 0

pub type Knowledge {
  // The slots of the labels follow the common one, in this order.
  pub readonly labels: Frozen<Set<Label>>,
  estimator: Estimator,
  blind_spots: Frozen<BlindSpots>,
}
  claim @estimator.means.size == 1 + @labels.size

pub fn Knowledge.new(process: Process) -> Knowledge {
  claim result.fits(process, [])

  var estimator = Estimator(), blind_spots = BlindSpots()
  blind_spots.add(estimator.add(process.baseline_spread.powi(2)))
  Knowledge { labels: Frozen.of(Set()), estimator, blind_spots: Frozen.of(blind_spots) }
}

pub fn Knowledge.after(take self, process: Process, event: Event) -> Knowledge {
  proved require @can_apply(process, event)

  claim result.comes_from(old self, process, event)
  claim if event is :reset(label) { result.keeps_other_means(old self, label) }

  var knowledge = take self
  match event {
    :run(run) => knowledge.apply_run(process, run)
    :reset(label) => knowledge.apply_reset(process, label)
  }

  knowledge
}

pub fn Knowledge.common_bias(self) -> Estimate { @estimator.estimate_one(common_slot) }

pub fn Knowledge.bias(self, label: Label) -> Estimate? { @estimator.estimate_one(try @slot(label)) }

// Estimates the total bias of a run with these labels, if it were the next one.
pub fn Knowledge.next_bias(self, process: Process, label_names: [Text]) -> Estimate {
  proved require label_names.size == process.factors.size

  claim identical(result.mean, @next_mean(process, label_names))

  var slots: List<Int> = [common_slot], added_variance = 0.0
  for at, factor in process.factors {
    invariant slots == known_slots(process, @labels, label_names, at)

    added_variance += factor.drift.powi(2)
    match @slot(label_of(process, label_names, at)) {
      some(slot) => slots.push(slot)
      none => added_variance += factor.spread.powi(2)
    }
  }

  known = @estimator.estimate(slots)
  Estimate { ..known, variance: known.variance + added_variance }
}

// The pilot test. A run needs one unless the measured runs determine the total bias of its labels.
pub fn Knowledge.needs_pilot(self, process: Process, label_names: [Text]) -> Bool {
  proved require label_names.size == process.factors.size

  claim result == not @knows(run_sum(process, @labels, label_names))
  claim if not result {
    every at, factor in process.factors {
      @labels.has(Label { factor: factor.name, name: label_names[at] })
    }
  }

  proof sums.times_of_slots(run_slots(process, @labels, label_names))
  var slots: List<Int> = [common_slot]
  for at in 0..label_names.size {
    invariant slots == run_slots(process, @labels, label_names)[..1 + at]

    slots.push(@slot(label_of(process, label_names, at)) else return true)
  }

  not @blind_spots.spare_sum_of(slots)
}

// A run wears its machine whether or not it's ever measured.
fn Knowledge.apply_run(edit self, process: Process, run: Run) {
  proved require run.labels.size == process.factors.size

  claim @comes_from(old self, process, :run(run))

  slots = @use_labels(process, run.labels)
  measured = run.measured else return
  error = Precise(measured).minus(Precise(process.unbiased_result(F64(run.setting))))
  @measure(slots, error, process.noise.powi(2))
}

// Adds the labels that are new, lets each drift, and returns the slots of the run's biases.
fn Knowledge.use_labels(edit self, process: Process, label_names: [Text]) -> List<Int> {
  proved require label_names.size == process.factors.size

  claim result == run_slots(process, @labels, label_names)
    and every slot in result { @estimator.has(slot) }
  claim extends(@labels, old @labels)
  claim every label: Label {
    @labels.has(label) == (old @labels.has(label) or is_among(process, label_names, label))
  }

  claim every sum: Sum { @knows(sum) == (old self).knows(sum) }

  var slots: List<Int> = [common_slot]
  for at, factor in process.factors {
    invariant slots.size == 1 + at
      and slots[0] == 0
      and every slot in slots { @estimator.has(slot) }

    // Adding a label never moves the slots of the earlier ones.
    invariant every i in 0..at {
      @labels.has(label_at(process, label_names, i))
        and slots[1 + i] == slot_in(@labels, label_at(process, label_names, i))
    }

    slot = @slot_or_add(label_of(process, label_names, at), factor.spread)
    @estimator.drift(slot, factor.drift.powi(2))
    slots.push(slot)
  }

  slots
}

fn Knowledge.measure(edit self, slots: [Int], error: Precise, noise_variance: F64) {
  proved require every slot in slots { @estimator.has(slot) }

  claim identical(@labels, old @labels)
  claim every sum: Sum { @knows(sum) == (old self).knows_given(sum_of(slots), sum) }

  @estimator.measure(slots, error, noise_variance)
  @blind_spots.edit_value(spots => spots.measure(slots))
  prove every sum: Sum { @knows(sum) == (old self).knows_given(sum_of(slots), sum) } by {
    known_given(old self, sum_of(slots), sum)
  }
}

fn Knowledge.apply_reset(edit self, process: Process, label: Label) {
  proved require @can_apply(process, :reset(label))

  claim @comes_from(old self, process, :reset(label))
  claim @keeps_other_means(old self, label)

  slot = @slot(label) else never
  factor = process.factor(label.factor) else never
  @estimator.restart(slot, factor.spread.powi(2))
  @blind_spots.edit_value(spots => spots.restart(slot))
}

fn Knowledge.slot(self, label: Label) -> Int? { 1 + (try @labels.position(label)) }

fn Knowledge.slot_or_add(edit self, take label: Label, spread: F64) -> Int {
  claim @labels.has(old label)
    and result == slot_in(@labels, old label)
    and extends(@labels, old @labels)
  claim every other: Label {
    if @labels.has(other) { other == old label or old @labels.has(other) }
  }

  claim every sum: Sum { @knows(sum) == (old self).knows(sum) }

  if @slot(label) is some(slot) { return slot }
  _ = @labels.edit_value(labels => labels.add(label))
  slot = @estimator.add(spread.powi(2))
  @blind_spots.edit_value(spots => spots.add(slot))
  slot
}

// These definitions are only for claims.

// Whether a label is one of a run's, whose names are in the order of the factors.
pub spec fn is_among(process: Process, label_names: [Text], label: Label) -> Bool {
  any at, factor in process.factors {
    factor.name == label.factor and label_names.get(at) == label.name
  }
}

pub spec fn Event.runs(self, process: Process, label: Label) -> Bool {
  self is :run(run) and is_among(process, run.labels, label)
}

pub spec fn was_run(process: Process, events: [Event], label: Label) -> Bool {
  any event in events { event.runs(process, label) }
}

pub spec fn Knowledge.can_apply(self, process: Process, event: Event) -> Bool {
  match event {
    :run(run) => run.labels.size == process.factors.size
    :reset(label) => @labels.has(label)
      and any factor in process.factors { factor.name == label.factor }
  }
}

// Whether a sum counts only biases that have slots, and no blind spot changes it.
pub spec fn Knowledge.knows(self, sum: Sum) -> Bool {
  sum.is_within(1 + @labels.size) and @blind_spots.spare(sum)
}

spec fn Knowledge.knows_given(self, measured: Sum, sum: Sum) -> Bool {
  any mix: Mix { mix.first != 0 and @knows(mixed(mix, sum, measured)) }
}

// Whether each of the earlier labels is still in its slot.
spec fn extends(labels: Set<Label>, earlier: Set<Label>) -> Bool {
  every label: Label {
    if earlier.has(label) {
      labels.has(label) and slot_in(labels, label) == slot_in(earlier, label)
    }
  }
}

// What one event does to the labels, and to the sums that are known.
pub spec fn Knowledge.comes_from(self, before: Knowledge, process: Process, event: Event) -> Bool {
  extends(@labels, before.labels)
    and (every label: Label {
      @labels.has(label) == (before.labels.has(label) or event.runs(process, label))
    })
    and every sum: Sum {
      @knows(sum) == match event {
        :reset(label) => sum.times(slot_in(@labels, label)) == 0 and before.knows(sum)
        :run(run) => if run.measured is none {
          before.knows(sum)
        } else {
          before.knows_given(run_sum(process, @labels, run.labels), sum)
        }
      }
    }
}

// This has just the labels that were run, and knows just the sums that the events determine.
pub spec fn Knowledge.fits(self, process: Process, events: [Event]) -> Bool {
  (every label: Label { @labels.has(label) == was_run(process, events, label) })
    and every order: Set<Label> {
      if extends(order, @labels) {
        every sum: Sum {
          @knows(sum) == events_determine_sum(process, order, events, sum)
        }
      }
    }
}

pub spec fn Knowledge.keeps_other_means(self, before: Knowledge, label: Label) -> Bool {
  identical(@labels, before.labels) and every slot: Int {
    slot == slot_in(@labels, label)
      or identical(@estimator.means.get(slot), before.estimator.means.get(slot))
  }
}

// The bias that's expected of a run with these labels.
pub spec fn Knowledge.next_mean(self, process: Process, label_names: [Text]) -> F64 {
  @estimator.mean_of(known_slots(process, @labels, label_names, process.factors.size)).rounded
}

// The common slot, and those of a run's first few labels, apart from any that are new.
spec fn known_slots(
  process: Process,
  labels: Set<Label>,
  label_names: [Text],
  count: Int,
) -> [Int] {
  claim every slot in result { 0 <= slot <= labels.size }

  if count <= 0 { return [common_slot] }
  label = label_at(process, label_names, count - 1)
  earlier = known_slots(process, labels, label_names, count - 1)
  if labels.has(label) { earlier + [slot_in(labels, label)] } else { earlier }
}
