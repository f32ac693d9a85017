// Run to run control. It corrects the setting for each new job by separating the biases of its
// machine, its material and its other factors, even for combinations that were never run before.

pub module

must only panic explicitly

part recording, saving, specs/offsets, proofs/offsets

import json { Json }
import ./estimator { Estimate }
import ./history { History, Outcome }
import ./increments { in_units }
import ./knowledge { is_among, labels_of, was_run }
import ./process { is_usable }
import ./specs/inference { events_determine }
import ./verdicts { suits }

pub type Process = process.Process
pub type Factor = process.Factor
pub type Increments = increments.Increments
pub type Setting = increments.Setting
pub type Event = knowledge.Event
pub type Run = knowledge.Run
pub type Label = knowledge.Label
pub type Verdict = verdicts.Verdict
pub type Comparison = verdicts.Comparison

// Why a call was refused. A refused call changes nothing.
pub type Problem =
  | invalid_process(Text)
  | wrong_label_count(expected: Int, given: Int)
  | unusable_number(F64)
  | invalid_limit(F64)
  | duplicate_run(Text)
  | unknown_run(Text)
  | already_reported(Text)
  | no_result(Text)
  | unknown_label(Label)
  | unreadable(Text)

Problem is Shown {
  fn text(self) -> Text {
    match self {
      :invalid_process(flaw) => flaw
      :wrong_label_count(expected, given) =>
        "expected {expected} labels, one per factor, not {given}"
      :unusable_number(number) => "{number} isn't a number from -1e30 to 1e30"
      :invalid_limit(limit) => "a limit must be from 1 to 1e30, not {limit}"
      :duplicate_run(name) => "there's already a run named {name}"
      :unknown_run(name) => "there's no run named {name}"
      :already_reported(name) => "run {name} already has a different result"
      :no_result(name) => "run {name} has no result to confirm"
      :unknown_label(label) => "no run has had {label.name} as its {label.factor}"
      :unreadable(reason) => "this isn't a saved controller: {reason}"
    }
  }
}

// One line of a sheet of results: a run's name, and what was measured.
pub data Entry { name: Text, measured: F64 }

// Why a sheet was refused: the place of its first bad entry, counting from 1, and the problem.
pub data RefusedEntry { place: Int, problem: Problem }

RefusedEntry is Shown {
  fn text(self) -> Text { "entry {@place} of the sheet: {@problem}" }
}

// The uncertainties are standard deviations.
pub data Recommendation {
  // The permitted setting that's nearest to the ideal one.
  setting: Setting,
  // The setting that would be expected to hit the target, if any were permitted.
  ideal_setting: F64,
  setting_uncertainty: F64,
  // What the run is expected to give at the permitted setting.
  expected_result: F64,
  // This includes the noise of a single run.
  result_uncertainty: F64,
}

pub type Advice =
  // The results that count determine this combination.
  | ready(Recommendation)
  // They don't, so this is only the best guess to try in a pilot run.
  | needs_pilot(Recommendation)
  // They do, but these of its labels may have shifted. They're in the order of the factors.
  | in_doubt(Recommendation, List<Label>)
  // They do, and no label is in doubt, but the ideal setting is more than half a step outside the
  // permitted ones.
  | out_of_range(Recommendation)

// Returns the recommendation, whether or not it's fit for production.
pub fn Advice.best_guess(self) -> Recommendation {
  match self {
    :ready(guess) | :needs_pilot(guess) | :in_doubt(guess, _) | :out_of_range(guess) => guess
  }
}

// A share of the error, in the result's units, and its standard deviation.
pub data Bias { estimate: F64, uncertainty: F64 }

// Controls one setting of one process. The positions say where each run is among the events.
pub type Controller { history: History, positions: Map<Text, Size> }
  claim @history.process.is_sound() and is_usable_limit(@history.limit)
  claim every event in @history.events { has_usable_result(event) }
  claim every name, position in @positions {
    position < @history.events.size and @history.events[position] is :run(run) and run.name == name
  }
  claim every position, event in @history.events {
    if event is :run(run) { @positions.get(run.name) == position }
  }

pub fn Controller.new(take description: Process) -> Controller fails Problem {
  claim succeeds == (old description).is_sound()
  claim if succeeds {
    identical(result.process(), old description)
      and result.events().is_empty()
      and result.limit() is none
  }

  if description.flaw() is some(flaw) { fail :invalid_process(flaw) }
  Controller { history: History(description), positions: Map() }
}

pub fn Controller.process(self) -> read Process { @history.process }

// Every run and reset so far, in run order.
pub fn Controller.events(self) -> [Event] { @history.events }

pub fn Controller.run(self, name: Str) -> read Run? {
  claim match result {
    some(found) => found.name == name
      and any event in @events() { event is :run(run) and identical(run, found) }
    none => every event in @events() { not (event is :run(run) and run.name == name) }
  }

  :run(run) = @history.events[try @positions.get(name)] else never
  run
}

// What became of a run's result, and how surprising it was, or none if there's no such run.
pub fn Controller.verdict(self, name: Str) -> Verdict? {
  claim if @run(name) is some(run) { suits(result, :run(run), @limit()) } else { result is none }

  // It's judged in its run's place, by the events up to there.
  claim if @positions.get(name) is some(at) {
    identical(result, history.last_verdict(@process(), @limit(), @events()[..at + 1]))
  }

  @history.verdicts[try @positions.get(name)]
}

// The names of the runs whose results are held, in run order.
pub fn Controller.held_runs(self) -> List<Text> {
  claim every name: Text { result.has(name) == (@verdict(name) is some(:held(_))) }

  var names = List<Text>()
  for at, event in @history.events {
    invariant every name: Text {
      names.has(name)
        == (@positions.get(name) is some(position)
          and position < at
          and @history.verdicts[position] is some(:held(_)))
    }

    if event is :run(run) and @history.verdicts[at] is some(:held(_)) { names.push(run.name) }
  }

  names
}

pub fn Controller.limit(self) -> F64? { @history.limit }

// Holds each result whose surprise, either way, is more than the limit. With none, every result
// counts. The whole history is judged again, as if the limit had always been there.
pub fn Controller.set_limit(edit self, limit: F64?) fails Problem {
  claim succeeds == is_usable_limit(limit)
  claim if succeeds { identical(@limit(), limit) } else { identical(self, old self) }
  claim identical(@process(), (old self).process()) and identical(@events(), (old self).events())

  if limit is some(most) and not (1.0 <= most <= 1e30) { fail :invalid_limit(most) }
  if limit != @limit() { @history.set_limit(limit) }
}

// Recommends a setting for the next run. There's one label for each factor, in the same order.
pub fn Controller.recommend(self, labels: [Text], target: F64) -> Advice fails Problem {
  claim fails == (labels.size != @process().factors.size or not is_usable(target))

  // The setting is the nearest permitted one, and the lower of two that tie.
  claim if succeeds {
    guess = result.best_guess()
    @process().increments.is_nearest(guess.setting, in_units(guess.ideal_setting))
  }

  // A setting is only ready if it's within half a step of the ideal one.
  claim if succeeds and result is :ready(next) {
    @process().increments.is_within_half_a_step(next.setting, in_units(next.ideal_setting))
  }

  // A target is only out of range if no permitted setting is that near.
  claim if succeeds and result is :out_of_range(next) {
    every setting: Setting {
      not (@process().increments.permits(setting)
        and @process().increments.is_within_half_a_step(setting, in_units(next.ideal_setting)))
    }
  }

  // The advice allows for the bias that's expected of this combination.
  claim if succeeds {
    mean = @history.knowledge.next_mean(@process(), labels)
    guess = result.best_guess()
    identical(guess.ideal_setting, (target - @process().baseline - mean) / @process().gain)
      and identical(guess.expected_result, @process().unbiased_result(F64(guess.setting)) + mean)
  }

  // A pilot is asked for exactly when the results that count don't determine the combination.
  claim if succeeds {
    (result is :needs_pilot(_))
      == not events_determine(@process(), @labels(), @counted_events(), labels)
  }

  // Otherwise, the advice is in doubt exactly when one of its labels is, and names just those.
  claim if succeeds and result is not :needs_pilot(_) {
    doubted = @in_doubt_among(labels_of(@process(), labels))
    if result is :in_doubt(_, named) {
      named == doubted and named.size > 0
    } else {
      doubted.size == 0
    }
  }

  // A label that has never been run is never sent straight to production.
  claim if succeeds and result is not :needs_pilot(_) {
    every at, factor in @process().factors {
      @labels().has(Label { factor: factor.name, name: labels[at] })
    }
  }

  @check_labels(labels)
  if not is_usable(target) { fail :unusable_number(target) }

  description = @process()
  bias = @history.knowledge.next_bias(description, labels)
  ideal_setting = (target - description.baseline - bias.mean) / description.gain
  if ideal_setting.is_nan() { panic("the limits on a process keep its estimates finite") }
  setting = description.increments.round(ideal_setting)
  predicted = description.predict(setting, bias)
  recommendation = Recommendation {
    setting,
    ideal_setting,
    setting_uncertainty: bias.uncertainty() / description.gain.abs(),
    expected_result: predicted.mean,
    result_uncertainty: predicted.uncertainty(),
  }

  doubted = @history.doubted(labels_of(description, labels))
  if @history.knowledge.needs_pilot(description, labels) {
    :needs_pilot(recommendation)
  } else if not doubted.is_empty() {
    :in_doubt(recommendation, doubted)
  } else if description.increments.can_reach(ideal_setting) {
    :ready(recommendation)
  } else {
    :out_of_range(recommendation)
  }
}

// Records the next run, under a name that no other run has. Give the setting that was really used,
// which needn't be the recommended one, or even a permitted one.
pub fn Controller.start_run(edit self, name: Str, labels: [Text], setting: Setting) fails Problem {
  claim fails == (labels.size != @process().factors.size or (old self).run(name) is not none)
  claim if fails { identical(self, old self) }
  claim if succeeds { @has_added(old self, :run(Run { name, labels, setting })) }

  @add_run(Run { name, labels, setting })
}

// Reports a run's result, at any time after the run was started. It's judged at once, in the run's
// own place in the order, and counts unless it's held. Reporting the same result again does
// nothing.
pub fn Controller.report(edit self, name: Str, measured: F64) fails Problem {
  claim succeeds
    == (is_usable(measured)
      and (old self).run(name) is some(run)
      and (run.measured is none or run.measured == measured))
  claim if succeeds and (old self).run(name)?.measured is none {
    @has_set_result(old self, name, measured, is_confirmed: false)
  } else {
    identical(self, old self)
  }

  var outcomes = Map<Size, Outcome>()
  @collect_result(edit outcomes, name, measured)
  @history.set_outcomes(outcomes)
}

// Reports each entry, from first to last, as `report` would, but judges the history again only
// once. If an entry is refused, none is reported.
pub fn Controller.report_sheet(edit self, sheet: [Entry]) fails RefusedEntry {
  claim succeeds == (old self).accepts(sheet, sheet.size)
  claim if fails refusal { (old self).is_first_refusal(sheet, refusal) }
  claim if succeeds {
    @has_reported(old self, sheet, sheet.size)
  } else {
    identical(self, old self)
  }

  // A result that's on record is never replaced, and no confirmation is dropped.
  claim every name: Text {
    if (old self).run(name) is some(run) and (run.measured is not none or run.is_confirmed) {
      @run(name) is some(kept) and identical(kept, run)
    }
  }

  @history.set_outcomes(@collect_sheet(sheet))
}

// Makes a run's result count, however surprising it is or later becomes.
pub fn Controller.confirm(edit self, name: Str) fails Problem {
  claim fails == ((old self).run(name)?.measured is none)
  claim if succeeds and (old self).run(name) is some(run) and not run.is_confirmed {
    @has_set_result(old self, name, run.measured, is_confirmed: true)
  } else {
    identical(self, old self)
  }

  run = @run(name) else fail :unknown_run(name)
  measured = run.measured else fail :no_result(name)
  if not run.is_confirmed { @set_outcome(name, Outcome { measured, is_confirmed: true }) }
}

// Takes back a run's result, as if it had never been reported or confirmed. Another can then be
// reported.
pub fn Controller.withdraw(edit self, name: Str) fails Problem {
  claim fails == ((old self).run(name) is none)
  claim if (old self).run(name)?.measured is not none {
    @has_set_result(old self, name, none, is_confirmed: false)
  } else {
    identical(self, old self)
  }

  run = @run(name) else fail :unknown_run(name)
  if run.measured is not none { @set_outcome(name, Outcome { measured: none }) }
}

// Says that a label's bias has changed by an unknown amount, as a machine's does in maintenance.
// Runs that were already started count as before the reset, whenever their results come in.
pub fn Controller.reset(edit self, label: Label) fails Problem {
  claim fails == not (old self).labels().has(label)
  claim if succeeds { @has_added(old self, :reset(label)) } else { identical(self, old self) }

  // No other label's estimate is disturbed.
  claim every other: Label {
    if other != label and (old self).bias(other) returns before and @bias(other) returns after {
      identical(after?.estimate, before?.estimate)
    }
  }

  // Nor is the common bias's.
  claim identical(@common_bias().estimate, (old self).common_bias().estimate)

  // Nor is any run's verdict.
  claim every name: Text { identical(@verdict(name), (old self).verdict(name)) }

  // Nor is the advice for a combination without this label, apart from its uncertainties.
  claim every label_names: List<Text> {
    every target: F64 {
      if not is_among(@process(), label_names, label)
          and (old self).recommend(label_names, target) returns before
          and @recommend(label_names, target) returns after {
        before.is_same_but_for_uncertainty(after)
      }
    }
  }

  // Every combination that has it needs a pilot.
  claim every label_names: List<Text> {
    every target: F64 {
      if succeeds
          and is_among(@process(), label_names, label)
          and @recommend(label_names, target) returns advice {
        advice is :needs_pilot(_)
      }
    }
  }

  // If a misspelled name were accepted, the real machine would keep its old bias unnoticed.
  if not @labels().has(label) { fail :unknown_label(label) }
  @history.add(:reset(label))
  proof effects_of_reset(old self, self, label)
}

// Every label that a run has had, in the order that they first appeared.
pub fn Controller.labels(self) -> read Set<Label> {
  claim every label: Label { result.has(label) == was_run(@process(), @events(), label) }

  @history.knowledge.labels
}

// The labels whose last three results since their last reset are all held, in the same order.
// Pilots that count are passed over.
pub fn Controller.labels_in_doubt(self) -> List<Label> {
  claim result == @in_doubt_among(@labels().keys())
  claim every label: Label {
    result.has(label) == history.is_in_doubt(@process(), @limit(), @events(), label)
  }

  @history.doubted(@labels().keys())
}

// The part of the error that's attributed to a label, or none if no run has had it.
pub fn Controller.bias(self, label: Label) -> Bias? {
  claim (result is not none) == @labels().has(label)

  @history.knowledge.bias(label).map(as_bias)
}

// The part of the error that all runs share.
pub fn Controller.common_bias(self) -> Bias { as_bias(@history.knowledge.common_bias()) }

fn as_bias(known: Estimate) -> Bias {
  Bias { estimate: known.mean, uncertainty: known.uncertainty() }
}

// Writes the process, the limit and the whole history, including the runs that still await results.
pub fn Controller.to_json(self) -> Text {
  claim json.spells(result, Saved {
    process: @history.process,
    limit: @history.limit,
    events: @history.events,
  })

  json.encode(Saved { process: @process(), limit: @limit(), events: @events() })
}

// Reads what to_json wrote, and applies its events again, with the checks that they first had.
pub fn Controller.from_json(text: [u8]) -> Controller fails Problem {
  claim every written: Saved {
    if json.spells(text, written) {
      succeeds == can_restore(written.process, written.limit, written.events)
        and if succeeds {
          identical(result.process(), written.process)
            and identical(result.limit(), written.limit)
            and identical(result.events(), written.events)
        }
    }
  }

  saved = json.decode_saved<Saved>(text) catch e { fail :unreadable("{e}") }
  restore(saved.process, saved.limit, saved.events)
}
