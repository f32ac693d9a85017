// Tracks the labels whose latest results are held, since a run of those suggests a real shift.

import ./knowledge { Event, Knowledge, Label, Run, labels_of }
import ./process { Process }
import ./specs/inference { run_sum }
import ./verdicts { Verdict }

const held_results_for_doubt = 3

// How many results in a row have been held for each label, since it was last reset. A label with
// none is left out.
pub type Doubts { streaks: Frozen<Map<Label, Int>> }

pub fn Doubts.new() -> Doubts { Doubts { streaks: Frozen.of(Map()) } }

pub fn Doubts.has(self, label: Label) -> Bool { @streak(label) >= held_results_for_doubt }

// Takes in the next event and its verdict, given what was known just before it.
pub fn Doubts.update(
  edit self,
  before: Knowledge,
  process: Process,
  event: Event,
  verdict: Verdict?,
) {
  proved require process.is_sound() and every label: Label { @streak(label) < Int.max_value() }
  proved require if event is :run(run) { run.labels.size == process.factors.size }

  claim every label: Label {
    @streak(label) == streak_after((old self).streak(label), before, process, label, event, verdict)
  }

  match event {
    :reset(label) => @end_streak(label)
    :run(run) => if not is_passed_over(before, process, run, verdict) {
      labels = labels_of(process, run.labels)
      for at, label in labels {
        invariant every other: Label {
          @streak(other)
            == if labels[..at].has(other) {
              streak_after((old self).streak(other), before, process, other, event, verdict)
            } else {
              (old self).streak(other)
            }
        }

        if verdict is some(:held(_)) {
          @streaks.edit_value(streaks => streaks.increment(label))
        } else {
          @end_streak(label)
        }
      }
    }
  }
}

fn Doubts.end_streak(edit self, label: Label) {
  if @streaks.has(label) {
    _ = @streaks.edit_value(streaks => streaks.swap_remove(label))
  }
}

// A pilot's error can go to whatever wasn't determined, so its counting clears none of its labels.
fn is_passed_over(before: Knowledge, process: Process, run: Run, verdict: Verdict?) -> Bool {
  proved require run.labels.size == process.factors.size

  match verdict {
    none | some(:awaited) => true
    some(:held(_)) => false
    some(:counted(_) | :confirmed(_)) => before.needs_pilot(process, run.labels)
  }
}

pub fn Doubts.streak(self, label: Label) -> Int { @streaks.get(label) else 0 }

// These definitions are only for claims.

pub spec fn streak_after(
  streak: Int,
  before: Knowledge,
  process: Process,
  label: Label,
  event: Event,
  verdict: Verdict?,
) -> Int {
  if event == :reset(label) { return 0 }
  if not event.runs(process, label) or verdict?.comparison() is none { return streak }
  if verdict is some(:held(_)) { return streak + 1 }
  if event is :run(run) and before.knows(run_sum(process, before.labels, run.labels)) {
    0
  } else {
    streak
  }
}
