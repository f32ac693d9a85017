// Tracks the labels whose latest results are held, since a run of those suggests a real shift.

import ./inference { label_at }
import ./knowledge { Event, Label, is_among }
import ./process { Process }
import ./verdicts { Verdict }

const held_results_for_doubt = 3

// How many results in a row have been held for each label, since it was last reset. A label with
// none is left out.
pub type Doubts { streaks: Map<Label, Int> }

pub fn Doubts.new() -> Doubts { Doubts { streaks: Map() } }

pub fn Doubts.has(self, label: Label) -> Bool { @streak(label) >= held_results_for_doubt }

// Takes in the next event, and its verdict.
pub fn Doubts.update(edit self, process: Process, event: Event, verdict: Verdict?) {
  proved require process.is_sound() and every label: Label { @streak(label) < Int.max_value() }
  proved require if event is :run(run) { run.labels.size == process.factors.size }

  claim every label: Label {
    @streak(label) == streak_after((old self).streak(label), process, label, event, verdict)
  }

  match event {
    :reset(label) => @streaks.swap_remove(label)
    :run(run) => if verdict?.comparison() is not none {
      labels = labels_of(process, run.labels)
      for at, label in labels {
        invariant every other: Label {
          @streak(other)
            == if labels[..at].has(other) {
              streak_after((old self).streak(other), process, other, event, verdict)
            } else {
              (old self).streak(other)
            }
        }

        if verdict is some(:held(_)) {
          @streaks.increment(label)
        } else {
          @streaks.swap_remove(label)
        }
      }
    }
  }
}

pub fn Doubts.streak(self, label: Label) -> Int { @streaks.get(label) else 0 }

// A run's labels, in the order of the factors.
pub fn labels_of(process: Process, names: [Text]) -> List<Label> {
  proved require names.size == process.factors.size

  claim every label: Label { result.has(label) == is_among(process, names, label) }
  claim result.size == names.size
    and every at, label in result { label == label_at(process, names, at) }

  List.filled_by(names.size, at => Label { factor: process.factors[at].name, name: names[at] })
}

pub spec fn streak_after(
  streak: Int,
  process: Process,
  label: Label,
  event: Event,
  verdict: Verdict?,
) -> Int {
  if event == :reset(label) { return 0 }
  if not event.runs(process, label) or verdict?.comparison() is none { return streak }
  if verdict is some(:held(_)) { streak + 1 } else { 0 }
}
