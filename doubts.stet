// Tracks the labels whose latest results are held, since a run of those suggests a real shift.

import ./knowledge { Event, Label }
import ./process { Process }
import ./verdicts { Verdict }

const held_results_for_doubt = 3

// How many results in a row have been held for each label, since it was last reset. A label with
// none is left out.
pub type Doubts { streaks: Map<Label, Int> }

pub fn Doubts.new() -> Doubts { Doubts { streaks: Map() } }

pub fn Doubts.has(self, label: Label) -> Bool { @streak(label) >= held_results_for_doubt }

// Those of a run's labels that are in doubt, in the order of the factors.
pub fn Doubts.among(self, process: Process, names: [Text]) -> List<Label> {
  proved require names.size == process.factors.size

  labels_of(process, names).filter(label => @has(label))
}

// Takes in the next event, and its verdict.
pub fn Doubts.update(edit self, process: Process, event: Event, verdict: Verdict?) {
  proved require if event is :run(run) { run.labels.size == process.factors.size }

  match event {
    :reset(label) => @streaks.swap_remove(label)
    :run(run) => match verdict {
      some(:held(_)) => for label in labels_of(process, run.labels) { @streaks.increment(label) }
      some(:counted(_) | :confirmed(_)) => for label in labels_of(process, run.labels) {
        @streaks.swap_remove(label)
      }
      some(:awaited) | none => {}
    }
  }
}

fn Doubts.streak(self, label: Label) -> Int { @streaks.get(label) else 0 }

fn labels_of(process: Process, names: [Text]) -> List<Label> {
  proved require names.size == process.factors.size

  List.filled_by(names.size, at => Label { factor: process.factors[at].name, name: names[at] })
}
