// Judges a run's result against what was known just before the run.

import ./knowledge { Event, Knowledge, Run }
import ./process { Process }

// How a result compares with what was expected of its run.
pub data Comparison {
  expected_result: F64,
  // A standard deviation, which includes the noise of a single run.
  uncertainty: F64,
  // The result minus the expected one, divided by the uncertainty.
  surprise: F64,
}

pub type Verdict =
  // The run has no result.
  | awaited
  | counted(Comparison)
  // It's more surprising than the limit allows, so it teaches nothing.
  | held(Comparison)
  // It counts, however surprising it is.
  | confirmed(Comparison)

// Returns none if the result is awaited.
pub fn Verdict.comparison(self) -> Comparison? {
  match self {
    :awaited => none
    :counted(comparison) | :held(comparison) | :confirmed(comparison) => comparison
  }
}

// Returns none for a reset, which has nothing to judge.
pub fn judge(before: Knowledge, process: Process, limit: F64?, event: Event) -> Verdict? {
  proved require before.can_apply(process, event)

  claim suits(result, event, limit)

  :run(run) = event else return none
  measured = run.measured else return :awaited
  comparison = compare(before, process, run, measured)
  if run.is_confirmed { return :confirmed(comparison) }
  if limit is some(most) and comparison.surprise.abs() > most { return :held(comparison) }
  :counted(comparison)
}

// A run whose result is held still adds its labels and wears its machine, like one that has none.
pub fn without_result(event: Event) -> Event {
  if event is :run(run) { :run(Run { ..run, measured: none }) } else { event }
}

fn compare(before: Knowledge, process: Process, run: Run, measured: F64) -> Comparison {
  proved require run.labels.size == process.factors.size

  predicted = process.predict(run.setting, before.next_bias(process, run.labels))
  (expected_result, uncertainty) = (predicted.mean, predicted.uncertainty())
  Comparison { expected_result, uncertainty, surprise: (measured - expected_result) / uncertainty }
}

// These definitions are only for claims.

// Whether this is the right kind of verdict for an event, given what was expected of it.
pub spec fn suits(verdict: Verdict?, event: Event, limit: F64?) -> Bool {
  :run(run) = event else return verdict is none
  measured = run.measured else return verdict is some(:awaited)
  Comparison { expected_result, uncertainty, surprise } = verdict?.comparison() else return false
  is_wild = limit is some(most) and (surprise > most or surprise < -most)
  identical(surprise, (measured - expected_result) / uncertainty)
    and (verdict is some(:confirmed(_))) == run.is_confirmed
    and (verdict is some(:held(_))) == (is_wild and not run.is_confirmed)
}
