// What a reset or a pilot does to doubts, and what the verdicts do to the events that are applied.

part of history

pub proof fn reset_keeps_doubts(
  process: Process,
  limit: F64?,
  events: [Event],
  reset: Label,
  labels: [Label],
) {
  require not labels.has(reset)

  claim in_doubt_among(process, limit, events + [:reset(reset)], labels)
    == in_doubt_among(process, limit, events, labels)
}

pub proof fn pilot_keeps_doubts(process: Process, limit: F64?, events: [Event], pilot: Run) {
  spec applied = applied_events(process, limit, events)

  claim if not events_determine(process, replayed(process, applied).labels, applied, pilot.labels) {
    every label: Label {
      if is_in_doubt(process, limit, events, label) {
        is_in_doubt(process, limit, events + [:run(pilot)], label)
      }
    }
  }
}

// The events that count are the same, but for the results whose verdicts say that they're held.
pub proof fn applied_by_verdicts(process: Process, limit: F64?, events: [Event]) {
  decreases events.size

  claim every at, event in events {
    is_held = last_verdict(process, limit, events[..at + 1]) is some(:held(_))
    identical(
      applied_events(process, limit, events)[at],
      if is_held { without_result(event) } else { event },
    )
  }

  if events.size > 0 {
    applied_by_verdicts(process, limit, events[..events.size - 1])
  }
}
