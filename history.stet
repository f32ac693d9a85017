// The events in run order, and the verdicts, knowledge and doubts that they lead to.
//
// A result may arrive for any past run, and the events from there on are then applied again.
// Snapshots let that start near the run. They thin out with age, so that n events need about
// log2(n) of them, and a result that's k events late replays fewer than 3k. A new limit replays
// them all.

part proofs/history

import ./doubts { Doubts }
import ./knowledge { Event, Knowledge, Label, Run, still_fits, was_run }
import ./process { Process }
import ./specs/inference { events_determine }
import ./verdicts { Verdict, judge, suits, without_result }

// All that can change about a run once it has started.
pub data Outcome { measured: F64?, is_confirmed: Bool = false }

// What was known just before the event at this position. One is taken for every event, so the large
// parts of a Knowledge and of Doubts are Frozen, and are only copied by an event that changes them.
type Snapshot { position: Size, knowledge: Knowledge, doubts: Doubts }

pub type History {
  pub readonly process: Process,
  // A result that's more surprising than this is held.
  pub readonly limit: F64?,
  pub readonly events: List<Event>,
  // One for each event. They're kept out of the snapshots, which mustn't grow with the history.
  pub readonly verdicts: List<Verdict?>,
  pub readonly knowledge: Knowledge,
  doubts: Doubts,
  snapshots: List<Snapshot>,
}
  claim @process.is_sound() and is_possible(@process, @events) and @verdicts.size == @events.size
  // However the events and the limit came to be as they are, they've been applied in order.
  claim follows_from(@knowledge, @process, @limit, @events)
  claim has_tracked(@doubts, @process, @limit, @events)
  claim every at, verdict in @verdicts {
    identical(verdict, last_verdict(@process, @limit, @events[..at + 1]))
  }
  claim every at, verdict in @verdicts { suits(verdict, @events[at], @limit) }
  claim every snapshot in @snapshots { snapshot.fits(@process, @limit, @events) }

pub fn History.new(take process: Process) -> History {
  proved require process.is_sound()

  claim identical(result.process, old process) and result.events.is_empty()
  claim result.limit is none

  History {
    knowledge: Knowledge(process),
    process,
    limit: none,
    events: [],
    verdicts: [],
    doubts: Doubts(),
    snapshots: [],
  }
}

// Those of some labels that are in doubt, in the same order.
pub fn History.doubted(self, labels: [Label]) -> List<Label> {
  claim result == in_doubt_among(@process, @limit, @events, labels)

  proof filter_same(
    labels,
    label => @doubts.has(label),
    label => is_in_doubt(@process, @limit, @events, label),
  )
  labels.filter(label => @doubts.has(label))
}

pub fn History.add(edit self, take event: Event) {
  proved require may_follow(@process, @events, event)

  claim identical(@events, old @events + [old event]) and identical(@process, old @process)
  claim identical(@limit, old @limit)
  claim if old event is :reset(label) { @knowledge.keeps_other_means(old @knowledge, label) }

  @snapshots.push(Snapshot {
    position: @events.size,
    knowledge: copy @knowledge,
    doubts: copy @doubts,
  })

  @events.push(event)
  (knowledge, verdict) =
    advance(@knowledge, edit @doubts, @process, @limit, @events, @events.size - 1)
  @knowledge = knowledge
  @verdicts.push(verdict)
  @snapshots.retain(snapshot => is_worth_keeping(snapshot.position, @events.size))
}

// Gives new outcomes to the runs at some positions, and replays just once, from the earliest.
pub fn History.set_outcomes(edit self, outcomes: Map<Size, Outcome>) {
  proved require every position, _ in outcomes { @events.get(position) is some(:run(_)) }

  claim identical(@process, old @process) and identical(@limit, old @limit)
  claim @events.size == (old @events).size and every at, event in old @events {
    identical(@events[at], with_outcome(event, outcomes.get(at)))
  }

  if outcomes.is_empty() { return }
  spec before = @events
  earliest = write_outcomes(edit @events, outcomes)
  prove every at in 0..=earliest { identical(@events[..at], before[..at]) }
  (@knowledge, @doubts) =
    replay(@process, @limit, @events, earliest, edit @verdicts, edit @snapshots)
}

pub fn History.set_limit(edit self, limit: F64?) {
  claim identical(@limit, limit)
  claim identical(@events, old @events) and identical(@process, old @process)

  @limit = limit
  (@knowledge, @doubts) = replay(@process, @limit, @events, 0, edit @verdicts, edit @snapshots)
}

// Returns the earliest of the positions.
fn write_outcomes(edit events: [Event], outcomes: Map<Size, Outcome>) -> Size {
  proved require every position, _ in outcomes { position < events.size }

  claim every at, event in old events {
    identical(events[at], with_outcome(event, outcomes.get(at)))
  }

  claim result <= events.size and every at in 0..result { not outcomes.has(at) }

  var earliest = events.size
  for position, outcome in outcomes {
    invariant every at, event in old events {
      identical(
        events[at],
        if _rest.has(at) { event } else { with_outcome(event, outcomes.get(at)) },
      )
    }

    invariant every at in 0..earliest { _rest.has(at) or not outcomes.has(at) }

    if edit events[position] is :run(run) {
      (run.measured, run.is_confirmed) = (outcome.measured, outcome.is_confirmed)
    }

    earliest = min(earliest, position)
  }

  earliest
}

// Drops the snapshots that a change has made stale, and judges and applies the events from the last
// one that's left. Returns what's known at the end.
fn replay(
  process: Process,
  limit: F64?,
  events: [Event],
  first_changed: Size,
  edit verdicts: [Verdict?],
  edit snapshots: List<Snapshot>,
) -> (Knowledge, Doubts) {
  proved require process.is_sound()
    and is_possible(process, events)
    and verdicts.size == events.size
  proved require every snapshot in snapshots {
    snapshot.position > first_changed or snapshot.fits(process, limit, events)
  }

  proved require first_changed <= events.size and every at in 0..first_changed {
    identical(verdicts[at], last_verdict(process, limit, events[..at + 1]))
      and suits(verdicts[at], events[at], limit)
  }

  claim follows_from(result.0, process, limit, events)
  claim has_tracked(result.1, process, limit, events)
  claim every snapshot in snapshots { snapshot.fits(process, limit, events) }
  claim verdicts.size == events.size and every at, verdict in verdicts {
    identical(verdict, last_verdict(process, limit, events[..at + 1]))
      and suits(verdict, events[at], limit)
  }

  snapshots.retain(snapshot => snapshot.position <= first_changed)
  var start = 0, knowledge = Knowledge(process), doubts = Doubts()
  if snapshots.pop() is some(snapshot) {
    (start, knowledge, doubts) = (snapshot.position, snapshot.knowledge, snapshot.doubts)
  }

  for at in start..events.size {
    // The replay starts from a snapshot that the change had no part in.
    invariant follows_from(knowledge, process, limit, events[..at])

    // The doubts keep step with the knowledge, which says whether the next run is a pilot.
    invariant has_tracked(doubts, process, limit, events[..at])

    // The verdicts before the snapshot still hold, and those since have been judged afresh.
    invariant every earlier in 0..at {
      identical(verdicts[earlier], last_verdict(process, limit, events[..earlier + 1]))
        and suits(verdicts[earlier], events[earlier], limit)
    }

    if is_worth_keeping(at, events.size) {
      snapshots.push(Snapshot { position: at, knowledge: copy knowledge, doubts: copy doubts })
    }

    (knowledge, verdicts[at]) = advance(knowledge, edit doubts, process, limit, events, at)
  }

  (knowledge, doubts)
}

// Judges the event at a position by what was known just before it, and applies it.
fn advance(
  take before: Knowledge,
  edit doubts: Doubts,
  process: Process,
  limit: F64?,
  events: [Event],
  at: Size,
) -> (Knowledge, Verdict?) {
  proved require at < events.size and may_follow(process, events[..at], events[at])
  proved require follows_from(before, process, limit, events[..at])
  proved require process.is_sound() and has_tracked(doubts, process, limit, events[..at])

  claim follows_from(result.0, process, limit, events[..at + 1])
  claim has_tracked(doubts, process, limit, events[..at + 1])
  claim identical(result.1, last_verdict(process, limit, events[..at + 1]))
  claim suits(result.1, events[at], limit)
  claim if events[at] is :reset(label) { result.0.keeps_other_means(old before, label) }

  spec earlier = before
  verdict = judge(before, process, limit, events[at])
  doubts.update(before, process, events[at], verdict)
  after = if verdict is some(:held(_)) {
    before.after(process, without_result(events[at]))
  } else {
    before.after(process, events[at])
  }

  proof still_fits(earlier, after, process, applied_events(process, limit, events[..at + 1]))
  (after, verdict)
}

// The rounder a position is in binary, the longer its snapshot lasts. This only affects speed.
fn is_worth_keeping(position: Size, event_count: Size) -> Bool {
  position > 0 and event_count - position < 2 << position.trailing_zeros()
}

// These definitions are only for claims.

spec fn Snapshot.fits(self, process: Process, limit: F64?, events: [Event]) -> Bool {
  @position <= events.size
    and follows_from(@knowledge, process, limit, events[..@position])
    and has_tracked(@doubts, process, limit, events[..@position])
}

// A run has a label for each factor, and a label is only reset once it has been run.
pub spec fn may_follow(process: Process, earlier: [Event], event: Event) -> Bool {
  match event {
    :run(run) => run.labels.size == process.factors.size
    :reset(label) => was_run(process, earlier, label)
  }
}

pub spec fn is_possible(process: Process, events: [Event]) -> Bool {
  every at, event in events { may_follow(process, events[..at], event) }
}

pub spec fn are_alike(a: Event, b: Event) -> Bool {
  identical(a, b) or (a is :run(x) and b is :run(y) and identical(x.labels, y.labels))
}

// With no outcome to give, the event stays as it is.
pub spec fn with_outcome(event: Event, outcome: Outcome?) -> Event {
  if event is :run(run) and outcome is some(Outcome { measured, is_confirmed }) {
    :run(Run { ..run, measured, is_confirmed })
  } else {
    event
  }
}

spec fn follows_from(knowledge: Knowledge, process: Process, limit: F64?, events: [Event]) -> Bool {
  opaque

  applied = applied_events(process, limit, events)
  identical(knowledge, replayed(process, applied)) and knowledge.fits(process, applied)
}

// What's known after applying each event in turn, starting from nothing.
pub spec fn replayed(process: Process, events: [Event]) -> Knowledge {
  last = events.last() else return Knowledge(process)
  before = replayed(process, events[..events.size - 1])
  if before.can_apply(process, last) { before.after(process, last) } else { before }
}

// The events as they're applied. Counted and confirmed results stay, and held ones are left out.
pub spec fn applied_events(process: Process, limit: F64?, events: [Event]) -> [Event] {
  claim result.size == events.size
  claim every at, event in events { are_alike(event, result[at]) }

  last = events.last() else return []
  earlier = applied_events(process, limit, events[..events.size - 1])
  is_held = verdict_after(process, limit, earlier, last) is some(:held(_))
  earlier + [if is_held { without_result(last) } else { last }]
}

// The last event is judged by the earlier ones that count.
pub spec fn last_verdict(process: Process, limit: F64?, events: [Event]) -> Verdict? {
  last = try events.last()
  verdict_after(process, limit, applied_events(process, limit, events[..events.size - 1]), last)
}

spec fn verdict_after(process: Process, limit: F64?, applied: [Event], event: Event) -> Verdict? {
  before = replayed(process, applied)
  if before.can_apply(process, event) { judge(before, process, limit, event) } else { none }
}

spec fn has_tracked(doubts: Doubts, process: Process, limit: F64?, events: [Event]) -> Bool {
  opaque

  every label: Label {
    doubts.streak(label) == held_in_a_row(results_of(process, limit, events, label))
  }
}

pub spec fn in_doubt_among(
  process: Process,
  limit: F64?,
  events: [Event],
  labels: [Label],
) -> [Label] {
  labels.filter(label => is_in_doubt(process, limit, events, label))
}

// Whether a label's last three results since its last reset are all held, passing over the pilots
// that count.
pub spec fn is_in_doubt(process: Process, limit: F64?, events: [Event], label: Label) -> Bool {
  results = results_of(process, limit, events, label)
  results.size >= 3 and every at in results.size - 3..results.size { results[at] is :held(_) }
}

// The verdicts of a label's runs that were started since its last reset, and have a result, apart
// from the pilots that count.
spec fn results_of(process: Process, limit: F64?, events: [Event], label: Label) -> [Verdict] {
  claim result.size <= events.size
  claim limit is not none or every verdict in result { verdict is not :held(_) }
  claim result.size == 0 or was_run(process, events, label)

  last = events.last() else return []
  if last == :reset(label) { return [] }
  earlier = results_of(process, limit, events[..events.size - 1], label)
  if last.runs(process, label)
      and last_verdict(process, limit, events) is some(verdict)
      and verdict is not :awaited
      and (verdict is :held(_) or not ends_with_pilot(process, limit, events)) {
    earlier + [verdict]
  } else {
    earlier
  }
}

// A run is a pilot if the results that count before it don't determine its combination.
spec fn ends_with_pilot(process: Process, limit: F64?, events: [Event]) -> Bool {
  some(:run(run)) = events.last() else return false
  applied = applied_events(process, limit, events[..events.size - 1])
  not events_determine(process, replayed(process, applied).labels, applied, run.labels)
}

spec fn held_in_a_row(results: [Verdict]) -> Int {
  claim 0 <= result <= results.size
  claim every at in results.size - result..results.size { results[at] is :held(_) }
  claim result == results.size or results[results.size - result - 1] is not :held(_)

  if results.last() is some(:held(_)) { held_in_a_row(results[..results.size - 1]) + 1 } else { 0 }
}
