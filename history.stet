// The events in run order, and the verdicts and knowledge that they lead to.
//
// A result may arrive for any past run, and the events from there on are then applied again.
// Snapshots let that start near the run. They thin out with age, so that n events need about
// log2(n) of them, and a result that's k events late replays fewer than 3k.

import ./knowledge { Event, Knowledge, still_fits, was_run }
import ./process { Process }
import ./verdicts { Verdict, judge }

// What was known just before the event at this position.
type Snapshot { position: Size, knowledge: Knowledge }

pub type History {
  pub readonly process: Process,
  pub readonly events: List<Event>,
  // One for each event. They're kept out of the snapshots, which mustn't grow with the history.
  pub readonly verdicts: List<Verdict?>,
  pub readonly knowledge: Knowledge,
  snapshots: List<Snapshot>,
}
  claim is_possible(@process, @events) and @verdicts.size == @events.size
  // However the events came to be as they are, they've been applied in order.
  claim follows_from(@knowledge, @process, @events)
  claim every snapshot in @snapshots {
    snapshot.position <= @events.size
      and follows_from(snapshot.knowledge, @process, @events[..snapshot.position])
  }

// A run has a label for each factor, and a label is only reset once it has been run.
pub spec fn may_follow(process: Process, earlier: [Event], event: Event) -> Bool {
  match event {
    :run(run) => run.labels.size == process.factors.size
    :reset(label) => was_run(process, earlier, label)
  }
}

pub spec fn is_possible(process: Process, events: [Event]) -> Bool {
  every at, event in events { may_follow(process, events[..at], event) }
}

pub spec fn are_alike(a: Event, b: Event) -> Bool {
  identical(a, b) or (a is :run(x) and b is :run(y) and identical(x.labels, y.labels))
}

spec fn follows_from(knowledge: Knowledge, process: Process, events: [Event]) -> Bool {
  opaque

  identical(knowledge, replayed(process, events)) and knowledge.fits(process, events)
}

// What's known after applying each event in turn, starting from nothing.
pub spec fn replayed(process: Process, events: [Event]) -> Knowledge {
  last = events.last() else return Knowledge(process)
  before = replayed(process, events[..events.size - 1])
  if before.can_apply(process, last) { before.after(process, last) } else { before }
}

pub fn History.new(take process: Process) -> History {
  claim identical(result.process, old process) and result.events.is_empty()

  History { knowledge: Knowledge(process), process, events: [], verdicts: [], snapshots: [] }
}

pub fn History.add(edit self, take event: Event) {
  proved require may_follow(@process, @events, event)

  claim identical(@events, old @events + [old event]) and identical(@process, old @process)
  claim if old event is :reset(label) { @knowledge.keeps_other_means(old @knowledge, label) }

  @snapshots.push(Snapshot { position: @events.size, knowledge: copy @knowledge })
  @verdicts.push(judge(@knowledge, @process, event))
  @events.push(event)
  @knowledge = advance(@knowledge, @process, @events, @events.size - 1)
  @snapshots.retain(snapshot => is_worth_keeping(snapshot.position, @events.size))
}

// Replaces a past event, but never changes which labels were run or reset.
pub fn History.revise(edit self, position: Size, take event: Event) {
  require position < @events.size
  proved require are_alike(@events[position], event)

  claim identical(@events, (old @events)[..position] + [old event] + (old @events)[position + 1..])
  claim identical(@process, old @process)

  @snapshots.retain(snapshot => snapshot.position <= position)
  @events[position] = event

  var start = 0, knowledge = Knowledge(@process)
  if @snapshots.pop() is some(snapshot) {
    (start, knowledge) = (snapshot.position, snapshot.knowledge)
  }

  for at in start..@events.size {
    // The replay starts from a snapshot that the revised event had no part in.
    invariant follows_from(knowledge, @process, @events[..at])

    if is_worth_keeping(at, @events.size) {
      @snapshots.push(Snapshot { position: at, knowledge: copy knowledge })
    }

    @verdicts[at] = judge(knowledge, @process, @events[at])
    knowledge = advance(knowledge, @process, @events, at)
  }

  @knowledge = knowledge
}

// Applies the event at a position to what was known just before it.
fn advance(take before: Knowledge, process: Process, events: [Event], at: Size) -> Knowledge {
  proved require at < events.size and may_follow(process, events[..at], events[at])
  proved require follows_from(before, process, events[..at])

  claim follows_from(result, process, events[..at + 1])

  spec earlier = before
  after = before.after(process, events[at])
  proof still_fits(earlier, after, process, events[..at + 1])
  after
}

// The rounder a position is in binary, the longer its snapshot lasts. This only affects speed.
fn is_worth_keeping(position: Size, event_count: Size) -> Bool {
  position > 0 and event_count - position < 2 << position.trailing_zeros()
}
