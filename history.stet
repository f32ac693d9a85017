// The events in run order, and the knowledge that they lead to.
//
// A result may arrive for any past run, and the events from there on are then applied again.
// Snapshots let that start near the run. They thin out with age, so that n events need about
// log2(n) of them, and a result that's k events late replays fewer than 3k.

import ./knowledge { Event, Knowledge }
import ./process { Process }

// What was known just before the event at this position.
type Snapshot { position: Size, knowledge: Knowledge }

pub type History {
  pub readonly process: Process,
  pub readonly events: List<Event>,
  pub readonly knowledge: Knowledge,
  snapshots: List<Snapshot>,
}
  // However the events came to be as they are, they've been applied in order.
  claim identical(@knowledge, replayed(@process, @events))
  claim every snapshot in @snapshots {
    snapshot.position <= @events.size
      and identical(snapshot.knowledge, replayed(@process, @events[..snapshot.position]))
  }

// What's known after applying each event in turn, starting from nothing.
pub spec fn replayed(process: Process, events: [Event]) -> Knowledge {
  last = events.last() else return Knowledge(process)
  replayed(process, events[..events.size - 1]).after(process, last)
}

pub fn History.new(take process: Process) -> History {
  claim identical(result.process, old process) and result.events.is_empty()

  History { knowledge: Knowledge(process), process, events: [], snapshots: [] }
}

pub fn History.add(edit self, take event: Event) {
  claim identical(@events, old @events + [old event]) and identical(@process, old @process)

  @snapshots.push(Snapshot { position: @events.size, knowledge: copy @knowledge })
  @knowledge = @knowledge.after(@process, event)
  @events.push(event)
  @snapshots.retain(snapshot => is_worth_keeping(snapshot.position, @events.size))
}

// Replaces a past event.
pub fn History.revise(edit self, position: Size, take event: Event) {
  require position < @events.size

  claim identical(@events, (old @events)[..position] + [old event] + (old @events)[position + 1..])
  claim identical(@process, old @process)

  @snapshots.retain(snapshot => snapshot.position <= position)
  @events[position] = event

  var start = 0, knowledge = Knowledge(@process)
  if @snapshots.pop() is some(snapshot) {
    (start, knowledge) = (snapshot.position, snapshot.knowledge)
  }

  for at in start..@events.size {
    if is_worth_keeping(at, @events.size) {
      @snapshots.push(Snapshot { position: at, knowledge: copy knowledge })
    }

    knowledge = knowledge.after(@process, @events[at])
  }

  @knowledge = knowledge
}

// The rounder a position is in binary, the longer its snapshot lasts. This only affects speed.
fn is_worth_keeping(position: Size, event_count: Size) -> Bool {
  position > 0 and event_count - position < 2 << position.trailing_zeros()
}
