import ./increments { Increments }
import ./knowledge { Label, Run }
import ./process { Factor }

const shop = Process {
  factors: [Factor { name: "machine", spread: 2.0, drift: 0.5 }],
  gain: 1.0,
  baseline: 0.0,
  baseline_spread: 2.0,
  noise: 1.0,
  increments: Increments { lowest: 0, highest: 100, step: 1 },
}

fn event_at(position: Int, measured: F64?) -> Event {
  if position % 7 == 6 { return :reset(Label { factor: "machine", name: "M0" }) }
  :run(Run { name: "{position}", labels: ["M{position % 3}"], setting: 0, measured })
}

// Gives results to the runs at some positions. A reset has no result to change.
fn History.revise(edit self, results: [(Size, F64?)]) {
  runs = results.filter(((position, _)) => @events[position] is :run(_))
  @set_outcomes(Map.of(runs, ((position, measured)) => (position, Outcome { measured })))
}

type Step = add | revise(u8, i8?)

test "revising an event is like having had it from the start" (steps: List<Step>) {
  var history = History(shop)
  for position in 0..20 { history.add(event_at(position, none)) }
  for step in steps {
    match step {
      :add => history.add(event_at(history.events.size, none))
      :revise(pick, measured) => {
        position = Int(pick) % history.events.size
        history.revise([(position, measured.map(n => F64(n)))])
      }
    }
  }

  var plain = Knowledge(shop)
  for event in history.events { plain = plain.after(shop, event) }
  expect history.knowledge.next_bias(shop, ["M0"]) == plain.next_bias(shop, ["M0"])
  expect history.knowledge.next_bias(shop, ["M1"]) == plain.next_bias(shop, ["M1"])
}

test "there are few snapshots, and always one that's near enough" {
  var history = History(shop)
  for size in 1..=300 {
    history.add(event_at(size - 1, none))
    if size % 3 == 0 { history.revise([(size / 2, 1.0)]) }
    if size % 7 == 5 { history.revise([(size - 1, 2.0), (size / 14 * 7, 3.0)]) }

    expect history.snapshots.size <= size.bit_width()
    for position in 0..size {
      start = history.snapshots.last_where(each => each.position <= position)?.position else 0
      expect size - start < 3 * (size - position)
    }
  }
}
