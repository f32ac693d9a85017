// Checks the results that are reported, singly or in a sheet. Whatever changes a result collects
// the runs' new outcomes, by their positions, and then makes one call of History.set_outcomes.

part of offsets

// The rules for reporting a result. If it's new, it's added to the outcomes.
inline fn Controller.collect_result(
  self,
  edit outcomes: Map<Size, Outcome>,
  name: Str,
  measured: F64,
) fails Problem {
  if not is_usable(measured) { fail :unusable_number(measured) }
  position = @positions.get(name) else fail :unknown_run(name)
  :run(run) = @history.events[position] else never

  // A run keeps the first result that it's given.
  first = run.measured else outcomes.get_or_insert(position, Outcome { measured }).measured
  if first != measured { fail :already_reported(name) }
}

fn Controller.collect_sheet(self, sheet: [Entry]) -> Map<Size, Outcome> fails RefusedEntry {
  claim succeeds == @accepts(sheet, sheet.size)
  claim if fails refusal { @is_first_refusal(sheet, refusal) }
  claim if succeeds { @are_new_results(result, sheet, sheet.size) }

  var outcomes = Map<Size, Outcome>()
  for at, entry in sheet {
    invariant @accepts(sheet, at) and @are_new_results(outcomes, sheet, at)

    @collect_result(edit outcomes, entry.name, entry.measured) catch problem {
      fail RefusedEntry { place: at + 1, problem }
    }
  }

  outcomes
}

fn Controller.set_outcome(edit self, name: Str, outcome: Outcome) {
  proved require @positions.has(name)
  proved require if outcome.measured is some(measured) {
    is_usable(measured)
  } else {
    not outcome.is_confirmed
  }

  @history.set_outcomes(Map.of_pairs([(@positions[name], outcome)]))
}
