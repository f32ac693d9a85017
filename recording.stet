// Checks the runs and results that the calls are given, and puts them on record. Whatever changes a
// result collects the runs' new outcomes, by position, and makes one call of History.set_outcomes.

part of offsets

fn Controller.add_run(edit self, take run: Run) fails Problem {
  claim succeeds
    == ((old run).labels.size == @process().factors.size
      and not old @positions.has((old run).name)
      and has_usable_result(:run(old run)))
  claim if succeeds { @has_added(old self, :run(old run)) } else { identical(self, old self) }

  @check_labels(run.labels)
  if @positions.has(run.name) { fail :duplicate_run(run.name) }
  if run.measured is some(measured) and not is_usable(measured) { fail :unusable_number(measured) }
  if run.is_confirmed and run.measured is none { fail :no_result(run.name) }
  @positions[run.name] = @history.events.size
  @history.add(:run(run))
}

fn Controller.check_labels(self, label_names: [Text]) fails Problem {
  expected = @process().factors.size
  if label_names.size != expected { fail :wrong_label_count(expected, label_names.size) }
}

// The rules for reporting a result. If it's new, it's added to the outcomes.
inline fn Controller.collect_result(
  self,
  edit outcomes: Map<Size, Outcome>,
  name: Str,
  measured: F64,
) fails Problem {
  if not is_usable(measured) { fail :unusable_number(measured) }
  position = @positions.get(name) else fail :unknown_run(name)
  :run(run) = @history.events[position] else never

  // A run keeps the first result that it's given.
  first = run.measured else outcomes.get_or_insert(position, Outcome { measured }).measured
  if first != measured { fail :already_reported(name) }
}

// Checks a whole sheet, and returns the outcomes that aren't on record yet.
fn Controller.collect_sheet(self, sheet: [Entry]) -> Map<Size, Outcome> fails RefusedEntry {
  claim succeeds == @accepts(sheet, sheet.size)
  claim if fails refusal { @is_first_refusal(sheet, refusal) }
  claim if succeeds { @are_new_results(result, sheet, sheet.size) }

  var outcomes = Map<Size, Outcome>()
  for at, entry in sheet {
    invariant @accepts(sheet, at) and @are_new_results(outcomes, sheet, at)

    @collect_result(edit outcomes, entry.name, entry.measured) catch problem {
      fail RefusedEntry { place: at + 1, problem }
    }
  }

  outcomes
}

fn Controller.set_outcome(edit self, name: Str, outcome: Outcome) {
  proved require @positions.has(name)
  proved require if outcome.measured is some(measured) {
    is_usable(measured)
  } else {
    not outcome.is_confirmed
  }

  @history.set_outcomes(Map.of_pairs([(@positions[name], outcome)]))
}
