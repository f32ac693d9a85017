// Checks the results that are reported, and puts them on record.

part of offsets

// Checks a whole sheet, and returns the results that aren't on record, by their runs' positions.
fn Controller.new_results(self, sheet: [Entry]) -> Map<Size, F64> fails RefusedEntry {
  claim succeeds == @accepts(sheet, sheet.size)
  claim if fails refusal { @is_first_refusal(sheet, refusal) }
  claim if succeeds { @are_new_results(result, sheet, sheet.size) }

  var results = Map<Size, F64>()
  for at, entry in sheet {
    invariant @accepts(sheet, at) and @are_new_results(results, sheet, at)

    is_new = @is_new_result(entry.name, entry.measured, pending: results) catch problem {
      fail RefusedEntry { place: at + 1, problem }
    }

    if is_new { results[@positions[entry.name]] = entry.measured }
  }

  results
}

// The rules for reporting a result. Those that are pending, earlier in the same sheet, are treated
// as if they were on record.
fn Controller.is_new_result(self, name: Str, measured: F64, pending: Map<Size, F64> = Map()) -> Bool
    fails Problem {
  if not is_usable(measured) { fail :unusable_number(measured) }
  position = @positions.get(name) else fail :unknown_run(name)
  :run(run) = @history.events[position] else never
  earlier = run.measured else pending.get(position) else return true
  if earlier != measured { fail :already_reported(name) }
  false
}

fn Controller.set_result(edit self, name: Str, measured: F64?, is_confirmed: Bool) {
  proved require @positions.has(name)
  proved require if measured is some(value) { is_usable(value) } else { not is_confirmed }

  run = @run(name) else never
  @history.revise(@positions[name], :run(Run { ..run, measured, is_confirmed }))
}
