// The terms that the claims in offsets.stet are stated in.

part of offsets

// The runs and resets, as if the results that are held had never been reported. Confirmed results
// count too, so this has more than those whose verdict is :counted.
pub spec fn Controller.counted_events(self) -> [Event] {
  history.applied_events(@process(), @limit(), @events())
}

pub spec fn Controller.in_doubt_among(self, labels: [Label]) -> [Label] {
  history.in_doubt_among(@process(), @limit(), @events(), labels)
}

spec fn Controller.has_added(self, before: Controller, event: Event) -> Bool {
  identical(@process(), before.process())
    and identical(@limit(), before.limit())
    and identical(@events(), before.events() + [event])
}

// The named run has this result, and no other event has changed or moved.
spec fn Controller.has_set_result(
  self,
  before: Controller,
  name: Str,
  measured: F64?,
  is_confirmed: Bool,
) -> Bool {
  identical(@process(), before.process())
    and identical(@limit(), before.limit())
    and @events().size == before.events().size
    and every at, event in before.events() {
      if event is :run(run) and run.name == name {
        identical(@events()[at], :run(Run { ..run, measured, is_confirmed }))
      } else {
        identical(@events()[at], event)
      }
    }
}

// The result that a run has after a sheet's first few entries, which is the first that it's given.
spec fn result_after(run: Run, sheet: [Entry], count: Int) -> F64? {
  claim run.measured is none or identical(result, run.measured)

  if count <= 0 or count > sheet.size { return run.measured }
  earlier = result_after(run, sheet, count - 1)
  if earlier is none and sheet[count - 1].name == run.name {
    sheet[count - 1].measured
  } else {
    earlier
  }
}

// What's wrong with an entry, once those before it have been reported.
spec fn Controller.problem_at(self, sheet: [Entry], at: Int) -> Problem? {
  Entry { name, measured } = try sheet.get(at)
  if not is_usable(measured) { return :unusable_number(measured) }
  run = @run(name) else return :unknown_run(name)
  earlier = try result_after(run, sheet, at)
  if earlier == measured { none } else { :already_reported(name) }
}

pub spec fn Controller.accepts(self, sheet: [Entry], count: Int) -> Bool {
  every at in 0..count { @problem_at(sheet, at) is none }
}

pub spec fn Controller.is_first_refusal(self, sheet: [Entry], refusal: RefusedEntry) -> Bool {
  @accepts(sheet, refusal.place - 1)
    and @problem_at(sheet, refusal.place - 1) is some(problem)
    and identical(problem, refusal.problem)
}

// The runs have the results of a sheet's first few entries, and nothing else has changed or moved.
pub spec fn Controller.has_reported(self, before: Controller, sheet: [Entry], count: Int) -> Bool {
  identical(@process(), before.process())
    and identical(@limit(), before.limit())
    and @events().size == before.events().size
    and every at, event in before.events() {
      if event is :run(run) {
        identical(@events()[at], :run(Run { ..run, measured: result_after(run, sheet, count) }))
      } else {
        identical(@events()[at], event)
      }
    }
}

spec fn Controller.are_new_results(
  self,
  outcomes: Map<Size, Outcome>,
  sheet: [Entry],
  count: Int,
) -> Bool {
  (every at, outcome in outcomes {
    @events().get(at) is some(:run(_))
      and outcome.measured is some(measured)
      and is_usable(measured)
      and not outcome.is_confirmed
  })
    and every at, event in @events() {
      if event is :run(run) {
        identical(
          outcomes.get(at)?.measured,
          if run.measured is none { result_after(run, sheet, count) } else { none },
        )
      }
    }
}

spec fn Advice.is_same_but_for_uncertainty(self, other: Advice) -> Bool {
  (a, b) = (@best_guess(), other.best_guess())
  (self is :ready(_)) == (other is :ready(_))
    and (self is :needs_pilot(_)) == (other is :needs_pilot(_))
    and (self is :out_of_range(_)) == (other is :out_of_range(_))
    and (if self is :in_doubt(_, labels) { other is :in_doubt(_, others) and labels == others })
    and a.setting == b.setting
    and identical(a.ideal_setting, b.ideal_setting)
    and identical(a.expected_result, b.expected_result)
}

spec fn has_usable_result(event: Event) -> Bool {
  if event is :run(run) {
    if run.measured is some(measured) { measured.abs() <= 1e30 } else { not run.is_confirmed }
  }
}

spec fn is_usable_limit(limit: F64?) -> Bool {
  if limit is some(most) { 1.0 <= most <= 1e30 }
}

// Whether some calls could have led to this limit and these events.
spec fn can_restore(description: Process, limit: F64?, events: [Event]) -> Bool {
  description.is_sound()
    and is_usable_limit(limit)
    and history.is_possible(description, events)
    and every at, event in events {
      has_usable_result(event) and every earlier in 0..at {
        not (event is :run(a) and events[earlier] is :run(b) and a.name == b.name)
      }
    }
}
