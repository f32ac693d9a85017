// The answers depend only on the record, and that doesn't depend on the order of the calls, on
// whether results came in a sheet, or on saving and loading.

part of proved

pub spec fn have_same_record(a: Controller, b: Controller) -> Bool {
  identical(a.process(), b.process())
    and identical(a.limit(), b.limit())
    and identical(a.events(), b.events())
}

// Nothing but the process, the limit and the events in run order affects the advice.
pub proof fn same_events_give_the_same_advice(
  a: Controller,
  b: Controller,
  label_names: [Text],
  target: F64,
) {
  require have_same_record(a, b)

  claim if a.recommend(label_names, target) returns advice {
    identical(b.recommend(label_names, target), advice)
  }
}

// Nor does anything else affect a verdict or a doubt.
pub proof fn same_events_give_the_same_verdicts(a: Controller, b: Controller, name: Str) {
  require have_same_record(a, b)

  claim identical(a.verdict(name), b.verdict(name))
  claim a.labels_in_doubt() == b.labels_in_doubt()
}

// Swapping two reports leads to the same events, and any order can be reached by such swaps.
pub fn report_in_both_orders(
  controller: Controller,
  a: Str,
  x: F64,
  b: Str,
  y: F64,
) -> (Controller, Controller) {
  require a != b

  claim if succeeds { have_same_record(result.0, result.1) }

  var forward = copy controller, backward = copy controller
  forward.report(a, x)
  forward.report(b, y)
  backward.report(b, y)
  backward.report(a, x)
  (forward, backward)
}

// A sheet ends as its entries would one by one: with the same record, or else with the same problem
// at the same place.
pub fn report_in_both_ways(controller: Controller, sheet: [Entry]) -> ProofOnly<Bool> {
  claim result

  var together = copy controller, singly = copy controller
  expected = report_one_by_one(edit singly, sheet)
  together.report_sheet(sheet) catch refusal {
    return proof_only(expected is some(first) and identical(first, refusal))
  }

  proof_only(expected is none and have_same_record(together, singly))
}

// Stops at the first entry that's refused.
fn report_one_by_one(edit controller: Controller, sheet: [Entry]) -> RefusedEntry? {
  claim match result {
    some(refusal) => (old controller).is_first_refusal(sheet, refusal)
    none => (old controller).accepts(sheet, sheet.size)
      and controller.has_reported(old controller, sheet, sheet.size)
  }

  for at, entry in sheet {
    invariant (old controller).accepts(sheet, at)
    invariant controller.has_reported(old controller, sheet, at)

    controller.report(entry.name, entry.measured) catch problem {
      return RefusedEntry { place: at + 1, problem }
    }
  }

  none
}

pub type Call =
  | start_run(name: Text, label_names: List<Text>, setting: Setting)
  | report(name: Text, measured: F64)
  | confirm(name: Text)
  | reset(Label)
  | set_limit(F64?)

fn make(edit controller: Controller, call: Call) {
  match call {
    :start_run(name, label_names, setting) => controller.start_run(name, label_names, setting)
    :report(name, measured) => controller.report(name, measured)
    :confirm(name) => controller.confirm(name)
    :reset(label) => controller.reset(label)
    :set_limit(limit) => controller.set_limit(limit)
  }
}

// A confirmation or a new limit can be swapped with any of these calls, apart from another limit.
pub fn call_in_both_orders(controller: Controller, a: Call, b: Call) -> (Controller, Controller) {
  require a is :confirm(_) or (a is :set_limit(_) and b is not :set_limit(_))

  claim if succeeds { have_same_record(result.0, result.1) }

  var forward = copy controller, backward = copy controller
  make(edit forward, a)
  make(edit forward, b)
  make(edit backward, b)
  make(edit backward, a)
  (forward, backward)
}

// Loading never refuses what was saved. It gives the same record, and so the same advice.
pub fn save_and_load(controller: Controller) -> Controller {
  claim succeeds and have_same_record(result, controller)

  Controller.from_json(controller.to_json())
}
