// Laws about several calls. This file is only here for its proofs, and users can't import it.

part pilots, proofs/pilots

import ./history
import ./inference {
  by_last_event, determine, determine_sum, label_at, run_slots, run_sum, slot_in,
}
import ./knowledge { Event, Label, is_among }
import ./offsets { Controller }
import ./process { Process }
import ./sums { Mix, Sum, mixed }

pub spec fn have_same_record(a: Controller, b: Controller) -> Bool {
  identical(a.process(), b.process())
    and identical(a.limit(), b.limit())
    and identical(a.events(), b.events())
}

// Nothing but the process, the limit and the events in run order affects the advice.
pub proof fn same_events_give_the_same_advice(
  a: Controller,
  b: Controller,
  labels: [Text],
  target: F64,
) {
  require have_same_record(a, b)

  claim if a.recommend(labels, target) returns advice {
    identical(b.recommend(labels, target), advice)
  }
}

// Swapping two reports leads to the same events, and any order can be reached by such swaps.
pub fn report_in_both_orders(
  controller: Controller,
  a: Str,
  x: F64,
  b: Str,
  y: F64,
) -> (Controller, Controller) {
  require a != b

  claim if succeeds { have_same_record(result.0, result.1) }

  var forward = copy controller, backward = copy controller
  forward.report(a, x)
  forward.report(b, y)
  backward.report(b, y)
  backward.report(a, x)
  (forward, backward)
}

// Loading never refuses what was saved. It gives the same record, and so the same advice.
pub fn save_and_load(controller: Controller) -> Controller {
  claim succeeds and have_same_record(result, controller)

  Controller.from_json(controller.to_json())
}
