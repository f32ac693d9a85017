// What holding results back means for a shop, in terms of the calls that a user can make.

part of proved

// The second controller has no limit, and was never told the results that the first one holds.
pub spec fn lacks_held_results(told: Controller, untold: Controller) -> Bool {
  identical(untold.process(), told.process())
    and untold.limit() is none
    and untold.events().size == told.events().size
    and every at, event in told.events() {
      if event is :run(run) and told.verdict(run.name) is some(:held(_)) {
        identical(untold.events()[at], :run(Run { ..run, measured: none }))
      } else {
        identical(untold.events()[at], event)
      }
    }
}

pub proof fn a_held_result_teaches_nothing(
  told: Controller,
  untold: Controller,
  label: Label,
  label_names: [Text],
  target: F64,
) {
  require lacks_held_results(told, untold)

  claim identical(told.bias(label), untold.bias(label))
  claim identical(told.common_bias(), untold.common_bias())
  claim if told.recommend(label_names, target) returns advice {
    untold.recommend(label_names, target) returns other
      and identical(advice.best_guess(), other.best_guess())
      and (advice is :needs_pilot(_)) == (other is :needs_pilot(_))
  }

  history.applied_by_verdicts(told.process(), told.limit(), told.events())
  history.applied_by_verdicts(untold.process(), none, untold.events())
  prove identical(untold.counted_events(), untold.events())
  prove identical(told.counted_events(), untold.events())
}

// Until there's a limit, every result counts, so nothing is in doubt.
pub proof fn nothing_is_held_without_a_limit(controller: Controller) {
  require controller.limit() is none

  claim controller.held_runs().is_empty() and controller.labels_in_doubt().is_empty()
  claim identical(controller.counted_events(), controller.events())

  history.applied_by_verdicts(controller.process(), none, controller.events())
}
