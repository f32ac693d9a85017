// What holding results back means for a shop, in terms of the calls that a user can make.

part of proved

// The second controller has no limit, and was never told the results that the first one holds.
pub spec fn lacks_held_results(told: Controller, untold: Controller) -> Bool {
  identical(untold.process(), told.process())
    and untold.limit() is none
    and untold.events().size == told.events().size
    and every at, event in told.events() {
      if event is :run(run) and told.verdict(run.name) is some(:held(_)) {
        identical(untold.events()[at], :run(Run { ..run, measured: none }))
      } else {
        identical(untold.events()[at], event)
      }
    }
}

pub proof fn a_held_result_teaches_nothing(
  told: Controller,
  untold: Controller,
  label: Label,
  labels: [Text],
  target: F64,
) {
  require lacks_held_results(told, untold)

  claim identical(told.bias(label), untold.bias(label))
  claim identical(told.common_bias(), untold.common_bias())
  claim if told.recommend(labels, target) returns advice {
    untold.recommend(labels, target) returns other
      and identical(advice.best_guess(), other.best_guess())
      and (advice is :needs_pilot(_)) == (other is :needs_pilot(_))
  }

  history.counted_by_verdicts(told.process(), told.limit(), told.events())
  history.counted_by_verdicts(untold.process(), none, untold.events())
  prove identical(untold.counted_events(), untold.events())
  prove identical(told.counted_events(), untold.events())
}

pub proof fn never_ready_while_in_doubt(controller: Controller, labels: [Text], target: F64) {
  claim if controller.recommend(labels, target) returns advice and advice is :ready(_) {
    every label in controller.labels_in_doubt() {
      not is_among(controller.process(), labels, label)
    }
  }
}

// Running a pilot that's asked for never ends a doubt, whatever its result is.
pub fn run_a_pilot(
  controller: Controller,
  name: Str,
  labels: [Text],
  setting: Setting,
  measured: F64,
) -> Controller {
  claim every target: F64 {
    if succeeds and controller.recommend(labels, target) returns :needs_pilot(_) {
      every label in controller.labels_in_doubt() { result.labels_in_doubt().has(label) }
    }
  }

  var piloted = copy controller
  piloted.start_run(name, labels, setting)
  piloted.report(name, measured)
  spec pilot = Run { name, labels, setting, measured }
  prove identical(piloted.events(), controller.events() + [:run(pilot)])
  proof history.pilot_keeps_doubts(
    controller.process(),
    controller.limit(),
    controller.events(),
    pilot,
  )
  piloted
}

// Until there's a limit, every result counts, so nothing is in doubt.
pub proof fn nothing_is_held_without_a_limit(controller: Controller) {
  require controller.limit() is none

  claim controller.held_runs().is_empty() and controller.labels_in_doubt().is_empty()
  claim identical(controller.counted_events(), controller.events())

  history.counted_by_verdicts(controller.process(), none, controller.events())
}
