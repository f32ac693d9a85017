// What a label in doubt means for a shop, in terms of the calls that a user can make.

part of proved

pub proof fn never_ready_while_in_doubt(controller: Controller, label_names: [Text], target: F64) {
  claim if controller.recommend(label_names, target) returns advice and advice is :ready(_) {
    every label in controller.labels_in_doubt() {
      not is_among(controller.process(), label_names, label)
    }
  }
}

// Running a pilot that's asked for never ends a doubt, whatever its result is.
pub fn run_a_pilot(
  controller: Controller,
  name: Str,
  label_names: [Text],
  setting: Setting,
  measured: F64,
) -> Controller {
  claim every target: F64 {
    if succeeds and controller.recommend(label_names, target) returns :needs_pilot(_) {
      every label in controller.labels_in_doubt() { result.labels_in_doubt().has(label) }
    }
  }

  var piloted = copy controller
  piloted.start_run(name, label_names, setting)
  piloted.report(name, measured)
  spec pilot = Run { name, labels: label_names, setting, measured }
  prove identical(piloted.events(), controller.events() + [:run(pilot)])
  proof history.pilot_keeps_doubts(
    controller.process(),
    controller.limit(),
    controller.events(),
    pilot,
  )
  piloted
}
