// What's saved of a controller, and how one is rebuilt from that.

part of offsets

// Only what the user said is saved, so a damaged file can't hold estimates that don't fit its runs.
data Saved { process: Process, limit: F64? = none, events: List<Event> }
Saved is Json { is_saved = true }

fn restore(take description: Process, limit: F64?, take events: List<Event>) -> Controller
    fails Problem {
  claim succeeds == can_restore(old description, limit, old events)
  claim if succeeds {
    identical(result.process(), old description)
      and identical(result.limit(), limit)
      and identical(result.events(), old events)
  }

  var controller = Controller(description)
  controller.set_limit(limit)
  for at, event in take events {
    invariant identical(controller.process(), old description)
    invariant identical(controller.events(), (old events)[..at])

    match take event {
      :run(run) => controller.add_run(run)
      :reset(label) => controller.reset(label)
    }
  }

  controller
}
