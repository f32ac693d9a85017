// Why a reset calls for a pilot of the combinations that have its label, and spares the others.

part of offsets

proof fn effects_of_reset(before: Controller, after: Controller, label: Label) {
  spec description = after.process()

  require before.labels().has(label) and after.has_added(before, :reset(label))
  require after.history.knowledge.keeps_other_means(before.history.knowledge, label)

  claim identical(after.counted_events(), before.counted_events() + [:reset(label)])
  claim every label_names: List<Text> {
    if is_among(description, label_names, label) {
      not events_determine(description, after.labels(), after.counted_events(), label_names)
    }
  } by {
    inference.by_last_event(
      description,
      after.labels(),
      after.counted_events(),
      inference.run_sum(description, after.labels(), label_names),
    )
  }

  claim every label_names: List<Text> {
    if label_names.size == description.factors.size
        and not is_among(description, label_names, label) {
      after.in_doubt_among(labels_of(description, label_names))
        == before.in_doubt_among(labels_of(description, label_names))
    }
  } by {
    history.reset_keeps_doubts(
      description,
      after.limit(),
      before.events(),
      label,
      labels_of(description, label_names),
    )
  }

  claim every label_names: List<Text> {
    if label_names.size == description.factors.size
        and not is_among(description, label_names, label) {
      identical(
        after.history.knowledge.next_mean(description, label_names),
        before.history.knowledge.next_mean(description, label_names),
      )
        and events_determine(description, after.labels(), after.counted_events(), label_names)
          == events_determine(description, after.labels(), before.counted_events(), label_names)
    }
  } by {
    knowledge.keeps_next_mean(
      before.history.knowledge, after.history.knowledge, description, label, label_names,
    )
    inference.has_no_other_slot(description, after.labels(), label_names, label)
    inference.by_last_event(
      description,
      after.labels(),
      after.counted_events(),
      inference.run_sum(description, after.labels(), label_names),
    )
  }
}
