// The lemmas about the labels in a group that has been checked.
part of grouping

// Rule 9. A label that a correction needn't save still counts once it's loaded again, as `loaded`.
pub proof fn unsaved_label_counts(
  gazetteer: Gazetteer,
  field: Field,
  was: Member,
  was_shared: Values,
  checked: Compatible,
  now: Member,
  saved: Values,
  loaded: Label,
) {
  require field != :collector, checked.group.members.has(now)
  require identical(checked.gazetteer, gazetteer)
  require not was.needs_saving(now, was_shared, checked.group.shared)
  require labels.is_loaded(
    gazetteer,
    field,
    was.label.written,
    was.own,
    was.displayed(was_shared),
    saved,
    was.label.known,
  )
  require labels.is_loaded(
    gazetteer,
    field,
    was.label.written,
    was.own,
    now.displayed(checked.group.shared),
    saved,
    loaded.known,
  )
  claim if was.label.counts(field) { loaded.known.get(field) is not none }

  shown = now.displayed(checked.group.shared).get(field)
  prove agree(gazetteer, field, now.label.known.get(field), shown)
  prove now.own_fits_label(gazetteer, checked.group.shared, field)
  prove if was.label.counts(field) and shown != was.displayed(was_shared).get(field) {
    was.label.known.get(field) == was.label.written.get(field)
  }

  prove if shown == was.displayed(was_shared).get(field) {
    loaded.known.get(field) == was.label.known.get(field)
  }

  prove if was.label.counts(field) and shown != was.displayed(was_shared).get(field) {
    agree(gazetteer, field, was.label.written.get(field), shown)
      and (agree(gazetteer, field, was.own.get(field), was.label.written.get(field))
        or not agree(gazetteer, field, shown, was.own.get(field)))
  }

  labels.counts_when_reloaded(
    gazetteer,
    field,
    was.label,
    loaded,
    was.own,
    now.displayed(checked.group.shared),
    saved,
  )
}

// Rule 7. However vague two members have been made, their labels don't conflict as they're written.
pub proof fn vaguer_values_hide_no_conflict(
  gazetteer: Gazetteer,
  checked: Compatible,
  a: Member,
  b: Member,
  field: Field,
) {
  require checked.group.members.has(a), checked.group.members.has(b), field != :collector
  require identical(checked.gazetteer, gazetteer)
  require a.is_only_vaguer(gazetteer, checked.group.shared, field),
    b.is_only_vaguer(gazetteer, checked.group.shared, field)
  require a.fully_honors_label(gazetteer, checked.group.shared),
    b.fully_honors_label(gazetteer, checked.group.shared)
  claim agree(gazetteer, field, a.label.written.get(field), b.label.written.get(field))

  labels.counts_as_written(gazetteer, field, a.label, a.own, a.displayed(checked.group.shared))
  labels.counts_as_written(gazetteer, field, b.label, b.own, b.displayed(checked.group.shared))
}

pub spec fn Member.is_only_vaguer(
  self,
  gazetteer: Gazetteer,
  shared: Values,
  field: Field,
) -> Bool {
  labels.says_no_more(gazetteer, field, @own.get(field), @label.written.get(field))
    and labels.says_no_more(
      gazetteer,
      field,
      @displayed(shared).get(field),
      @label.written.get(field),
    )
}
