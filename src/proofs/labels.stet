// The lemmas about labels that other modules' proofs use.
part of labels

pub spec fn is_loaded(
  gazetteer: Gazetteer,
  field: Field,
  written: Values,
  own: Values,
  shown: Values,
  saved: Values,
  known: Values,
) -> Bool {
  if saved.get(field) is not none { return known.get(field) == saved.get(field) }
  known_without_history(
    gazetteer,
    field,
    written.get(field),
    own.get(field),
    shown.get(field),
  ) returns _
    and known.get(field) == known_without_history(
      gazetteer,
      field,
      written.get(field),
      own.get(field),
      shown.get(field),
    )
}

// Joining saves nothing about a label, so what's known has to be worked out to be the same.
pub proof fn joining_changes_nothing(
  gazetteer: Gazetteer,
  field: Field,
  before: Label,
  after: Label,
  own: Values,
  shown: Values,
  saved: Values,
) {
  require is_loaded(gazetteer, field, before.written, own, own, saved, before.known)
  require is_loaded(gazetteer, field, before.written, own, shown, saved, after.known)
  claim if agree(gazetteer, field, shown.get(field), own.get(field))
      and agree(gazetteer, field, before.known.get(field), shown.get(field)) {
    after.known.get(field) == before.known.get(field)
  }

  works_out_the_same(gazetteer, field, before.written.get(field), own.get(field), shown.get(field))
}

proof fn works_out_the_same(
  gazetteer: Gazetteer,
  field: Field,
  written: Text?,
  own: Text?,
  shown: Text?,
) {
  claim if known_without_history(gazetteer, field, written, own, own) returns before {
    if known_without_history(gazetteer, field, written, own, shown) returns after {
      if agree(gazetteer, field, shown, own) and agree(gazetteer, field, before, shown) {
        after == before
      }
    }
  }

  spec known = left_by_correction(gazetteer, field, own, written)
  facts.order_is_ignored(facts.read(gazetteer, field, known), facts.read(gazetteer, field, shown))
  facts.order_is_ignored(facts.read(gazetteer, field, written), facts.read(gazetteer, field, shown))
  prove left_by_own_and_shown(gazetteer, field, written, own, own) == known
}

pub proof fn counts_as_written(
  gazetteer: Gazetteer,
  field: Field,
  label: Label,
  own: Values,
  shown: Values,
) {
  require field != :collector, label.is_fully_honored_by(gazetteer, own, shown)
  require says_no_more(gazetteer, field, own.get(field), label.written.get(field))
  require says_no_more(gazetteer, field, shown.get(field), label.written.get(field))
  claim label.written.get(field) is none or label.known.get(field) == label.written.get(field)
}

// A label that counts as it's written needn't be saved, since it's worked out to count again.
pub proof fn counts_when_reloaded(
  gazetteer: Gazetteer,
  field: Field,
  before: Label,
  after: Label,
  own: Values,
  shown: Values,
  saved: Values,
) {
  require is_loaded(gazetteer, field, before.written, own, shown, saved, after.known)
  claim if before.counts(field)
      and agree(gazetteer, field, before.written.get(field), shown.get(field))
      and (agree(gazetteer, field, own.get(field), before.written.get(field))
        or not agree(gazetteer, field, shown.get(field), own.get(field))) {
    after.known.get(field) is not none
  }

  facts.order_is_ignored(
    facts.read(gazetteer, field, before.written.get(field)),
    facts.read(gazetteer, field, shown.get(field)),
  )
}
