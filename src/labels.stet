// What a specimen's label still says of its date and place, whatever the specimen displays.
part label_rules, proofs/labels

import ./facts { Field, agree }
import ./gazetteer { Gazetteer }
import ./specimen { Values }

// `known` has none for a value that the label doesn't give, or that has been overruled. It never
// has a collector, since those may differ within an event.
pub data Label { written: Values, known: Values }

// `own` is what the specimen displayed before it joined its event. In no event, that's `shown`.
// `saved` is what was known after its last correction, where that was recorded.
pub fn Label.new(
  gazetteer: Gazetteer,
  written: Values,
  own: Values,
  shown: Values,
  saved: Values = Values {},
) -> Label {
  claim result.written == written and result.known.collector is none
  claim is_loaded(gazetteer, :place, written, own, shown, saved, result.known)
  claim is_loaded(gazetteer, :date, written, own, shown, saved, result.known)

  // The rules hold of a value that's worked out, as for a new specimen or an older record.
  claim if saved.place is none {
    result.is_fully_honored_in(gazetteer, :place, own.place, shown.place)
  }

  claim if saved.date is none {
    result.is_fully_honored_in(gazetteer, :date, own.date, shown.date)
  }

  known = Values {
    place: saved.place
      else known_without_history(gazetteer, :place, written.place, own.place, shown.place),
    date: saved.date
      else known_without_history(gazetteer, :date, written.date, own.date, shown.date),
  }

  Label { written, known }
}

// Whether the label gives this value, and hasn't been overruled.
pub fn Label.counts(self, field: Field) -> Bool {
  @known.get(field) is not none and facts.is_given(field, @written.get(field))
}

// Returns the label once a correction has changed what's displayed from `before` to `shown`.
pub fn Label.corrected(
  self,
  gazetteer: Gazetteer,
  field: Field,
  own: Text?,
  before: Text?,
  shown: Text?,
) -> Label {
  claim is_overruled_fairly(
    gazetteer,
    field,
    @written.get(field),
    @known.get(field),
    own,
    before,
    shown,
    result.known.get(field),
  )
  claim result.is_fully_honored_in(gazetteer, field, own, shown)
  claim result.written == @written
  claim every other: Field {
    other == field or result.known.get(other) == @known.get(other)
  }

  // "Oregon" conflicts with the label "Salem". But if the specimen displayed "Salem, Oregon", it
  // has only been made vaguer, and that fuller place is kept for the label.
  written = @written.get(field)
  of_the_label = left_by_own_and_shown(gazetteer, field, written, own, shown)
  left = left_by_correction(gazetteer, field, shown, of_the_label) else left_by_correction(
    gazetteer,
    field,
    shown,
    left_by_correction(gazetteer, field, before, @known.get(field)),
  )

  // If the label can't count as it's written, what was known before decides.
  prove if not agree(gazetteer, field, shown, written)
      and (own == shown or says_no_more(gazetteer, field, own, written))
      and says_no_more(gazetteer, field, before, @known.get(field)) {
    left == left_by_correction(gazetteer, field, shown, @known.get(field))
  }

  prove if is_only_vaguer(gazetteer, field, written, own, shown) { left == written }
  known = restored_unless_disputed(gazetteer, field, left, written, own, shown)
  prove if left == written { known == written }
  prove is_overruled_fairly(gazetteer, field, written, @known.get(field), own, before, shown, known)
  prove is_fully_honored(gazetteer, field, written, known, own, shown)
  Label { written: @written, known: @known.with_value(field, known) }
}

// The same, for a specimen that's in no event afterwards.
pub fn Label.ungrouped(self, gazetteer: Gazetteer, before: Values, shown: Values) -> Label {
  claim result.written == @written and result.is_fully_honored_by(gazetteer, shown, shown)
  claim @is_overruled_fairly(gazetteer, result, shown, before, shown)
  claim if shown.date == before.date and shown.place == before.place { @is_kept_in(result) }

  @ungrouped_in(gazetteer, :place, before.place, shown.place)
    .ungrouped_in(gazetteer, :date, before.date, shown.date)
}

// A value that stays as it is overrules nothing. It may conflict with the label all the same, if an
// older version read one of them differently.
fn Label.ungrouped_in(
  self,
  gazetteer: Gazetteer,
  field: Field,
  before: Text?,
  shown: Text?,
) -> Label {
  claim result.written == @written and result.is_fully_honored_in(gazetteer, field, shown, shown)
  claim every other: Field {
    other == field or result.known.get(other) == @known.get(other)
  }

  now = @corrected(gazetteer, field, shown, before, shown)
  if shown == before and now.known.get(field) is none and @counts(field) { self } else { now }
}

// Returns the label once a merge of events has left its specimen with these values. That's no
// correction, so what counted still does, and a fuller value doesn't take its place.
pub fn Label.carried_over(
  self,
  gazetteer: Gazetteer,
  field: Field,
  own: Text?,
  shown: Text?,
) -> Label {
  claim result.written == @written and result.is_fully_honored_in(gazetteer, field, own, shown)
  claim if @counts(field) { result.counts(field) }
  claim every other: Field {
    other == field or result.known.get(other) == @known.get(other)
  }

  (written, was) = (@written.get(field), @known.get(field))
  afresh = known_without_history(gazetteer, field, written, own, shown)
  known = if was is none or afresh == written {
    afresh
  } else {
    restored_unless_disputed(gazetteer, field, was, written, own, shown)
  }

  Label { written: @written, known: @known.with_value(field, known) }
}

// Returns what's left of the place that's known from the label, once the gazetteer has changed from
// `was` to `now`. That's none if it only counted because of an entry that's gone.
pub fn Label.place_kept(self, was: Gazetteer, now: Gazetteer, own: Text?, shown: Text?) -> Text? {
  claim result is none or is_weakly_honored(now, :place, @written.place, result, own, shown)

  // A label stays if it needs no entry that's gone, and goes if it's newly contradicted.
  claim if @known.place is not none
      and agree(now, :place, shown, @known.place)
      and completes(now, @known.place, @written.place) {
    result == @known.place
  }

  claim if agree(was, :place, shown, @known.place) and not agree(now, :place, shown, @known.place) {
    result is none
  }

  (written, known) = (@written.place, some(try @known.place))
  if not agree(now, :place, shown, known) and agree(was, :place, shown, known) { return none }
  if not completes(now, known, written) and completes(was, known, written) { return none }
  restored_unless_disputed(now, :place, known, written, own, shown)
}

fn completes(gazetteer: Gazetteer, place: Text?, label: Text?) -> Bool {
  place == label
    or facts.covers(facts.read(gazetteer, :place, place), facts.read(gazetteer, :place, label))
}

// ## What's known from a label
// Returns what a correction leaves of a value. One that contradicts it overrules it, one that says
// all that it does takes its place, and any other leaves it known.
pub fn left_by_correction(
  gazetteer: Gazetteer,
  field: Field,
  correction: Text?,
  value: Text?,
) -> Text? {
  claim if not agree(gazetteer, field, correction, value) { result is none }
  claim if says_no_more(gazetteer, field, correction, value) { result == value }

  if correction == value { return value }
  (new, said) = (facts.read(gazetteer, field, correction), facts.read(gazetteer, field, value))
  if said is :unknown or not facts.compatible(new, said) { return none }
  if not facts.covers(new, said) { return value }
  if new is :place(full) and said is :place(written) {
    return full.spelled_as_on(written) else correction
  }

  correction
}

// Returns what's left of a label once it's corrected to `own`, and then to `shown`. The first of
// those stands until it's contradicted in its turn.
fn left_by_own_and_shown(
  gazetteer: Gazetteer,
  field: Field,
  written: Text?,
  own: Text?,
  shown: Text?,
) -> Text? {
  claim if is_only_vaguer(gazetteer, field, written, own, shown) { result == written }

  if not agree(gazetteer, field, shown, own) {
    return left_by_correction(gazetteer, field, shown, written)
  }

  known = left_by_correction(gazetteer, field, own, written)
  if shown == own or known == own or agree(gazetteer, field, shown, known) { known } else { none }
}

// Returns the label in place of a `known` that doesn't say all that it does, unless the specimen
// contradicts the label. Respelling "M., Miss." has to guess which is the label's "Missouri". If
// "Macon, Missouri" then contradicts only that guess, the label still counts.
fn restored_unless_disputed(
  gazetteer: Gazetteer,
  field: Field,
  known: Text?,
  written: Text?,
  own: Text?,
  shown: Text?,
) -> Text? {
  claim if known == written or not is_only_vaguer(gazetteer, field, written, own, shown) {
    is_fully_honored(gazetteer, field, written, result, own, shown)
  }

  claim is_weakly_honored(gazetteer, field, written, result, own, shown)
  claim if not agree(gazetteer, field, shown, written) { result == known }

  if known == written { return known }
  said = facts.read(gazetteer, field, written)
  if facts.covers(facts.read(gazetteer, field, known), said) { return known }
  is_disputed = not facts.compatible(facts.read(gazetteer, field, shown), said)
    or (not agree(gazetteer, field, own, written) and agree(gazetteer, field, shown, own))
  if is_disputed { known } else { written }
}

// Returns what's known from a label, going only by what the specimen has now.
fn known_without_history(
  gazetteer: Gazetteer,
  field: Field,
  written: Text?,
  own: Text?,
  shown: Text?,
) -> Text? {
  claim is_fully_honored(gazetteer, field, written, result, own, shown)
  claim if not agree(gazetteer, field, shown, written)
      and (own == shown or says_no_more(gazetteer, field, own, written)) {
    result is none
  }

  // With all the code that reads a text, this is too long for other proofs to look inside.
  claim left_by_own_and_shown(gazetteer, field, written, own, shown) returns _
  claim if left_by_own_and_shown(gazetteer, field, written, own, shown) returns known {
    restored_unless_disputed(gazetteer, field, known, written, own, shown) returns _
      and result == restored_unless_disputed(gazetteer, field, known, written, own, shown)
  }

  restored_unless_disputed(
    gazetteer,
    field,
    left_by_own_and_shown(gazetteer, field, written, own, shown),
    written,
    own,
    shown,
  )
}
