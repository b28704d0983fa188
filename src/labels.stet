// What a specimen's label still says of its date and place, whatever the specimen displays.
import ./facts { Field, agree }
import ./specimen { Values }

// `known` has none for a value that the label doesn't give, or that has been overruled. It never
// has a collector, since those may differ within an event.
pub data Label { written: Values, known: Values }

// `own` is what the specimen displayed before it joined its event. In no event, that's `shown`.
pub fn Label.new(written: Values, own: Values, shown: Values) -> Label {
  known = Values {
    place: still_known(:place, written.place, own.place, shown.place),
    date: still_known(:date, written.date, own.date, shown.date),
  }

  Label { written, known }
}

// A correction from before the specimen joined stands until it's contradicted in its turn.
fn still_known(field: Field, written: Text?, own: Text?, shown: Text?) -> Text? {
  if not agree(field, shown, own) { return left_by(field, shown, written) }
  known = left_by(field, own, written)
  if known == own or agree(field, shown, known) { known } else { none }
}

// Returns what a correction leaves of a value. One that contradicts it overrules it, one that says
// all that it does takes its place, and any other leaves it known.
fn left_by(field: Field, correction: Text?, value: Text?) -> Text? {
  claim if not agree(field, correction, value) { result is none }
  claim if agree(field, correction, value)
      and not facts.covers(facts.read(field, correction), facts.read(field, value)) {
    result == value
  }

  if correction == value { return value }
  (new, said) = (facts.read(field, correction), facts.read(field, value))
  if said is :unknown or not facts.compatible(new, said) { return none }
  if not facts.covers(new, said) { return value }
  if new is :place(full) and said is :place(written) {
    return full.spelled_as_on(written) else correction
  }

  correction
}
