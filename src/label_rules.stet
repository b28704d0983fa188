// The terms in which claims state rules 7 to 9. None of this runs.
//
// A specimen displays `shown`, and displayed `own` before it joined its event. It honors its label
// - *weakly* if the label, or a completion of it, counts unless it's contradicted.
// - *fully* if the label also counts just as it's written while the specimen says no more than it.
//
// Every step keeps both, except that a change to the gazetteer only keeps the weak one. A new entry
// can make a specimen say no more than its label, and a completion that counts still stays.
part of labels

// Rule 9. Whether each of the label's values that counts still does in `now`.
pub spec fn Label.is_kept_in(self, now: Label) -> Bool {
  (if @counts(:date) { now.known.date is not none })
    and (if @counts(:place) { now.known.place is not none })
}

pub spec fn is_weakly_honored(
  gazetteer: Gazetteer,
  field: Field,
  written: Text?,
  known: Text?,
  own: Text?,
  shown: Text?,
) -> Bool {
  opaque

  // Unless a value that contradicts the label is still known, it or a completion of it counts.
  is_undisputed = agree(gazetteer, field, shown, written)
    and (agree(gazetteer, field, own, written) or not agree(gazetteer, field, shown, own))
  if is_undisputed and known != written {
    facts.covers(facts.read(gazetteer, field, known), facts.read(gazetteer, field, written))
  }
}

pub spec fn Label.is_weakly_honored_in(
  self,
  gazetteer: Gazetteer,
  field: Field,
  own: Text?,
  shown: Text?,
) -> Bool {
  is_weakly_honored(gazetteer, field, @written.get(field), @known.get(field), own, shown)
}

pub spec fn Label.is_weakly_honored_by(
  self,
  gazetteer: Gazetteer,
  own: Values,
  shown: Values,
) -> Bool {
  @is_weakly_honored_in(gazetteer, :date, own.date, shown.date)
    and @is_weakly_honored_in(gazetteer, :place, own.place, shown.place)
}

pub spec fn is_fully_honored(
  gazetteer: Gazetteer,
  field: Field,
  written: Text?,
  known: Text?,
  own: Text?,
  shown: Text?,
) -> Bool {
  is_weakly_honored(gazetteer, field, written, known, own, shown)
    and counts_if_only_vaguer(gazetteer, field, written, known, own, shown)
}

spec fn counts_if_only_vaguer(
  gazetteer: Gazetteer,
  field: Field,
  written: Text?,
  known: Text?,
  own: Text?,
  shown: Text?,
) -> Bool {
  opaque
  if is_only_vaguer(gazetteer, field, written, own, shown) { known == written }
}

// Whether the label gives a value, and nothing that's known of the specimen says more than it.
spec fn is_only_vaguer(
  gazetteer: Gazetteer,
  field: Field,
  written: Text?,
  own: Text?,
  shown: Text?,
) -> Bool {
  written is not none
    and says_no_more(gazetteer, field, shown, written)
    and (says_no_more(gazetteer, field, own, written) or not agree(gazetteer, field, shown, own))
}

pub spec fn Label.is_fully_honored_in(
  self,
  gazetteer: Gazetteer,
  field: Field,
  own: Text?,
  shown: Text?,
) -> Bool {
  is_fully_honored(gazetteer, field, @written.get(field), @known.get(field), own, shown)
}

pub spec fn Label.is_fully_honored_by(
  self,
  gazetteer: Gazetteer,
  own: Values,
  shown: Values,
) -> Bool {
  @is_fully_honored_in(gazetteer, :date, own.date, shown.date)
    and @is_fully_honored_in(gazetteer, :place, own.place, shown.place)
}

// What a correction from `before` to `shown` does when it conflicts with the label as it's written.
// `known` was the label, or a completion of it, and `now_known` is what's left.
pub spec fn is_overruled_fairly(
  gazetteer: Gazetteer,
  field: Field,
  written: Text?,
  known: Text?,
  own: Text?,
  before: Text?,
  shown: Text?,
  now_known: Text?,
) -> Bool {
  opaque
  if says_no_more(gazetteer, field, before, known)
      and not agree(gazetteer, field, shown, written)
      and (own == shown or says_no_more(gazetteer, field, own, written)) {
    // Contradicting what was known overrules it, and only saying less than it doesn't.
    (if not agree(gazetteer, field, shown, known) { now_known is none })
      and (if says_no_more(gazetteer, field, shown, known) { now_known == known })
  }
}

pub spec fn Label.is_overruled_fairly(
  self,
  gazetteer: Gazetteer,
  now: Label,
  own: Values,
  before: Values,
  shown: Values,
) -> Bool {
  is_overruled_fairly(
    gazetteer, :date, @written.date, @known.date, own.date, before.date, shown.date, now.known.date,
  )
    and is_overruled_fairly(
      gazetteer, :place, @written.place, @known.place, own.place, before.place, shown.place,
      now.known.place,
    )
}

spec fn says_less(gazetteer: Gazetteer, field: Field, text: Text?, label: Text?) -> Bool {
  agree(gazetteer, field, text, label)
    and not facts.covers(facts.read(gazetteer, field, text), facts.read(gazetteer, field, label))
}

pub spec fn says_no_more(gazetteer: Gazetteer, field: Field, text: Text?, label: Text?) -> Bool {
  text == label or says_less(gazetteer, field, text, label)
}
