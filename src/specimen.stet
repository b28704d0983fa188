// A specimen, and the values that it displays.
import json { Json }
import unicode
import ./facts { Field }
import ./gazetteer { Gazetteer }
import ./labels { Label }

// A collector, a place and a date, each as someone wrote it. None means that it isn't given.
pub data Values { collector: Text? = none, place: Text? = none, date: Text? = none }
pub Values is Json { writes_null = true }

pub fn Values.get(self, field: Field) -> Text? {
  match field {
    :collector => @collector
    :place => @place
    :date => @date
  }
}

pub fn Values.with_value(self, field: Field, text: Text?) -> Values {
  match field {
    :collector => Values { ..self, collector: text }
    :place => Values { ..self, place: text }
    :date => Values { ..self, date: text }
  }
}

// Returns these values, with those of `others` where they have none.
pub fn Values.over(self, others: Values) -> Values {
  Values {
    collector: @collector else others.collector,
    place: @place else others.place,
    date: @date else others.date,
  }
}

pub data Membership { event_id: Int, shared: Values, exceptions: Values }

pub data Specimen {
  id: Int,
  department: Text,
  catalog_number: Text,
  taxon: Text?,
  label: Values,
  own: Values,  // What it displays in no event. These begin as the label's, but they can change.
  last_known: Values,  // What its label still said after its last correction. Use `read_label`.
  membership: Membership?,
  is_detached: Bool,  // If so, it isn't proposed for any group.
}

pub fn Specimen.displayed(self) -> Values {
  // In an event, a shared value shows unless the specimen has an exception to it.
  claim every field: Field {
    if @membership is some(joined) {
      result.get(field) == (joined.exceptions.get(field) else joined.shared.get(field))
    }
  }

  membership = @membership else return @own
  membership.exceptions.over(membership.shared)
}

pub fn Specimen.read_label(self, gazetteer: Gazetteer) -> Label {
  claim if @fully_honors_label(gazetteer) {
    result.is_fully_honored_by(gazetteer, @own, @displayed())
  }

  claim if @weakly_honors_label(gazetteer) {
    result.is_weakly_honored_by(gazetteer, @own, @displayed())
  }

  claim result.written == values_on(@label) and result.known.collector is none
  claim labels.is_loaded(
    gazetteer,
    :date,
    result.written,
    @own,
    @displayed(),
    @last_known,
    result.known,
  )
  claim labels.is_loaded(
    gazetteer,
    :place,
    result.written,
    @own,
    @displayed(),
    @last_known,
    result.known,
  )

  Label(gazetteer, values_on(@label), @own, @displayed(), @last_known)
}

// Whether what's saved of its label is what rules 7 and 8 ask for. What isn't saved always is.
pub spec fn Specimen.fully_honors_label(self, gazetteer: Gazetteer) -> Bool {
  (saved, shown) = (Label { written: values_on(@label), known: @last_known }, @displayed())
  (@last_known.date is none or saved.is_fully_honored_in(gazetteer, :date, @own.date, shown.date))
    and (@last_known.place is none
      or saved.is_fully_honored_in(gazetteer, :place, @own.place, shown.place))
}

// The same, for the part of those rules that outlasts a change to the gazetteer.
pub spec fn Specimen.weakly_honors_label(self, gazetteer: Gazetteer) -> Bool {
  (saved, shown) = (Label { written: values_on(@label), known: @last_known }, @displayed())
  (@last_known.date is none or saved.is_weakly_honored_in(gazetteer, :date, @own.date, shown.date))
    and (@last_known.place is none
      or saved.is_weakly_honored_in(gazetteer, :place, @own.place, shown.place))
}

// Returns the specimen once it's out of its event, or out of the group that it was proposed for.
pub fn Specimen.detached(self, gazetteer: Gazetteer) -> Specimen {
  claim result.displayed() == @displayed() and result.label == @label
  claim result.membership is none and result.is_detached
  claim if result.read_label(gazetteer) returns now { @read_label(gazetteer).is_kept_in(now) }
  claim result.fully_honors_label(gazetteer)
  claim if result.read_label(gazetteer) returns now {
    @read_label(gazetteer)
      .is_overruled_fairly(gazetteer, now, @displayed(), @displayed(), @displayed())
  }

  own = @displayed()
  last_known = @read_label(gazetteer).ungrouped(gazetteer, own, own).known
  Specimen { ..self, own, last_known, membership: none, is_detached: true }
}

// A detached specimen can be proposed again once it says something new.
pub fn Specimen.with_own(self, gazetteer: Gazetteer, own: Values) -> Specimen {
  proved require @membership is none
  claim result.displayed() == own and result.label == @label and result.membership is none
  claim result.fully_honors_label(gazetteer)
  claim if result.read_label(gazetteer) returns now {
    @read_label(gazetteer).is_overruled_fairly(gazetteer, now, own, @own, own)
  }

  // Correcting only its collector overrules nothing.
  claim if own.date == @own.date and own.place == @own.place {
    if result.read_label(gazetteer) returns now { @read_label(gazetteer).is_kept_in(now) }
  }

  last_known = @read_label(gazetteer).ungrouped(gazetteer, @own, own).known
  Specimen { ..self, own, last_known, is_detached: @is_detached and own == @own }
}

// Returns the specimen once the gazetteer has changed from `was` to `now`. If nothing is left of
// what was known of its label's place, that's worked out afresh.
pub fn Specimen.revised(self, was: Gazetteer, now: Gazetteer) -> Specimen {
  // Rule 11.
  claim result == Specimen { ..self, last_known: result.last_known }
  claim result.last_known == Values { ..@last_known, place: result.last_known.place }

  claim if @weakly_honors_label(was) { result.weakly_honors_label(now) }

  kept = @read_label(was).place_kept(was, now, @own.place, @displayed().place)
  if kept == @read_label(now).known.place { return self }
  Specimen { ..self, last_known: @last_known.with_value(:place, kept) }
}

// Returns a specimen's first values.
pub fn values_on(label: Values) -> Values {
  Values { collector: tidy(label.collector), place: tidy(label.place), date: tidy(label.date) }
}

fn tidy(text: Str?) -> Text? {
  trimmed = unicode.trim(try text)
  if trimmed.is_empty() { none } else { copy trimmed }
}
