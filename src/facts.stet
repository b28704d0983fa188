// What a text says about a collector, a place or a date, so that the three can be handled alike.
import json { Json }
import ./collectors
import ./dates
import ./gazetteer { Gazetteer }
import ./places
import ./words { Sense }

pub type Field = collector | place | date
pub Field is Json

pub type Fact = unknown | collector(collectors.Team) | place(places.Place) | date(dates.Date)

// A label may say anything, and every request for proposals reads them all.
pub fn read(gazetteer: Gazetteer, field: Field, text: Str?) -> Fact {
  claim never panics

  match take as_written(field, text) {
    :place(place) => :place(gazetteer.applied_to(place))
    other => other
  }
}

// Whether the text says anything, which the gazetteer has no bearing on.
pub fn is_given(field: Field, text: Str?) -> Bool { as_written(field, text) is not :unknown }

fn as_written(field: Field, text: Str?) -> Fact {
  claim never panics

  given = text else return :unknown
  match field {
    :collector => :collector(collectors.read(given) else return :unknown)
    :place => :place(places.read(given) else return :unknown)
    :date => :date(dates.read(given) else return :unknown)
  }
}

// Whether the two could describe one collecting event. This isn't transitive, since "June 1923" is
// compatible with both the 12th and the 13th. So a group has to compare every pair.
pub fn compatible(a: Fact, b: Fact) -> Bool {
  match (a, b) {
    (:unknown, _) | (_, :unknown) => true
    (:collector(x), :collector(y)) => collectors.compatible(x, y)
    (:place(x), :place(y)) => places.compatible(x, y)
    (:date(x), :date(y)) => dates.compatible(x, y)
    else => false
  }
}

// Whether two texts could describe one collecting event.
pub fn agree(gazetteer: Gazetteer, field: Field, a: Text?, b: Text?) -> Bool {
  claim result == compatible(read(gazetteer, field, a), read(gazetteer, field, b))
  claim if a is none or b is none { result }

  a == b or compatible(read(gazetteer, field, a), read(gazetteer, field, b))
}

// It makes no difference which of two labels is looked at first.
pub proof fn order_is_ignored(a: Fact, b: Fact) { claim compatible(a, b) == compatible(b, a) }

// Whether `full` agrees with `vague`, and says at least as much.
pub fn covers(full: Fact, vague: Fact) -> Bool {
  compatible(full, vague) and match (full, vague) {
    (_, :unknown) => true
    (:collector(x), :collector(y)) => x.covers(y)
    (:place(x), :place(y)) => x.covers(y)
    (:date(x), :date(y)) => x.covers(y)
    else => false
  }
}

pub fn Fact.is_abbreviated(self) -> Bool {
  match self {
    :collector(team) => team.is_abbreviated()
    :place(place) => place.is_abbreviated()
    :unknown | :date(_) => false
  }
}

// What `other` has in place of this one's abbreviations.
pub fn Fact.senses_in(self, other: Fact) -> List<Sense> {
  match (self, other) {
    (:collector(x), :collector(y)) => x.senses_in(y)
    (:place(x), :place(y)) => x.senses_in(y)
    else => []
  }
}

// How many things it names: the people in a team, or the parts of a place.
pub fn Fact.size(self) -> Int {
  match self {
    :unknown => 0
    :collector(team) => team.size()
    :place(place) => place.part_count()
    :date(_) => 1
  }
}

// Among a field's facts of one size, this is higher for one that's more precise or less
// abbreviated.
pub fn Fact.detail(self) -> Int {
  match self {
    :unknown => 0
    :collector(team) => team.letter_count()
    :place(place) => place.letter_count()
    :date(date) => -date.vagueness()
  }
}
