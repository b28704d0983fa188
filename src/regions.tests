// A plain model of the gazetteer's rules. A place is a bit for each of its parts.
import ./gazetteer { Entry, Relation }
import ./specimen { Specimen }

const salem = 0b0001
const bend = 0b0010
const oregon = 0b0100
const usa = 0b1000

pub table Spot  | text: Str            | parts: Int {
  town          | "Salem"              | salem
  town_state    | "Salem, Oregon"      | salem + oregon
  town_country  | "USA: Salem"         | salem + usa
  in_full       | "Salem, Oregon, USA" | salem + oregon + usa
  other_town    | "Bend, Oregon"       | bend + oregon
  state         | "Oregon"             | oregon
  state_country | "Oregon, USA"        | oregon + usa
  country       | "USA"                | usa
}

pub table Saying   | place: Spot | relation: Relation | other: Spot {
  state_in_country | :state      | :within            | :country
  town_in_state    | :town       | :within            | :state
  same_town        | :town_state | :same_as           | :other_town
}

pub fn Saying.entry(self) -> Entry {
  Entry { place: @place.text, relation: @relation, other: @other.text }
}

pub fn parts_of(place: Str?) -> Int {
  text = place else return 0
  (Spot.all.first_where(spot => spot.text == text) else panic("it's in the table")).parts
}

fn has(whole: Int, parts: Int) -> Bool { (parts & ~whole) == 0 }

pub fn covers(said: [Saying], full: Int, vague: Int) -> Bool {
  var found = full
  for _ in said {
    for each in said {
      if has(found, each.place.parts) { found |= each.other.parts }
      if each.relation == :same_as and has(found, each.other.parts) { found |= each.place.parts }
    }
  }

  has(found, vague)
}

pub fn fit(said: [Saying], a: Int, b: Int) -> Bool { covers(said, a, b) or covers(said, b, a) }

// A specimen's places. `known` is what counts from its label, or 0 if that's overruled.
pub data Places { event_id: Int?, shared: Int, shown: Int, own: Int, label: Int, known: Int }

pub fn Places.new(found: Specimen, known: Str?) -> Places {
  Places {
    event_id: found.membership?.event_id,
    shared: parts_of(found.membership?.shared.place),
    shown: parts_of(found.displayed().place),
    own: parts_of(found.own.place),
    label: parts_of(found.label.place),
    known: parts_of(known),
  }
}

fn Places.all_known(self, said: [Saying]) -> List<Int> {
  [@shared, @shown, @known, if fit(said, @own, @shown) { @own } else { 0 }]
}

// Whether two places that are known in one event under `known_under` conflict under `said`.
pub fn has_conflict(specimens: [Places], known_under: [Saying], said: [Saying]) -> Bool {
  specimens.any(a => specimens.any(b => {
    a.event_id is not none
      and a.event_id == b.event_id
      and a.all_known(known_under).any(x => b.all_known(known_under).any(y => not fit(said, x, y)))
  }))
}

// Returns the places once the entries have been changed to these.
pub fn Places.under(self, said: [Saying]) -> Places {
  if @known != 0 and fit(said, @known, @shown) and covers(said, @known, @label) { return self }
  correction = if fit(said, @own, @shown) { @own } else { @shown }

  // A correction that completes the label takes its place, even if it has since been made vaguer.
  known = if covers(said, correction, @label) { correction } else { @label }
  Places {
    ..self,
    known: if fit(said, known, correction) and fit(said, known, @shown) { known } else { 0 },
  }
}

pub fn Places.is_overruled_in(self, now: Places) -> Bool { @known != 0 and now.known == 0 }
