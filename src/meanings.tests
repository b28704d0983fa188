// What a few dates and places mean, so that tests needn't ask the code that reads them.
import ./entries { no_entries }
import ./specimen { Specimen, Values }

// `could_be` has a bit for each day, or each town, that the text could mean.
pub table Day | text: Str    | could_be: Int {
  blank       | "s.d."       | 0b1111
  year        | "1923"       | 0b0111
  month       | "June 1923"  | 0b0011
  twelfth     | "12.vi.1923" | 0b0001
  thirteenth  | "1923-06-13" | 0b0010
  next_year   | "1924"       | 0b1000
}

pub table Town | text: Str      | could_be: Int {
  blank        | "no locality"  | 0b1111
  oregon       | "Oregon"       | 0b0011
  salem        | "Salem"        | 0b0101
  salem_oregon | "Salem, Ore."  | 0b0001
  bend         | "Bend, OR"     | 0b0010
  salem_mass   | "Salem, Mass." | 0b0100
}

const anything = 0b1111

pub data Meaning { days: Int, towns: Int }

pub fn Meaning.new(values: Values) -> Meaning {
  Meaning { days: day_named(values.date).could_be, towns: town_named(values.place).could_be }
}

fn day_named(date: Str?) -> Day {
  text = date else return :blank
  Day.all.first_where(day => day.text == text) else panic("it's in the table")
}

fn town_named(place: Str?) -> Town {
  text = place else return :blank
  match text {
    // What's known from the label "Oregon" keeps its spelling.
    "salem, oregon" => :salem_oregon
    "bend, oregon" => :bend
    else => Town.all.first_where(town => town.text == text) else panic("it's in the table")
  }
}

fn is_within(part: Int, whole: Int) -> Bool { (part & ~whole) == 0 }

// With no entries, "Salem" and "Oregon" conflict, though they could be one town.
fn fit(a: Int, b: Int) -> Bool { is_within(a, b) or is_within(b, a) }

pub fn Meaning.is_within(self, other: Meaning) -> Bool {
  is_within(@days, other.days) and is_within(@towns, other.towns)
}

pub fn fit_together(group: [Meaning]) -> Bool {
  group.all(a => group.all(b => fit(a.days, b.days) and fit(a.towns, b.towns)))
}

// Whether some one day and town is true of them all.
pub fn could_all_be_one(group: [Meaning]) -> Bool {
  var (days, towns) = (anything, anything)
  for each in group { (days, towns) = (days & each.days, towns & each.towns) }
  days != 0 and towns != 0
}

// Blanks each of a label's values that the correction contradicts. One that only makes the specimen
// vaguer contradicts nothing.
pub fn Meaning.after_correction(self, before: Meaning, shown: Meaning) -> Meaning {
  Meaning {
    days: if fit(@days, shown.days) or is_within(before.days, shown.days) {
      @days
    } else {
      anything
    },
    towns: if fit(@towns, shown.towns) or is_within(before.towns, shown.towns) {
      @towns
    } else {
      anything
    },
  }
}

// `undisputed` is what the specimen's label says that no correction has contradicted.
pub fn expect_label_counts(found: Specimen, undisputed: Meaning) {
  (label, shown) = (Meaning(found.label), Meaning(found.displayed()))
  known = Meaning(found.read_label(no_entries()).known)
  expect known.is_within(undisputed) and fit_together([known, shown])
  if found.membership is none {
    expect is_known_when_loose(known.days, label.days, shown.days)
    expect is_known_when_loose(known.towns, label.towns, shown.towns)
  }
}

// What it displays, what's known from its label, and what it joined with unless that's
// contradicted.
pub fn all_known(found: Specimen) -> List<Meaning> {
  (shown, own) = (Meaning(found.displayed()), Meaning(found.own))
  standing = Meaning {
    days: if fit(own.days, shown.days) { own.days } else { anything },
    towns: if fit(own.towns, shown.towns) { own.towns } else { anything },
  }

  [shown, standing, Meaning(found.read_label(no_entries()).known)]
}

// The shared values once two events are merged.
pub fn merged(kept: Values, other: Values) -> Values {
  (first, second) = (Meaning(kept), Meaning(other))
  Values {
    collector: kept.collector else other.collector,
    place: if first.towns == anything and second.towns != anything {
      other.place
    } else {
      kept.place
    },
    date: if first.days == anything and second.days != anything { other.date } else { kept.date },
  }
}

// Whether a day or a town that was known from the label has stopped being known.
pub fn is_overruled(was: Specimen, now: Specimen) -> Bool {
  (before, after) =
    (Meaning(was.read_label(no_entries()).known), Meaning(now.read_label(no_entries()).known))
  (before.days != anything and after.days == anything)
    or (before.towns != anything and after.towns == anything)
}

// A label that fits counts, with whatever completes it. One that doesn't is overruled, unless both
// are parts of what it was once completed to.
fn is_known_when_loose(known: Int, label: Int, shown: Int) -> Bool {
  if label == anything { return known == anything }
  known == (label & shown) or (known == anything and not fit(label, shown))
}
