// A group that's being put together for a proposal. It only takes specimens that fit all of it.
import ./facts { Fact }
import ./grouping { Group }
import ./specimen { Values }

data Reading { collector: Fact, place: Fact, date: Fact }

fn reading_of(values: Values) -> Reading {
  Reading {
    collector: facts.read(:collector, values.collector),
    place: facts.read(:place, values.place),
    date: facts.read(:date, values.date),
  }
}

// Dates come first, since they're the quickest to compare.
fn compatible(a: Reading, b: Reading) -> Bool {
  facts.compatible(a.date, b.date)
    and facts.compatible(a.place, b.place)
    and facts.compatible(a.collector, b.collector)
}

// How many of the three values both give.
fn known_to_both(a: Reading, b: Reading) -> Int {
  one_if_known(a.collector, b.collector)
    + one_if_known(a.place, b.place)
    + one_if_known(a.date, b.date)
}

fn one_if_known(a: Fact, b: Fact) -> Int {
  if a is :unknown or b is :unknown { 0 } else { 1 }
}

// The specimens that display exactly the same text, and whose labels add the same to it. They're
// always proposed together.
pub type Wording {
  pub readonly values: Values,
  pub readonly specimen_ids: List<Int>,
  reading: Reading,
  label: Box<Reading>?,  // What their labels say, unless that's just what they display.
}
  claim @reading.date == facts.read(:date, @values.date)
  claim @reading.place == facts.read(:place, @values.place)

// `labeled` is `values`, with the date and the place that are known from the labels.
pub fn Wording.new(values: Values, labeled: Values, specimen_ids: [Int]) -> Wording {
  claim result.labeled() == reading_of(labeled)

  label = if labeled == values { none } else { some(Box.of(reading_of(labeled))) }
  Wording { values, specimen_ids, reading: reading_of(values), label }
}

fn Wording.labeled(self) -> read Reading {
  if @label is some(label) { label.value } else { @reading }
}

// Whether this fits both what the specimens display and what their labels say.
fn Wording.allows(self, other: Reading) -> Bool {
  compatible(other, @reading) and (@label is none or compatible(other, @labeled()))
}

// Higher for a wording that says more.
pub fn Wording.detail(self) -> (Int, Int, Int, Int, Int, Int) {
  Reading { collector, place, date } = @reading
  date_detail = if date is :unknown { Int.min_value() } else { date.detail() }
  (
    known_to_both(@reading, @reading),
    date_detail,
    place.size(),
    place.detail(),
    collector.size(),
    collector.detail(),
  )
}

// Having no conflict isn't evidence of one event, or a blank label would fit everything. Two of the
// three values have to match.
const values_needed = 2

pub fn Wording.says_enough(self) -> Bool { known_to_both(@reading, @reading) >= values_needed }

pub type Cluster {
  // The event that the wordings would join, unless they'd be a new one.
  pub readonly event_id: Int?,
  pub readonly wordings: List<Wording> = [],
  founder: Wording,           // The event's shared values, or the first wording.
  in_event: List<Fact> = [],  // The event's known dates and places.
}
  // No two specimens of a proposal conflict.
  claim every a in @wordings {
    every b in @wordings { a == b or have_no_conflict(a, b) }
  }

spec fn agree_on_date_and_place(a: Reading, b: Reading) -> Bool {
  facts.compatible(a.date, b.date) and facts.compatible(a.place, b.place)
}

spec fn have_no_conflict(a: Wording, b: Wording) -> Bool {
  opaque
  agree_on_date_and_place(a.reading, b.reading)
    and agree_on_date_and_place(a.reading, b.labeled())
    and agree_on_date_and_place(a.labeled(), b.labeled())
}

proof fn fitting_wordings_agree(a: Wording, b: Wording) {
  require b.fits(a)
  claim have_no_conflict(a, b) and have_no_conflict(b, a)
}

fn Wording.fits(self, other: Wording) -> Bool {
  @allows(other.reading) and (other.label is none or @allows(other.labeled()))
}

pub fn Cluster.founded_by(wording: Wording) -> Cluster {
  Cluster { event_id: none, wordings: [wording], founder: wording }
}

// Returns none if the event already holds a conflict, since nothing could be added to it.
pub fn Cluster.for_event(event_id: Int, group: Group) -> Cluster? {
  var in_event = List<Fact>()
  for field in [facts.Field.date, :place] {
    texts = Set.of(group.known(field).map(each => each.text)).keys()
    known = texts.map(text => facts.read(field, text))
    for at, fact in known {
      if not known[..at].all(other => facts.compatible(fact, other)) { return none }
    }

    in_event.append(known)
  }

  Cluster { event_id, founder: Wording(group.shared, group.shared, []), in_event }
}

pub fn Cluster.fits(self, wording: Wording) -> Bool {
  wording.fits(@founder)
    and known_to_both(@founder.reading, wording.reading) >= values_needed
    and @wordings.all(other => wording.fits(other))
    and @event_allows(wording.reading)
    and (wording.label is none or @event_allows(wording.labeled()))
}

fn Cluster.event_allows(self, reading: Reading) -> Bool {
  @in_event.all(
    fact => facts.compatible(fact, if fact is :date(_) { reading.date } else { reading.place })
  )
}

pub fn Cluster.add(edit self, wording: Wording) {
  proved require @fits(wording)

  prove every other in @wordings {
    have_no_conflict(other, wording) and have_no_conflict(wording, other)
  } by {
    fitting_wordings_agree(other, wording)
  }

  @wordings.push(wording)
}

// Whether the wording could belong here, and would then gain something that it doesn't say.
pub fn Cluster.could_complete(self, wording: Wording) -> Bool {
  @fits(wording) and not (wording.covers(@founder.reading) and wording.covers(@founder.labeled()))
}

fn Wording.covers(self, other: Reading) -> Bool {
  (facts.covers(@reading.date, other.date) or facts.covers(@labeled().date, other.date))
    and (facts.covers(@reading.place, other.place) or facts.covers(@labeled().place, other.place))
    and facts.covers(@reading.collector, other.collector)
}

pub fn Cluster.remove(edit self, wording: Wording) { @wordings.retain(each => each != wording) }
