// A group that's being put together for a proposal. It only takes specimens that fit all of it.
import ./facts { Fact }
import ./grouping { Group }
import ./specimen { Values }

data Reading { collector: Fact, place: Fact, date: Fact }

fn reading_of(values: Values) -> Reading {
  Reading {
    collector: facts.read(:collector, values.collector),
    place: facts.read(:place, values.place),
    date: facts.read(:date, values.date),
  }
}

// Dates come first, since they're the quickest to compare.
fn compatible(a: Reading, b: Reading) -> Bool {
  facts.compatible(a.date, b.date)
    and facts.compatible(a.place, b.place)
    and facts.compatible(a.collector, b.collector)
}

// How many of the three values both give.
fn known_to_both(a: Reading, b: Reading) -> Int {
  one_if_known(a.collector, b.collector)
    + one_if_known(a.place, b.place)
    + one_if_known(a.date, b.date)
}

fn one_if_known(a: Fact, b: Fact) -> Int {
  if a is :unknown or b is :unknown { 0 } else { 1 }
}

// The specimens that display exactly the same text. They're always proposed together.
pub type Wording {
  pub readonly values: Values,
  pub readonly specimen_ids: List<Int>,
  reading: Reading,
}
  claim @reading.date == facts.read(:date, @values.date)
  claim @reading.place == facts.read(:place, @values.place)

pub fn Wording.new(values: Values, specimen_ids: [Int]) -> Wording {
  Wording { values, specimen_ids, reading: reading_of(values) }
}

// Higher for a wording that says more.
pub fn Wording.detail(self) -> (Int, Int, Int, Int, Int, Int) {
  Reading { collector, place, date } = @reading
  date_detail = if date is :unknown { Int.min_value() } else { date.detail() }
  (
    known_to_both(@reading, @reading),
    date_detail,
    place.size(),
    place.detail(),
    collector.size(),
    collector.detail(),
  )
}

// Having no conflict isn't evidence of one event, or a blank label would fit everything. Two of the
// three values have to match.
const values_needed = 2

pub fn Wording.says_enough(self) -> Bool { known_to_both(@reading, @reading) >= values_needed }

pub type Cluster {
  // The event that the wordings would join, unless they'd be a new one.
  pub readonly event_id: Int?,
  pub readonly wordings: List<Wording> = [],
  founder: Reading,           // The event's shared values, or the first wording's.
  in_event: List<Fact> = [],  // The event's known dates and places.
}
  // No two specimens of a proposal conflict.
  claim every a in @wordings {
    every b in @wordings { agree_on_date_and_place(a.reading, b.reading) }
  }

spec fn agree_on_date_and_place(a: Reading, b: Reading) -> Bool {
  opaque
  facts.compatible(a.date, b.date) and facts.compatible(a.place, b.place)
}

proof fn compatible_readings_agree(a: Reading, b: Reading) {
  require compatible(a, b)
  claim agree_on_date_and_place(a, b)
    and agree_on_date_and_place(b, a)
    and agree_on_date_and_place(b, b)
}

pub fn Cluster.founded_by(wording: Wording) -> Cluster {
  Cluster { event_id: none, wordings: [wording], founder: wording.reading }
}

pub fn Cluster.for_event(event_id: Int, group: Group) -> Cluster {
  in_event = [facts.Field.date, :place].flat_map(field => {
    Set.of(group.known(field).map(known => known.text)).keys().map(text => facts.read(field, text))
  })

  Cluster { event_id, founder: reading_of(group.shared), in_event }
}

pub fn Cluster.fits(self, wording: Wording) -> Bool {
  reading = wording.reading
  compatible(@founder, reading)
    and known_to_both(@founder, reading) >= values_needed
    and @wordings.all(other => compatible(other.reading, reading))
    and @in_event.all(
      fact => facts.compatible(fact, if fact is :date(_) { reading.date } else { reading.place })
    )
}

pub fn Cluster.add(edit self, wording: Wording) {
  proved require @fits(wording)

  proof compatible_readings_agree(@founder, wording.reading)

  @wordings.push(wording)
}

// Whether the wording could belong here, and would then gain something that it doesn't say.
pub fn Cluster.could_complete(self, wording: Wording) -> Bool {
  @fits(wording)
    and not (facts.covers(wording.reading.date, @founder.date)
      and facts.covers(wording.reading.place, @founder.place)
      and facts.covers(wording.reading.collector, @founder.collector))
}

pub fn Cluster.remove(edit self, wording: Wording) {
  @wordings.retain(each => each.values != wording.values)
}
