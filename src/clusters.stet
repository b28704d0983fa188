// A group that's being put together for a proposal. It only takes specimens that fit all of it.
part ambiguity, proofs/clusters

import ./facts { Fact, Field }
import ./gazetteer { Gazetteer }
import ./grouping { Group, Newcomer }
import ./outlines { Outline }
import ./specimen { Values }

data Reading { collector: Fact, place: Fact, date: Fact }

fn reading_of(gazetteer: Gazetteer, values: Values) -> Reading {
  claim result.date == facts.read(gazetteer, :date, values.date)
  claim result.place == facts.read(gazetteer, :place, values.place)

  Reading {
    collector: facts.read(gazetteer, :collector, values.collector),
    place: facts.read(gazetteer, :place, values.place),
    date: facts.read(gazetteer, :date, values.date),
  }
}

// Dates come first, since they're the quickest to compare.
fn compatible(a: Reading, b: Reading) -> Bool {
  facts.compatible(a.date, b.date)
    and facts.compatible(a.place, b.place)
    and facts.compatible(a.collector, b.collector)
}

// How many of the three values both give.
fn known_to_both(a: Reading, b: Reading) -> Int {
  one_if_known(a.collector, b.collector)
    + one_if_known(a.place, b.place)
    + one_if_known(a.date, b.date)
}

fn one_if_known(a: Fact, b: Fact) -> Int {
  if a is :unknown or b is :unknown { 0 } else { 1 }
}

// The specimens that display exactly the same text, and whose labels add the same to it. They're
// always proposed together.
pub type Wording {
  pub readonly values: Values,
  pub readonly specimen_ids: List<Int>,
  reading: Reading,
  outline: Outline,
  label: Box<Labeled>?,  // What their labels say, unless that's just what they display.
  pub readonly is_ambiguous: Bool = false,  // sorting.stet says what that leads to.
}

pub spec fn Wording.is_read_with(self, gazetteer: Gazetteer) -> Bool {
  @reading.date == facts.read(gazetteer, :date, @values.date)
    and @reading.place == facts.read(gazetteer, :place, @values.place)
    and @labeled().date == facts.read(gazetteer, :date, @labeled_values().date)
    and @labeled().place == facts.read(gazetteer, :place, @labeled_values().place)
}

data Labeled { values: Values, reading: Reading }

// `labeled` is `values`, with the date and the place that are known from the labels.
pub fn Wording.new(
  gazetteer: Gazetteer,
  values: Values,
  labeled: Values,
  specimen_ids: [Int],
) -> Wording {
  claim result.is_read_with(gazetteer) and result.labeled() == reading_of(gazetteer, labeled)
  claim result.values == values and result.labeled_values() == labeled
  claim result.specimen_ids == specimen_ids

  label = if labeled == values {
    none
  } else {
    some(Box.of(Labeled { values: labeled, reading: reading_of(gazetteer, labeled) }))
  }

  reading = reading_of(gazetteer, values)
  Wording { values, specimen_ids, outline: Outline(reading.date, reading.place), reading, label }
}

fn Wording.labeled(self) -> read Reading {
  if @label is some(label) { label.value.reading } else { @reading }
}

pub fn Wording.labeled_values(self) -> read Values {
  if @label is some(label) { label.value.values } else { @values }
}

pub spec fn Wording.stands_for(self, gazetteer: Gazetteer, new: Newcomer) -> Bool {
  @is_read_with(gazetteer)
    and @values == new.own
    and @labeled_values() == new.label.known.over(new.own)
}

// Whether this fits both what the specimens display and what their labels say.
fn Wording.allows(self, other: Reading) -> Bool {
  compatible(other, @reading) and (@label is none or compatible(other, @labeled()))
}

// A correction never leaves this false, but another program's write could.
pub fn Wording.agrees_with_labels(self) -> Bool {
  @label is none or compatible(@reading, @labeled())
}

// Higher for a wording that says more.
pub fn Wording.detail(self) -> (Int, Int, Int, Int, Int, Int) {
  Reading { collector, place, date } = @reading
  date_detail = if date is :unknown { Int.min_value() } else { date.detail() }
  (
    known_to_both(@reading, @reading),
    date_detail,
    place.size(),
    place.detail(),
    collector.size(),
    collector.detail(),
  )
}

// Having no conflict isn't evidence of one event, or a blank label would fit everything. Two of the
// three values have to match.
const values_needed = 2

pub fn Wording.says_enough(self) -> Bool { known_to_both(@reading, @reading) >= values_needed }

pub spec fn times_listed(wordings: [Wording], id: Int) -> Int {
  claim result >= 0

  wordings.sum(wording => wording.specimen_ids.count_of(id))
}

// What a wording has to fit to join an event.
data EventFacts { dates: List<Fact> = [], places: List<Fact> = [], collectors: List<Fact> = [] }

pub type Cluster {
  // The event that the wordings would join, unless they'd be a new one.
  pub readonly event_id: Int?,
  pub readonly wordings: List<Wording> = [],
  founder: Wording,  // The event's shared values, or the first wording.
  in_event: EventFacts = EventFacts {},
}
  // No two specimens of a proposal conflict.
  claim every a in @wordings {
    every b in @wordings { a == b or have_no_conflict(a, b) }
  }

  // Nor does any of them conflict with the event.
  claim every wording in @wordings { @in_event.allows(wording) }

spec fn agree_on_date_and_place(a: Reading, b: Reading) -> Bool {
  facts.compatible(a.date, b.date) and facts.compatible(a.place, b.place)
}

spec fn have_no_conflict(a: Wording, b: Wording) -> Bool {
  opaque
  agree_on_date_and_place(a.reading, b.reading)
    and agree_on_date_and_place(a.reading, b.labeled())
    and agree_on_date_and_place(a.labeled(), b.labeled())
}

fn Wording.fits(self, other: Wording) -> Bool {
  @allows(other.reading) and (other.label is none or @allows(other.labeled()))
}

// Whether the two could be a group by themselves.
fn Wording.matches(self, other: Wording) -> Bool {
  @fits(other) and known_to_both(@reading, other.reading) >= values_needed
}

pub fn Cluster.founded_by(wording: Wording) -> Cluster {
  claim result.event_id is none and result.wordings == [wording]

  Cluster { event_id: none, wordings: [wording], founder: wording }
}

// Returns none if the event already holds a conflict, since nothing could be added to it.
pub fn Cluster.for_event(gazetteer: Gazetteer, event_id: Int, group: Group) -> Cluster? {
  claim if result is some(cluster) {
    cluster.event_id == event_id
      and cluster.wordings.is_empty()
      and cluster.is_for(gazetteer, group)
  }

  in_event = EventFacts {
    dates: try known_facts(gazetteer, group, :date),
    places: try known_facts(gazetteer, group, :place),
    collectors: undisputed_collectors(gazetteer, group),
  }

  Cluster { event_id, founder: Wording(gazetteer, group.shared, group.shared, []), in_event }
}

// Returns none if two of them conflict.
fn known_facts(gazetteer: Gazetteer, group: Group, field: Field) -> List<Fact>? {
  claim if result is some(found) { has_all_known(gazetteer, found, group, field) }

  all_known = group.known(gazetteer, field)
  texts = Set.of(all_known.map(each => each.text)).keys()
  known = texts.map(text => facts.read(gazetteer, field, text))
  for at, fact in known {
    if not known[..at].all(other => facts.compatible(fact, other)) { return none }
  }

  prove every each in all_known { known.has(facts.read(gazetteer, field, each.text)) }
  known
}

// A curator may group collectors that differ, and nothing could fit all of those. So this leaves
// out any that conflict with the event's, and then any that conflict with one another.
fn undisputed_collectors(gazetteer: Gazetteer, group: Group) -> List<Fact> {
  shared = facts.read(gazetteer, :collector, group.shared.collector)
  fitting = Set.of(group.known(gazetteer, :collector).map(each => each.text))
    .map(text => facts.read(gazetteer, :collector, text))
    .filter(fact => facts.compatible(shared, fact))
  fitting.filter(fact => fitting.all(other => facts.compatible(fact, other)))
}

// Sorting asks this of nearly every cluster for each wording, and most end at their outlines.
pub inline fn Cluster.fits(self, wording: Wording) -> Bool {
  @attracts(wording) and @wordings.all(other => wording.fits(other)) and @in_event.allows(wording)
}

// Whether there's evidence that the wording belongs here, which is that it matches the founder.
//
// A founder that's given up as uncertain still attracts others. But it mustn't count as a group
// that an ambiguous wording fits, so that one goes by the first wording that's still here.
inline fn Cluster.attracts(self, wording: Wording) -> Bool {
  if wording.is_ambiguous and @event_id is none {
    @wordings.first() is some(first)
      and wording.outline.might_fit(first.outline)
      and wording.matches(first)
  } else {
    wording.outline.might_fit(@founder.outline) and wording.matches(@founder)
  }
}

fn EventFacts.allows(self, wording: Wording) -> Bool {
  @agrees_with(wording.reading) and (wording.label is none or @agrees_with(wording.labeled()))
}

fn EventFacts.agrees_with(self, reading: Reading) -> Bool {
  @dates.all(date => facts.compatible(date, reading.date))
    and @places.all(place => facts.compatible(place, reading.place))
    and @collectors.all(collector => facts.compatible(collector, reading.collector))
}

pub fn Cluster.add(edit self, wording: Wording) {
  proved require @fits(wording)
  claim @wordings == old @wordings + [wording] and @has_event_of(old self)

  prove every other in @wordings {
    have_no_conflict(other, wording) and have_no_conflict(wording, other)
  } by {
    fitting_wordings_agree(other, wording)
  }

  @wordings.push(wording)
}

// Whether the wording could belong here, and would then gain something that it doesn't say.
pub fn Cluster.could_complete(self, wording: Wording) -> Bool {
  @fits(wording) and not (wording.covers(@founder.reading) and wording.covers(@founder.labeled()))
}

fn Wording.covers(self, other: Reading) -> Bool {
  (facts.covers(@reading.date, other.date) or facts.covers(@labeled().date, other.date))
    and (facts.covers(@reading.place, other.place) or facts.covers(@labeled().place, other.place))
    and facts.covers(@reading.collector, other.collector)
}

// Takes these wordings out, and returns them.
pub fn Cluster.take_out(edit self, leaving: [Wording]) -> List<Wording> {
  claim @has_event_of(old self) and is_permutation(@wordings + result, old @wordings)

  ids = Set.of(leaving.map(wording => wording.specimen_ids))
  var kept = List<Wording>(), taken = List<Wording>()
  for at, wording in @wordings {
    invariant is_permutation(kept + taken, @wordings[..at])

    if ids.has(wording.specimen_ids) { taken.push(wording) } else { kept.push(wording) }
  }

  @wordings = kept
  taken
}
