import ./entries { no_entries }
import ./newcomers { accepted_as, newcomer, numbered }

fn group_of(shared: Values, labels: [Values]) -> Group { accepted_as(shared, numbered(labels)) }

fn on(date: Str) -> Values { Values { date } }
fn at(place: Str) -> Values { Values { place } }

test "a vague date doesn't bridge two conflicting ones" {
  (vague, twelfth, thirteenth) = (on("June 1923"), on("12.vi.1923"), on("13.vi.1923"))
  expect group_of(vague, [twelfth, vague]) succeeds
  expect group_of(vague, [vague, thirteenth]) succeeds
  expect group_of(vague, [twelfth, vague, thirteenth]) fails Conflict {
    field: :date,
    first: :specimen(1),
    second: :specimen(3),
  }
}

test "a vague place doesn't bridge two conflicting ones" {
  (first, vague, second) = each(
    ("Salem, Oregon", "Salem", "Salem, Mass."),
    ("Missouri", "Miss.", "Mississippi"),
    ("Tahoe, Calif.", "Tahoe, California, Nevada", "Tahoe, Nevada"),
    ("Oregon", "unknown", "Idaho"),
  )
  expect group_of(at(vague), [at(first), at(vague)]) succeeds
  expect group_of(at(vague), [at(first), at(vague), at(second)]) fails Conflict {
    field: :place,
    ..,
  }
}

test "a specimen keeps as exceptions what the shared values don't say" {
  shared = Values { collector: "John Smith", place: "Mount Hood, Oregon", date: "1923-06-12" }
  label = Values { collector: "A. Jones", place: "Timberline, Mt. Hood, Ore.", date: "June 1923" }
  group = group_of(shared, [label, Values { collector: "J. Smith", place: "Ore." }])
  expect group.members[0].exceptions == Values { ..label, date: none }
  expect group.members[1].exceptions == Values {}
}

test "a specimen keeps that it had other collectors" {
  label = Values { collector: "J. Smith et al." }
  expect group_of(Values { collector: "John Smith" }, [label]).members[0].exceptions == label
}

// The fewest people that each text could mean.
table Party  | text: Str                    | people: Int {
  alone      | "John Smith"                 | 1
  et_al      | "J. Smith et al."            | 2
  and_party  | "Smith, J., & party"         | 2
  pair       | "J. Smith & A. Jones"        | 2
  pair_et_al | "J. Smith, A. Jones, et al." | 3
  three      | "J. Smith; A. Jones; B. Lee" | 3
}

test "joining takes no collector from a specimen, and makes an exception only to keep one" {
  (event, own) = (each(Party.all), each(Party.all))
  shared = Values { collector: event.text }
  member = group_of(shared, [Values { collector: own.text }]).members[0]
  if event.people < own.people { expect member.displayed(shared).collector == some(own.text) }
  if event.people > own.people or event == own { expect member.exceptions == Values {} }
}

// `could_be` has a bit for each person that the text could mean: John, James and Jane Smith, John
// Stone, and Kim.
table Collector | text: Str      | could_be: Int {
  nobody        | "unknown"      | 0b11111
  initials      | "J.S."         | 0b11110
  j_smith       | "J. Smith"     | 0b11100
  ja_smith      | "Ja. Smith"    | 0b01100
  john          | "John Smith"   | 0b10000
  james         | "Smith, James" | 0b01000
  jas           | "Jas. Smith"   | 0b01000
  jane          | "Jane Smith"   | 0b00100
  stone         | "J. Stone"     | 0b00010
  kim           | "Kim"          | 0b00001
}

fn Collector.values(self) -> Values { Values { collector: @text } }

fn Collector.conflicts_with(self, other: Collector) -> Bool { (@could_be & other.could_be) == 0 }

test "a specimen that joins beside a conflicting collector never comes to mean more people" {
  (shared, own, other) = (each(Collector.all), each(Collector.all), each(Collector.all))
  empty = Group { shared: shared.values() }
  there = empty.joined_by(no_entries(), [newcomer(1, other.values())]).group
  excepted = empty.joined_by(no_entries(), [newcomer(1, Collector.nobody.values())]).group
    .with_exceptions(no_entries(), 1, other.values()).group
  alone = empty.joined_by(no_entries(), [newcomer(2, own.values())]).group.members[0]
  says_more = (shared.could_be & ~own.could_be) != 0
  is_respelled = shared == :jas and own == :james
  for (group, newcomers) in [
    (empty, [newcomer(1, other.values()), newcomer(2, own.values())][..]),
    (there, [newcomer(2, own.values())][..]),
    (excepted, [newcomer(2, own.values())][..]),
  ] {
    members = group.joined_by(no_entries(), newcomers).group.members
    expect members[..group.members.size] == group.members
    is_disputed = own.conflicts_with(other) and (says_more or is_respelled)
    expect members[1].exceptions == if is_disputed { own.values() } else { alone.exceptions }
  }
}

test "a label still counts if the shared value is made vaguer, but not if it's contradicted" {
  group = group_of(on("12 June 1923"), [on("12 June 1923")])
  august = newcomer(2, on("5 Aug 1923"))
  expect group.with_shared(no_entries(), on("1923")).group
    .joined_by(no_entries(), [august]) fails Conflict { .. }
  expect group.with_shared(no_entries(), on("Aug 1923")).group
    .joined_by(no_entries(), [august]) succeeds
}

fn merged(kept: Group, other: Group) -> Group { kept.merged_with(no_entries(), other).group }

fn corrected(group: Group, shared: Values) -> Group {
  group.with_shared(no_entries(), shared).group
}

fn with_added(group: Group, own: Values) -> Group {
  group.joined_by(no_entries(), [newcomer(9, own)]).group
}

// Its one specimen has a blank label, and had been given these values before it joined.
fn unlabeled(own: Values) -> Group { accepted_as(own, [newcomer(1, own, label: Values {})]) }

fn alone(label: Values) -> Group { group_of(label, [label]) }

test "a merged event takes only the values that it doesn't know" {
  other = Group { shared: Values { collector: "Kim", place: "Bend", date: "1924" } }
  kept = Values { collector: "Lee", place: "Salem", date: "1923" }
  blank = Values { collector: "anon.", place: "unknown", date: "s.d." }
  expect merged(Group { shared: kept }, other).shared == kept
  expect merged(Group { shared: each(Values {}, copy blank) }, other).shared == other.shared
  expect merged(Group { shared: blank }, Group { shared: Values {} }).shared == blank
}

test "a merge is refused for a conflict that neither event displays" {
  (twelfth, vague) = (on("12 June 1923"), each(on("June 1923"), Values {}))
  hiding = corrected(each(alone(twelfth), unlabeled(twelfth)), vague)
  rival = each(alone(on("13 June 1923")), corrected(unlabeled(on("13 June 1923")), vague))
  expect merged(hiding, rival) fails Conflict { field: :date, .. }
  expect merged(rival, hiding) fails Conflict { field: :date, .. }
  expect merged(hiding, alone(twelfth)) succeeds
}

test "an empty event's values only matter if the merged event has them" {
  (salem, empty) = (each(alone(at("Salem")), unlabeled(at("Salem"))), Group { shared: at("Bend") })
  expect merged(salem, empty) == salem
  expect merged(empty, salem) fails Conflict { field: :place, first: :event, second: :specimen(1) }
  expect merged(corrected(salem, Values {}), empty) fails Conflict { field: :place, .. }
}

test "a fuller place doesn't take a label's place by a merge" {
  (full, oregon) = (at("Salem, Oregon"), group_of(at("Salem, Oregon"), [at("Oregon")]))
  expect merged(oregon, group_of(full, [at("Salem")])) fails Conflict { .. }
  group = each(
    merged(alone(full), oregon),
    merged(alone(full), alone(at("Oregon"))),
    merged(group_of(Values {}, [Values {}]), oregon),
    merged(corrected(alone(at("Oregon")), Values {}), alone(full)),
  )
  expect with_added(group, at("Salem")) fails Conflict { .. }
}

test "what a moved specimen displayed, or had joined with, is still known" {
  (full, short) = (at("Missouri"), at("Miss."))
  other = each(
    group_of(full, [short]),
    group_of(full, [Values {}]),
    corrected(unlabeled(full), short),
    corrected(unlabeled(full), at("Jackson, Miss.")),
    corrected(unlabeled(full), Values {}),
    corrected(alone(at("Mississippi")), full),
  )
  group = merged(alone(short), other)
  expect with_added(group, at("Mississippi")) fails Conflict { .. }
  expect with_added(group, full) succeeds
}

test "so is its collector's name in full" {
  (jane, short) = (Collector.jane.values(), Collector.j_smith.values())
  group = merged(alone(short), each(group_of(short, [jane]), group_of(jane, [short])))
  expect group.members.all(member => member.exceptions == Values {})
  expect with_added(group, Collector.john.values()).members[2].exceptions == Collector.john.values()
}

test "removing a moved specimen's exception brings back the label that it overruled" {
  june = on("June 1923")
  other =
    group_of(june, [on("13 June 1923")]).with_exceptions(no_entries(), 1, on("12 June 1923")).group
  group = merged(with_added(Group { shared: june }, on("12 June 1923")), other)
  expect not group.members[1].label.counts(:date)
  expect group.with_exceptions(no_entries(), 1, Values {}) fails Conflict { .. }
}
