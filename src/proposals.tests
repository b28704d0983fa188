import ./entries { entries_of, no_entries }
import ./newcomers { accepted_as, numbered }

fn loose(labels: [(Str, Str, Str)]) -> List<Newcomer> {
  numbered(labels.map(((collector, place, date)) => Values { collector, place, date }))
}

fn ids(wordings: [Wording]) -> List<Int> {
  wordings.flat_map(wording => wording.specimen_ids).sorted()
}

const everything = Wanted { limit: 100, includes_uncertain: true }

// Each proposal's specimens, and after a question mark those that are uncertain.
fn proposed(labels: [(Str, Str, Str)], entries: Str = "") -> Text {
  propose(Gazetteer(entries_of(entries)), loose(labels), Map(), everything)
    .map(proposal => "{ids(proposal.wordings)}?{ids(proposal.uncertain)}")
    .join(" ")
}

test "labels that differ by abbreviations and partial dates are proposed together" {
  expect proposed([
    ("J. Smith", "Mt. Hood", "1923"),
    ("Smith, John", "Mount Hood, Oregon", "12 June 1923"),
    ("A. Jones", "Mount Hood, Oregon", "12 June 1923"),
    ("", "Mt. Hood, Ore.", "12.vi.23"),
    ("J. Smith", "Mt. Hood", "1924"),
    ("J. Smith", "Mt. Hood", "1924"),
    ("J. Smith", "", ""),
    ("", "", ""),
    ("", "", ""),
  ]) == "[1, 2]?[4] [3]?[4] [5, 6]?[]"
}

test "a vague label that fits two conflicting ones is left for the curator" {
  (vague, first, second) = each(
    (
      ("Lee", "Salem", "June 1923"),
      ("Lee", "Salem", "12 June 1923"),
      ("Lee", "Salem", "13 June 1923"),
    ),
    (("Lee", "Salem", ""), ("Lee", "Salem", "1923"), ("Lee", "Salem", "1950")),
    (("Lee", "Miss.", "1923"), ("Lee", "Missouri", "1923"), ("Lee", "Mississippi", "1923")),
    (("J. Lee", "Salem", "1923"), ("Jo Lee", "Salem", "1923"), ("Jan Lee", "Salem", "1923")),
    (
      ("Lee", "Ohio", "12 June 1923"),
      ("Lee", "Salem, Ohio", "1923"),
      ("Lee", "Lima, Ohio", "1923"),
    ),
  )
  expect proposed([vague, first, second, first]) == "[2, 4]?[1] [3]?[1]"
}

test "a label is uncertain if two groups spell out one of its abbreviations, and only then" {
  entries =
    "Hinds Co. < Mississippi | NT = Northern Territory | NT = Northwest Territories | BC = Baja"
  (short, first, second, wanted) = each(
    ("Jackson Miss.", "Jackson, Mississippi", "Jackson, Missouri", "[2]?[1] [3]?[1]"),
    ("Jackson, Miss.", "Mississippi", "Missouri", "[2]?[1] [3]?[1]"),
    ("Jackson, Miss.", "Jackson, Hinds Co.", "Jackson, MO", "[2]?[1] [3]?[1]"),
    ("Elk, NT", "Elk, Northern Territory", "Elk, Northwest Territories", "[2]?[1] [3]?[1]"),
    ("Elk, BC", "Elk, Baja", "Elk, British Columbia", "[2]?[1] [3]?[1]"),
    ("Mt. Hood, Ore.", "Mount Hood", "Oregon", "[1, 2]?[]"),
    ("Salem, Oregon", "Oregon", "Salem", "[1, 2]?[]"),
  )

  labels = [
    ("Lee", short, "12 June 1923"),
    ("Lee", first, "June 1923"),
    ("Lee", second, "June 1923"),
  ]
  expect proposed(labels, entries) == wanted
}

test "places that imply each other's parts are proposed together, but not just for their region" {
  entries = "Salem < Marion Co. | Marion County < Oregon | Bend < Oregon | Oregon < USA"
  labels = ["Salem, OR", "USA: Salem", "Bend", "Oregon, USA"].map(place => ("Lee", place, "1923"))
  expect proposed(labels) == ""
  expect proposed(labels, entries) == "[1, 2]?[4] [3]?[4]"
}

test "saying that a value isn't known is no evidence of one event" {
  label = each(
    ("Lee", "unknown locality", ""),
    ("unknown collector", "Salem", ""),
    ("leg. unknown", "Salem", ""),
    ("Lee", "", "unknown date"),
    ("Lee", "", "nd"),
  )
  expect proposed([label, label]) == ""
}

test "a list of initials is proposed with each of the people that it names" {
  (label, wanted) = each(
    ("J., A. & B. Smith", "John Smith, Ann Smith, Bo Smith"),
    ("Smith, J., A. Jones & B. Lee", "John Smith, Al Jones"),
  )
  fitting = ["John Smith", "Ann Smith", "Bo Smith", "Al Jones"].filter(other => {
    proposed([(label, "Salem", "1923"), (other, "Salem", "1923")]) == "[1, 2]?[]"
  })

  expect fitting.join(", ") == wanted
}

test "no more proposals are made than are wanted" {
  labels = ["1921", "1922", "1922", "1921"].map(date => ("Lee", "Salem", date))
  expect propose(no_entries(), loose(labels), Map(), Wanted { limit: 1 })
      .map(proposal => ids(proposal.wordings))
    == [[1, 4]]
}

type Pick = Int where 0 <= it < 7
type Labels = List<(Pick, Pick, Pick)> where it.size <= 24

const collectors: [Str; 7] = ["Lee", "Lee", "J. Lee", "Jo Lee", "Jan Lee", "Lee & Kim", ""]

const places: [Str; 7] = [
  "Salem", "Salem", "Salem, Missouri", "Salem, Miss.", "Salem, Mississippi", "Miss.", "",
]

const dates: [Str; 7] = [
  "1923", "June 1923", "12.vi.23", "13 June 1923", "11-12 June 1923", "1924", "",
]

test "each proposal can be accepted, and no specimen is in two" (picks: Labels) {
  var waiting = loose(picks.map(((c, p, d)) => (collectors[c], places[p], dates[d])))
  var events = Map<Int, Group>()

  // The first few are left out at first, so that they may be proposed for the events later.
  for held_back in [4, 0] {
    found = propose(no_entries(), waiting.filter(each => each.id > held_back), events, Wanted {
      limit: 100,
    })

    taken = found.flat_map(proposal => ids(proposal.wordings))
    expect Set.of(taken).size == taken.size
    for proposal in found {
      expect not ids(proposal.uncertain).any(id => taken.has(id))
      id = proposal.event_id else events.size
      group = events.get(id) else Group { shared: proposal.shared }
      events[id] = group.joined_by(
        no_entries(),
        waiting.filter(each => ids(proposal.wordings).has(each.id)),
      ).group
    }

    waiting.retain(each => not taken.has(each.id))
  }
}

// Two of these conflict if they give different first names, or different companions.
table Collector | text: Str      | first_name: Str | companion: Str {
  nobody        | ""             | ""              | ""
  lee           | "Lee"          | ""              | ""
  initial       | "J. Lee"       | ""              | ""
  jo            | "Jo Lee"       | "Jo"            | ""
  jan           | "Jan Lee"      | "Jan"           | ""
  with_kim      | "J. Lee & Kim" | ""              | "Kim"
  with_ng       | "J. Lee & Ng"  | ""              | "Ng"
}

fn could_be_one(a: Collector, b: Collector) -> Bool {
  [(a.first_name, b.first_name), (a.companion, b.companion)].all(
    ((x, y)) => x == y or x == "" or y == ""
  )
}

test "proposals never bring two collectors that conflict into one event, however they arrive" {
  labels = [each(Collector.all), each(Collector.all), each(Collector.all)]
  arrivals = loose(labels.map(each => (each.text, "Salem", "1923")))
  var group = accepted_as(arrivals[0].own, arrivals[..1])
  for new in arrivals[1..] {
    fits = group.members.all(member => could_be_one(labels[member.id - 1], labels[new.id - 1]))
    is_proposed =
      not propose(no_entries(), [new], Map.of_pairs([(1, group)]), everything).is_empty()
    expect is_proposed == fits
    if is_proposed { group = group.joined_by(no_entries(), [new]).group }
  }
}

test "collectors that a curator has grouped despite a conflict don't stop an event's proposals" {
  (others, wanted) = each(("Kim", "Jo Lee"), ("Jan Lee", "Jo Lee, Jan Lee"))
  members = loose(["J. Lee", "Jo Lee", others].map(name => (name, "Salem", "1923")))
  events = Map.of_pairs([(1, accepted_as(members[0].own, members))])
  fitting = ["Jo Lee", "Jan Lee", "Kim"].filter(name => {
    not propose(no_entries(), loose([(name, "Salem", "1923")]), events, everything).is_empty()
  })

  expect fitting.join(", ") == wanted
}
