// Which group gets an abbreviated label. The tables say what each text means, with a bit for each
// person, town or day that it could be.
import json
import keys
import server/scenarios { TestClient }
import ./entries { no_entries }
import ./facts { Field }
import ./grouping { Group, Newcomer }
import ./newcomers { accepted_as, newcomer }
import ./proposals { Wanted }
import ./scene { accept, catalog, enter, proposed, with_curator }
import ./specimen { Values }

table Name | text: Str    | could_be: Int {
  initial  | "J. Smith"   | 0b11
  john     | "John Smith" | 0b01
  jane     | "Jane Smith" | 0b10
  surname  | "Smith"      | 0b11
}

table Site    | text: Str              | could_be: Int {
  short       | "Jackson, Miss."       | 0b11
  mississippi | "Jackson, Mississippi" | 0b01
  missouri    | "Jackson, Missouri"    | 0b10
}

table When   | text: Str      | could_be: Int {
  twelfth    | "12 June 1923" | 0b001
  thirteenth | "13 June 1923" | 0b010
  june       | "June 1923"    | 0b011
  july       | "July 1923"    | 0b100
  year       | "1923"         | 0b111
}

data Said { name: Name, site: Site, when: When }

fn Said.fits(self, other: Said) -> Bool {
  (@name.could_be & other.name.could_be) != 0
    and (@site.could_be & other.site.could_be) != 0
    and (@when.could_be & other.when.could_be) != 0
}

// Whether the two spell out one of its abbreviations in different ways.
fn Said.could_mean_either(self, a: Said, b: Said) -> Bool {
  (@name == :initial and (a.name.could_be & b.name.could_be) == 0)
    or (@site == :short and (a.site.could_be & b.site.could_be) == 0)
}

fn Said.specimen(self, id: Int) -> Newcomer {
  newcomer(id, Values { collector: @name.text, place: @site.text, date: @when.text })
}

data Found { in_event: List<Said>, proposed: List<Said>, uncertain: List<Said> }

fn Found.all(self) -> List<Said> { @in_event + @proposed }

// Each of `loose` is on two specimens, so that every group is proposed.
fn groups_of(loose: [Said], accepted: Said?) -> List<Found> {
  var events = Map<Int, Group>(), found = List<Found>()
  if accepted is some(said) {
    new = said.specimen(1000)
    events[1] = accepted_as(new.own, [new])
  }

  specimens = List.filled_by(2 * loose.size, at => loose[at / 2].specimen(at + 1))
  wanted = Wanted { limit: 100, includes_uncertain: true }
  in_event = [accepted].filter_map(each => each)
  for proposal in proposals.propose(no_entries(), specimens, events, wanted) {
    found.push(Found {
      in_event: if proposal.event_id is none { [] } else { in_event },
      proposed: proposal.wordings.map(each => loose[(each.specimen_ids[0] - 1) / 2]),
      uncertain: proposal.uncertain.map(each => loose[(each.specimen_ids[0] - 1) / 2]),
    })
  }

  if found.all(group => group.in_event.is_empty()) and accepted is not none {
    found.push(Found { in_event, proposed: [], uncertain: [] })
  }

  found
}

type Catalog = List<Said> where 3 <= it.size <= 9

test "a label that could stand for either of two groups is uncertain in both" (
  loose: Catalog,
  accepted: Said?,
) {
  groups = groups_of(loose, accepted)
  for said in loose {
    fitting = groups.filter(group => group.all().all(other => said.fits(other)))
    others = fitting.flat_map(group => group.all())
    if others.any(a => others.any(b => said.could_mean_either(a, b))) {
      expect not groups.any(group => group.proposed.has(said))
      expect fitting.all(group => group.uncertain.has(said))
    }
  }
}

fn in_missouri(name: Name, when: When) -> Said { Said { name, site: :missouri, when } }

test "the order of cataloging never decides whether a label is John's or Jane's" {
  short = in_missouri(:initial, each(When.twelfth, :june, :year))
  (other, is_accepted) = (in_missouri(each(Name.all), each(When.all)), each(false, true))
  when = each(When.twelfth, :june, :year)
  (john, jane) = (in_missouri(:john, when), in_missouri(:jane, when))
  var names = Set<Name>()
  event: Said? = if is_accepted { other } else { none }
  more: List<Said> = if is_accepted { [] } else { [other] }
  for loose in [[john, jane, short][..] + more, [short, john, jane][..] + more] {
    for group in groups_of(loose, event) + groups_of(loose.reversed(), event) {
      if group.proposed.has(short) { names.extend(group.all().map(said => said.name)) }
    }
  }

  expect not (names.has(:john) and names.has(:jane))
}

test "labels of different days are each uncertain between the same two groups" {
  (john, jane) = (in_missouri(:john, :june), in_missouri(:jane, :june))
  (first, second) = (in_missouri(:initial, :twelfth), in_missouri(:initial, :thirteenth))
  groups = groups_of([first, second, john, jane], none)
  expect groups.map(group => (group.proposed, group.uncertain))
    == [([john], [first, second]), ([jane], [first, second])]
}

// Each proposal as its specimens' letters, its date, and the letters of those that are uncertain.
fn proposals_of(cleo: TestClient, letters: Str, query: Str = "") -> List<Text> {
  page = json.parse(cleo.get("/proposals{query}").body)
  found = page.at("items").items().map(item => {
    uncertain = item.at("uncertain").items().map(each => named(letters, each)).join("")
    "{named(letters, item)} {item.at("shared").at("date").text()} ?{uncertain}"
  })

  found.sorted()
}

fn named(letters: Str, item: json.Node) -> Text {
  item.at("specimen_ids").decode<List<Int>>().map(id => letters[id - 1..id]).sorted().join("")
}

// A and B spell it out one way, and C and D another. E abbreviates it, and has the fullest date.
table Doubt | field: Field | first: Str                  | second: Str          | short: Str {
  initial   | :collector   | "John Smith"                | "Jane Smith"         | "J. Smith"
  state     | :place       | "Jackson, Mississippi"      | "Jackson, Missouri"  | "Jackson, Miss."
  entered   | :place       | "Albany, Western Australia" | "Albany, Washington" | "Albany, WA"
}

fn Doubt.catalog(self, cleo: TestClient, letters: Str, second_date: Str = "June 1923") {
  expect enter(cleo, "Western Australia = WA").status() == 201
  catalog(cleo, letters.char_list().map(letter => {
    (text, date) = match letter {
      'A' | 'B' => (@first, "June 1923")
      'C' | 'D' => (@second, second_date)
      else => (@short, "12 June 1923")
    }

    if @field == :collector { (text, "Salem, Oregon", date) } else { ("Lee", text, date) }
  }))
}

test "an abbreviated label that fits two groups is uncertain in both, in any order"
    with scenarios, keys.Keys, keys.KeyChecks = scene.test_keys() {
  doubt = each(Doubt.all)
  letters = each("ABCDE", "ABECD", "CDABE", "CDEAB", "EABCD", "ECDAB")
  with_curator(cleo => {
    doubt.catalog(cleo, letters)
    expect proposals_of(cleo, letters) == ["AB June 1923 ?E", "CD June 1923 ?E"]
  })
}

test "it's uncertain between two single specimens too, and can be accepted with either"
    with scenarios, keys.Keys, keys.KeyChecks = scene.test_keys() {
  with_curator(cleo => {
    Doubt.initial.catalog(cleo, "ACE")
    expect proposed(cleo) == ""
    expect proposals_of(cleo, "ACE", "?uncertain=true") == ["A June 1923 ?E", "C June 1923 ?E"]
    expect accept(cleo, [1, 3]).status() == 201
  })
}

test "it's uncertain between an event and a group"
    with scenarios, keys.Keys, keys.KeyChecks = scene.test_keys() {
  doubt = each(Doubt.all)
  with_curator(cleo => {
    doubt.catalog(cleo, "ABCDE")
    expect accept(cleo, [1]).status() == 201
    expect proposals_of(cleo, "ABCDE") == ["B June 1923 ?E", "CD June 1923 ?E"]
  })
}

test "an abbreviated label that fits just one group is in it"
    with scenarios, keys.Keys, keys.KeyChecks = scene.test_keys() {
  with_curator(cleo => {
    Doubt.initial.catalog(cleo, "ABCDE", "July 1923")
    expect proposals_of(cleo, "ABCDE") == ["ABE 12 June 1923 ?", "CD July 1923 ?"]
  })
}

test "it's uncertain on each page, until its abbreviation is spelled out"
    with scenarios, keys.Keys, keys.KeyChecks = scene.test_keys() {
  with_curator(cleo => {
    Doubt.initial.catalog(cleo, "ABCDE")
    next = cleo.get("/proposals?limit=1").text_at("next")
    expect proposals_of(cleo, "ABCDE", "?limit=1") == ["AB June 1923 ?E"]
    expect proposals_of(cleo, "ABCDE", "?limit=1&after={next}") == ["CD June 1923 ?E"]
    expect cleo.patch("/specimens/5", `{"collector":"Jane Smith"}`).status() == 200
    expect proposals_of(cleo, "ABCDE") == ["AB June 1923 ?", "CDE 12 June 1923 ?"]
  })
}
