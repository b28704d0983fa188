// Which group gets an abbreviated label. The tables say what each text means, with a bit for each
// person, town or day that it could be.
import ./entries { no_entries }
import ./grouping { Group, Newcomer }
import ./newcomers { accepted_as, newcomer }
import ./proposals { Wanted }
import ./specimen { Values }

table Name | text: Str    | could_be: Int {
  initial  | "J. Smith"   | 0b11
  john     | "John Smith" | 0b01
  jane     | "Jane Smith" | 0b10
  surname  | "Smith"      | 0b11
}

table Site    | text: Str              | could_be: Int {
  short       | "Jackson, Miss."       | 0b11
  mississippi | "Jackson, Mississippi" | 0b01
  missouri    | "Jackson, Missouri"    | 0b10
}

table When   | text: Str      | could_be: Int {
  twelfth    | "12 June 1923" | 0b001
  thirteenth | "13 June 1923" | 0b010
  june       | "June 1923"    | 0b011
  july       | "July 1923"    | 0b100
  year       | "1923"         | 0b111
}

data Said { name: Name, site: Site, when: When }

fn Said.fits(self, other: Said) -> Bool {
  (@name.could_be & other.name.could_be) != 0
    and (@site.could_be & other.site.could_be) != 0
    and (@when.could_be & other.when.could_be) != 0
}

// Whether the two spell out one of its abbreviations in different ways.
fn Said.could_mean_either(self, a: Said, b: Said) -> Bool {
  (@name == :initial and (a.name.could_be & b.name.could_be) == 0)
    or (@site == :short and (a.site.could_be & b.site.could_be) == 0)
}

fn Said.specimen(self, id: Int) -> Newcomer {
  newcomer(id, Values { collector: @name.text, place: @site.text, date: @when.text })
}

data Found { in_event: List<Said>, proposed: List<Said>, uncertain: List<Said> }

fn Found.all(self) -> List<Said> { @in_event + @proposed }

// Each of `loose` is on two specimens, so that every group is proposed.
fn groups_of(loose: [Said], accepted: Said?) -> List<Found> {
  var events = Map<Int, Group>(), found = List<Found>()
  if accepted is some(said) {
    new = said.specimen(1000)
    events[1] = accepted_as(new.own, [new])
  }

  specimens = List.filled_by(2 * loose.size, at => loose[at / 2].specimen(at + 1))
  wanted = Wanted { limit: 100, includes_uncertain: true }
  in_event = [accepted].filter_map(each => each)
  for proposal in proposals.propose(no_entries(), specimens, events, wanted) {
    found.push(Found {
      in_event: if proposal.event_id is none { [] } else { in_event },
      proposed: proposal.wordings.map(each => loose[(each.specimen_ids[0] - 1) / 2]),
      uncertain: proposal.uncertain.map(each => loose[(each.specimen_ids[0] - 1) / 2]),
    })
  }

  if found.all(group => group.in_event.is_empty()) and accepted is not none {
    found.push(Found { in_event, proposed: [], uncertain: [] })
  }

  found
}

type Catalog = List<Said> where 3 <= it.size <= 9

test "a label that could stand for either of two groups is uncertain in both" (
  loose: Catalog,
  accepted: Said?,
) {
  groups = groups_of(loose, accepted)
  for said in loose {
    fitting = groups.filter(group => group.all().all(other => said.fits(other)))
    others = fitting.flat_map(group => group.all())
    if others.any(a => others.any(b => said.could_mean_either(a, b))) {
      expect not groups.any(group => group.proposed.has(said))
      expect fitting.all(group => group.uncertain.has(said))
    }
  }
}

fn in_missouri(name: Name, when: When) -> Said { Said { name, site: :missouri, when } }

test "the order of cataloging never decides whether a label is John's or Jane's" {
  short = in_missouri(:initial, each(When.twelfth, :june, :year))
  (other, is_accepted) = (in_missouri(each(Name.all), each(When.all)), each(false, true))
  when = each(When.twelfth, :june, :year)
  (john, jane) = (in_missouri(:john, when), in_missouri(:jane, when))
  var names = Set<Name>()
  event: Said? = if is_accepted { other } else { none }
  more: List<Said> = if is_accepted { [] } else { [other] }
  for loose in [[john, jane, short][..] + more, [short, john, jane][..] + more] {
    for group in groups_of(loose, event) + groups_of(loose.reversed(), event) {
      if group.proposed.has(short) { names.extend(group.all().map(said => said.name)) }
    }
  }

  expect not (names.has(:john) and names.has(:jane))
}

test "labels of different days are each uncertain between the same two groups" {
  (john, jane) = (in_missouri(:john, :june), in_missouri(:jane, :june))
  (first, second) = (in_missouri(:initial, :twelfth), in_missouri(:initial, :thirteenth))
  groups = groups_of([first, second, john, jane], none)
  expect groups.map(group => (group.proposed, group.uncertain))
    == [([john], [first, second]), ([jane], [first, second])]
}
