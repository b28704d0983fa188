import ./entries { entries_of }

fn Gazetteer.place(self, text: Str) -> Place {
  @applied_to(places.read(text) else panic("it names a place"))
}

fn covers(entries: Str, full: Str, vague: Str) -> Bool {
  gazetteer = Gazetteer(entries_of(entries))
  gazetteer.place(full).covers(gazetteer.place(vague))
}

test "a place implies the regions that it lies in, and theirs" {
  entries = "Salem, Oregon < Marion Co. | Oregon < USA | USA < North America"
  expect covers(entries, "Salem, Oregon", "Marion County, U.S.A.")
  expect covers(entries, "OR: Salem", "North America")
  expect not covers(entries, "Salem, Massachusetts", "Marion Co.")
  expect not covers(entries, each("Salem", "Salem, USA", "USA", "Salem Oregon"), "Oregon")
  expect not covers(entries, "Salem, Oregon", "Bend, Oregon")
}

test "an entry applies to a place that has some of its parts and implies the rest" {
  entries = "Keizer, USA, Oregon < Marion Co. | Oregon < USA | Keizer < Oregon"
  expect covers(entries, "Keizer", "Marion Co.") and not covers(entries, "Oregon", "Marion Co.")
}

test "another name works both ways, and so does a circle" {
  entries =
    each("Ceylon = Sri Lanka", "Ceylon < Serendib | Serendib < Sri Lanka | Sri Lanka < Ceylon")
  expect covers(entries, "Kandy, Ceylon", "Kandy, Sri Lanka")
  expect covers(entries, "Kandy, Sri Lanka", "Kandy, Ceylon")
  expect not covers(entries, "Kandy, Ceylon", "Galle, Sri Lanka")
}

fn applies(entered: Str, place: Str) -> Bool { covers("{entered} < Earth", place, "Earth") }

test applies {
  "Oregon", "OREGON."                       => true
  "Oregon", "Salem, OR"                     => true
  "São Tomé", "sao tome"                    => true
  "Mount Hood", "Mt. Hood"                  => true
  "North Dakota", "N. Dakota"               => true
  "United States", "U.S.A."                 => true
  "Miss.", "Miss"                           => true
  "north of Bend", "N of Bend"              => true
  "New York, New York", "NY, New York, USA" => true

  "Oregon", "Ore."                          => false
  "Oregon", "Ohio"                          => false
  "Oregon", "Oregon City"                   => false
  "Missoula", "Miss."                       => false
  "Miss.", "Mississippi"                    => false
  "WA", "Washington"                        => false
  "New York, New York", "Albany, New York"  => false
  "Mount, Montana", "MT"                    => false
  "North Bend", "north of Bend"             => false
  "north of Bend", "N. Bend"                => false
}

test "an implied part is matched as any other, but its full stop doesn't make it short" {
  expect covers("Salem < Oregon", "Salem", each("Ore.", "OR", "O."))
  expect covers("Salem < OR", "Salem", each("Ore.", "Oregon"))
  expect covers("Jackson < Miss.", "Jackson", each("Miss.", "Miss", "M."))
  expect not covers("Jackson < Miss.", "Jackson", each("Missouri", "Mississippi"))
  expect not covers("Miss. = Mississippi", "Jackson, Mississippi", "Jackson, Missouri")
  expect not covers("Portland < Southwest", "Portland", "So.")
  expect not covers("Pony Slough < North Bend", "Pony Slough", each("north of Bend", "N of Bend"))
}

test "a part isn't counted twice, however it's spelled or implied" {
  entries = "N.Y. = New York | New York < USA | Albany < NY | Albany < New York"
  albany = each("Albany", "Albany, N.Y.", "Albany, New York", "Albany, N. York")
  expect covers(entries, albany, "New York, USA") and covers(entries, albany, "N.Y., USA")
  expect not covers(entries, albany, each("New York, New York", "New York, N.Y.", "N.Y., N.Y."))
  expect not covers("{entries} | New York, N.Y. < Gotham", albany, "Gotham")
}

test "an abbreviation stands for only one part, and hides no other that's implied" {
  expect not covers("Miss. = Mississippi", "Jackson, Miss.", "Mississippi, Missouri")
  expect covers(
    "Murphys < Calaveras | Murphys < California",
    "Murphys, Cal.",
    "Calaveras, California",
  )
  expect covers("Ore. = Oregon", "Bend, Deschutes, Oregon", "Bend, Ore")
}

test "a part that one entry gives twice is two parts" {
  manhattan = each("Manhattan", "Manhattan, N.Y.", "Manhattan, New York, New York")
  expect covers("Manhattan < New York, New York", manhattan, "New York, NY")
  expect not covers("Manhattan < New York, New York", manhattan, "NY, NY, NY")
}

test "a label's spelling is kept where its other parts are implied" {
  gazetteer = Gazetteer(entries_of("Jackson < USA | Ore. = Oregon"))
  spelled = gazetteer.place("Jackson, Miss.").spelled_as_on(gazetteer.place("Missouri, USA"))
  expect spelled == "jackson, missouri"
  expect gazetteer.place("Bend, OR").spelled_as_on(gazetteer.place("Ore")) is none
}

test "a circle of 5,000 entries is followed all the way round" {
  gazetteer = Gazetteer(List.filled_by(5_000, at => Entry {
    place: "zone {at}",
    relation: :within,
    other: "zone {(at + 1) % 5_000}",
  }))

  expect gazetteer.place("zone 7").covers(gazetteer.place("zone 6, zone 4999"))
}

// The plain model knows each part by name. Several begin alike, so they share a key.
table Part | in_full: Str    | code: Str {
  salem    | "Salem"         | "SALEM."
  oregon   | "Oregon"        | "OR"
  ohio     | "Ohio"          | "OH"
  hood     | "Mount Hood"    | "Mt. Hood"
  marion   | "Marion County" | "Marion Co."
  usa      | "United States" | "U.S.A."
}

data Parts { first: Part, second: Part? }

fn Parts.set(self) -> Set<Part> { Set.of([@first, @second else @first]) }

fn Parts.text(self, is_short: Bool = false) -> Text {
  @set().map(part => if is_short { part.code } else { part.in_full }).join(", ")
}

type Said = List<(Parts, Relation, Parts)> where it.size <= 8

fn all_implied(said: Said, place: Parts) -> Set<Part> {
  var found = place.set()
  for _ in Part.all {
    for (given, relation, other) in said {
      if found.has_all(given.set()) { found.add_all(other.set()) }
      if relation == :same_as and found.has_all(other.set()) { found.add_all(given.set()) }
    }
  }

  found
}

test "a place covers just what a plain model says it has or implies" (
  said: Said,
  full: Parts,
  is_short: [Bool; 2],
) {
  gazetteer = Gazetteer(said.map(((place, relation, other)) => Entry {
    place: place.text(),
    relation,
    other: other.text(),
  }))

  (place, implied) = (gazetteer.place(full.text(is_short[0])), all_implied(said, full))
  for first in Part.all {
    for second in Part.all {
      vague = Parts { first, second }
      expect place.covers(gazetteer.place(vague.text(is_short[1]))) == implied.has_all(vague.set())
    }
  }
}

table Wording | text: Str {
  initial     | "M."
  miss        | "Miss."
  missouri    | "Missouri"
  mississippi | "Mississippi"
  mo          | "MO"
  mt          | "Mt."
  montana     | "Montana"
  macon       | "Macon"
}

type Wordings = List<Wording> where 1 <= it.size <= 3
type Ambiguous = List<(Wordings, Relation, Wordings)> where it.size <= 6

fn text_of(wordings: Wordings) -> Text { wordings.map(each => each.text).join(", ") }

test "a new entry never puts two places in conflict, however they're abbreviated" (
  said: Ambiguous,
  full: Wordings,
  others: [Wordings; 8],
) {
  entries = said.map(((place, relation, other)) => Entry {
    place: text_of(place),
    relation,
    other: text_of(other),
  })

  var covered = List<Wordings>()
  for count in 0..=entries.size {
    gazetteer = Gazetteer(entries[..count])
    place = gazetteer.place(text_of(full))
    now = others.filter(other => place.covers(gazetteer.place(text_of(other))))
    expect covered.all(other => now.has(other))
    covered = now
  }
}

test "a place that's spelled as on its label fits nothing that the label doesn't" {
  gazetteer = Gazetteer(entries_of("Jackson < USA"))
  states = [
    "M.", "Miss.", "Missouri", "Missouri.", "Mississippi", "MO", "MS", "MT", "Mt.", "Mtn", "Mont.",
    "Montana", "Mount", "Mountain", "N.", "No.", "North", "Nevada",
  ]

  for label in states.map(state => gazetteer.place(state)) {
    for full in states.map(state => "Jackson, {state}") {
      if not gazetteer.place(full).covers(label) { continue }
      known = gazetteer.place(gazetteer.place(full).spelled_as_on(label) else full)
      for other in ["Missouri", "Mississippi", "Montana", "Mount", "Mountain", "Nevada"] {
        expect label.covers(gazetteer.place(other)) or not known.covers(gazetteer.place(other))
      }
    }
  }
}
