import ./entries { entries_of }

fn Gazetteer.place(self, text: Str) -> Place {
  @applied_to(places.read(text) else panic("it names a place"))
}

fn covers(entries: Str, full: Str, vague: Str) -> Bool {
  gazetteer = Gazetteer(entries_of(entries))
  gazetteer.place(full).covers(gazetteer.place(vague))
}

test "a place implies the regions that it lies in, and theirs" {
  entries = "Salem, Oregon < Marion Co. | Oregon < USA | USA < North America"
  expect covers(entries, "Salem, Oregon", "Marion County, U.S.A.")
  expect covers(entries, "OR: Salem", "North America")
  expect not covers(entries, "Salem, Massachusetts", "Marion Co.")
  expect not covers(entries, each("Salem", "Salem, USA", "USA", "Salem Oregon"), "Oregon")
  expect not covers(entries, "Salem, Oregon", "Bend, Oregon")
}

test "an entry applies to a place that has some of its parts and implies the rest" {
  entries = "Keizer, USA, Oregon < Marion Co. | Oregon < USA | Keizer < Oregon"
  expect covers(entries, "Keizer", "Marion Co.") and not covers(entries, "Oregon", "Marion Co.")
}

test "another name works both ways, and so does a circle" {
  entries =
    each("Ceylon = Sri Lanka", "Ceylon < Serendib | Serendib < Sri Lanka | Sri Lanka < Ceylon")
  expect covers(entries, "Kandy, Ceylon", "Kandy, Sri Lanka")
  expect covers(entries, "Kandy, Sri Lanka", "Kandy, Ceylon")
  expect not covers(entries, "Kandy, Ceylon", "Galle, Sri Lanka")
}

fn applies(entered: Str, place: Str) -> Bool { covers("{entered} < Earth", place, "Earth") }

test applies {
  "Oregon", "OREGON."                       => true
  "Oregon", "Salem, OR"                     => true
  "São Tomé", "sao tome"                    => true
  "Mount Hood", "Mt. Hood"                  => true
  "North Dakota", "N. Dakota"               => true
  "United States", "U.S.A."                 => true
  "USA", "U.S.A."                           => true
  "South Carolina", "SC"                    => true
  "Miss.", "Miss"                           => true
  "north of Bend", "N of Bend"              => true
  "New York, New York", "NY, New York, USA" => true

  "Oregon", "Ore."                          => false
  "Oregon", "Ohio"                          => false
  "Oregon", "Oregon City"                   => false
  "Missoula", "Miss."                       => false
  "Miss.", "Mississippi"                    => false
  "WA", "Washington"                        => false
  "SC", "South Carolina"                    => false
  "USA", "United States of America"         => false
  "New York, New York", "Albany, New York"  => false
  "Mount, Montana", "MT"                    => false
  "North Bend", "north of Bend"             => false
  "north of Bend", "N. Bend"                => false
}

test "an implied part is matched as any other, but its full stop doesn't make it short" {
  expect covers("Salem < Oregon", "Salem", each("Ore.", "OR", "O."))
  expect covers("Salem < OR", "Salem", each("Ore.", "Oregon"))
  expect covers("Jackson < Miss.", "Jackson", each("Miss.", "Miss", "M."))
  expect not covers("Jackson < Miss.", "Jackson", each("Missouri", "Mississippi"))
  expect not covers("Miss. = Mississippi", "Jackson, Mississippi", "Jackson, Missouri")
  expect not covers("Portland < Southwest", "Portland", "So.")
  expect not covers("Pony Slough < North Bend", "Pony Slough", each("north of Bend", "N of Bend"))
}

// Each abbreviation could stand for two different places. The glossary has just some of them.
table Homonym | short: Str      | first: Str                  | second: Str {
  state       | "WA"            | "Western Australia"         | "Washington"
  acronym     | "BC"            | "Baja California"           | "British Columbia"
  dotted      | "B.C."          | "Baja California"           | "British Columbia"
  country     | "U.S.A."        | "Union of South Africa"     | "United States"
  cut_short   | "Miss."         | "Mississippi"               | "Missouri"
  unlisted    | "NT"            | "Northern Territory"        | "Northwest Territories"
  foreign     | "CHE"           | "Switzerland"               | "Chechnya"
  long        | "Cala"          | "Calabria"                  | "Calaveras"
  one_word    | "St. Helena"    | "Station Helena"            | "Saint Helena"
  one_part    | "Esperance, WA" | "Esperance, West Australia" | "Esperance, Washington"
}

// Every way to enter one of its names as the same as the abbreviation, or to leave that out.
fn Homonym.ways_to_enter(self, name: Str) -> List<Text> {
  ["", "{name} = {@short}", "{@short} = {name}"]
}

test "no entries make two places one just because they share an abbreviation" {
  pair = each(Homonym.all)
  (first, second) = (each(pair.ways_to_enter(pair.first)), each(pair.ways_to_enter(pair.second)))
  entries = "{first} | {second} | {pair.first} < Eastland | {pair.second} < Westland"
  for (name, entry, region, others) in [
    (pair.first, first, "Eastland", [pair.second, "Westland"]),
    (pair.second, second, "Westland", [pair.first, "Eastland"]),
  ] {
    expect covers(entries, name, region) and not others.any(other => covers(entries, name, other))

    // A label's own abbreviation fits each name that's entered for it.
    expect entry == "" or (covers(entries, name, pair.short) and covers(entries, pair.short, name))
  }
}

test "an entry for an abbreviation applies to a name only once that's entered for it" {
  pair = each(Homonym.all)
  entries = "{pair.short} < Earth | {pair.first} = {pair.short}"
  expect covers(entries, pair.first, "Earth") and not covers(entries, pair.second, "Earth")
}

test "an abbreviation that's only another name matches just that abbreviation" {
  entries = "Westralia = WA | Baja = BC | America = USA"
  for (place, fitting, others) in [
    ("Westralia", ["WA", "Wa.", "wa"], ["Wash.", "Washington", "Washington."]),
    ("Baja", ["BC", "B.C.", "bc"], ["Brit. Col.", "B. Columbia", "British Columbia"]),
    ("America", ["USA", "U.S.A.", "U.S."], ["United States", "U. States", "Unit. St."]),
  ] {
    expect (fitting[..] + others).filter(other => covers(entries, place, other)) == fitting
  }
}

test "an abbreviation that a place lies within still stands for its names" {
  entries = each("Walla Walla = WA | Walla Walla < WA", "Walla Walla < WA | Walla Walla = WA")
  expect covers("{entries} | Washington < USA", "Walla Walla", "Washington, United States")
  expect covers("Perth < WA | WA = Western Australia", "Perth", "Western Australia")
}

test "other names lead on to one another, unless two only share an abbreviation" {
  (first, middle, last) = each(
    ("Serendib", "Ceylon", "Sri Lanka"),
    ("Milano", "Milan", "Mailand"),
    ("Leningrad", "St. Petersburg", "Petrograd"),
    ("Leningrad", "St. Petersburg", "Saint Petersburg"),
  )

  entries = "{first} = {middle} | {middle} = {last}"
  expect covers(entries, first, last) and covers(entries, last, first)
}

test "a label that's corrected to an abbreviation is still told from its other name" {
  pair = each(Homonym.all)
  gazetteer = Gazetteer(entries_of("{pair.first} = {pair.short} | {pair.second} = {pair.short}"))
  (name, other) = each((pair.first, pair.second), (pair.second, pair.first))
  spelled = gazetteer.place("Cr., {pair.short}").spelled_as_on(gazetteer.place("Creek, {name}"))
  known = gazetteer.place(spelled else panic("it has the label's \"Creek\""))
  expect known.covers(gazetteer.place("Creek, {name}")) and not known.covers(gazetteer.place(other))

  // One that the label had too, or didn't have at all, stays as it is.
  for label in ["Creek, {pair.short}", "Creek"] {
    text = gazetteer.place("Cr., {pair.short}").spelled_as_on(gazetteer.place(label))
    expect gazetteer.place(text else panic("it has \"Creek\"")).covers(gazetteer.place(other))
  }
}

test "a part isn't counted twice, however it's spelled or implied" {
  entries = "N.Y. = New York | New York < USA | Albany < NY | Albany < New York"
  albany = each("Albany", "Albany, N.Y.", "Albany, New York", "Albany, N. York")
  expect covers(entries, albany, "New York, USA") and covers(entries, albany, "N.Y., USA")
  expect not covers(entries, albany, each("New York, New York", "New York, N.Y.", "N.Y., N.Y."))
  expect not covers("{entries} | New York, N.Y. < Gotham", albany, "Gotham")
}

test "an abbreviation stands for only one part, and hides no other that's implied" {
  expect not covers("Miss. = Mississippi", "Jackson, Miss.", "Mississippi, Missouri")
  expect covers(
    "Murphys < Calaveras | Murphys < California",
    "Murphys, Cal.",
    "Calaveras, California",
  )
  expect covers("Ore. = Oregon", "Bend, Deschutes, Oregon", "Bend, Ore")
}

test "a part that one entry gives twice is two parts" {
  manhattan = each("Manhattan", "Manhattan, N.Y.", "Manhattan, New York, New York")
  expect covers("Manhattan < New York, New York", manhattan, "New York, NY")
  expect not covers("Manhattan < New York, New York", manhattan, "NY, NY, NY")
}

test "a label's spelling is kept where its other parts are implied" {
  gazetteer = Gazetteer(entries_of("Jackson < USA | Ore. = Oregon"))
  spelled = gazetteer.place("Jackson, Miss.").spelled_as_on(gazetteer.place("Missouri, USA"))
  expect spelled == "jackson, missouri"
  expect gazetteer.place("Bend, OR").spelled_as_on(gazetteer.place("Ore")) is none
}

test "a circle of 5,000 entries is followed all the way round" {
  gazetteer = Gazetteer(List.filled_by(5_000, at => Entry {
    place: "zone {at}",
    relation: :within,
    other: "zone {(at + 1) % 5_000}",
  }))

  expect gazetteer.place("zone 7").covers(gazetteer.place("zone 6, zone 4999"))
}

// The plain model knows each part by name. Several begin alike, so they share a key.
table Part | in_full: Str    | code: Str {
  salem    | "Salem"         | "SALEM."
  oregon   | "Oregon"        | "OR"
  ohio     | "Ohio"          | "OH"
  hood     | "Mount Hood"    | "Mt. Hood"
  marion   | "Marion County" | "Marion Co."
  usa      | "United States" | "U.S.A."
}

data Parts { first: Part, second: Part? }

fn Parts.set(self) -> Set<Part> { Set.of([@first, @second else @first]) }

fn Parts.text(self, is_short: Bool = false) -> Text {
  @set().map(part => if is_short { part.code } else { part.in_full }).join(", ")
}

type Said = List<(Parts, Relation, Parts)> where it.size <= 8

fn all_implied(said: Said, place: Parts) -> Set<Part> {
  var found = place.set()
  for _ in Part.all {
    for (given, relation, other) in said {
      if found.has_all(given.set()) { found.add_all(other.set()) }
      if relation == :same_as and found.has_all(other.set()) { found.add_all(given.set()) }
    }
  }

  found
}

test "a place covers just what a plain model says it has or implies" (
  said: Said,
  full: Parts,
  is_short: [Bool; 2],
) {
  gazetteer = Gazetteer(said.map(((place, relation, other)) => Entry {
    place: place.text(),
    relation,
    other: other.text(),
  }))

  (place, implied) = (gazetteer.place(full.text(is_short[0])), all_implied(said, full))
  for first in Part.all {
    for second in Part.all {
      vague = Parts { first, second }
      expect place.covers(gazetteer.place(vague.text(is_short[1]))) == implied.has_all(vague.set())
    }
  }
}

test "a place that's spelled as on its label fits nothing that the label doesn't" {
  gazetteer = Gazetteer(entries_of("Jackson < USA"))
  states = [
    "M.", "Miss.", "Missouri", "Missouri.", "Mississippi", "MO", "MS", "MT", "Mt.", "Mtn", "Mont.",
    "Montana", "Mount", "Mountain", "N.", "No.", "North", "Nevada",
  ]

  for label in states.map(state => gazetteer.place(state)) {
    for full in states.map(state => "Jackson, {state}") {
      if not gazetteer.place(full).covers(label) { continue }
      known = gazetteer.place(gazetteer.place(full).spelled_as_on(label) else full)
      for other in ["Missouri", "Mississippi", "Montana", "Mount", "Mountain", "Nevada"] {
        expect label.covers(gazetteer.place(other)) or not known.covers(gazetteer.place(other))
      }
    }
  }
}
