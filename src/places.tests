import keys
import server/scenarios
import ./entries { entries_of }
import ./gazetteer { Entry, Gazetteer, Relation }
import ./scene { accept_new, catalog_with, outcome, with_curator }

fn place(text: Str) -> Place { read(text) else panic("it names a place") }

fn fit(a: Str, b: Str) -> Bool {
  expect compatible(place(a), place(b)) == compatible(place(b), place(a))
  compatible(place(a), place(b))
}

test fit {
  "Mt. Hood, Ore.", "Mount Hood, Oregon"             => true
  "MT HOOD OR", "Mount Hood, Oregon"                 => true
  "Oregon: Mtn. Hood", "Mt. Hood (Oreg.)"            => true
  "Oregon", "Blue Cr., Oregon, U.S.A."               => true
  "Salem, USA", "Salem, U.S.A."                      => true
  "Salem, USA", "Salem, United States"               => true
  "Salem, U.S.A.", "Salem, U.S."                     => true
  "Albany, NY", "Albany, N.Y."                       => true
  "N.D.", "Fargo, North Dakota"                      => true
  "Fresno, Cal.", "Fresno, CA"                       => true
  "São Tomé", "Sao Tome."                            => true
  "5km N. of Smith's Ck", "5 km north Smiths Creek"  => true
  "Miss.", "Mississippi"                             => true
  "Miss.", "Missouri"                                => true
  "M., Miss.", "Missoula, Montana"                   => true
  "Ark., Arkadelphia", "Arkadelphia, Arkansas"       => true
  ".5 mi N of Salem", "0.5 mi N of Salem"            => true
  "1-1/2 mi N of Salem", "1 1/2 mi N of Salem"       => true
  "Salem, Sta.5", "Salem...Sta. 5"                   => true
  "So. Dak.", "South Dakota"                         => true
  "Omaha, Neb.", "Omaha, NE"                         => true
  "Vancouver I.", "Vancouver Island"                 => true
  "Москва", "МОСКВА, Россия"                         => true
  "5 mi N.E. of Salem", "5 mi NE of Salem"           => true
  "5 mi N. N. E. of Salem", "5 mi NNE of Salem"      => true
  "5 m. N. E. Portland", "5 m northeast of Portland" => true
  "Mt. Hood, 4,000 ft", "Mt. Hood, 4000 ft"          => true
  "Sydney, N.S.W.", "Sydney, New South Wales"        => true
  "S.W. Africa", "South West Africa"                 => true
  "N.W.T.", "North-West Territories"                 => true
  "U.S. E. coast", "US east coast"                   => true

  "S.D.", "Oregon"                                   => false
  "Mississippi", "Missouri"                          => false
  "Mo.", "Montana"                                   => false
  "Blue Creek, Oregon", "Blue Creek, Idaho"          => false
  "Blue Creek, Oregon", "Red Lake, Oregon"           => false
  "Virginia", "West Virginia"                        => false
  "New York, New York", "Albany, New York"           => false
  "Niger.", "Nigeria"                                => false
  "Bath", "Bathurst"                                 => false
  "5 km N. of Salem", "5 km NE of Salem"             => false
  "5 mi N.E. of Salem", "5 mi N of Salem"            => false
  "5 mi N. of E. Portland", "5 mi NE of Portland"    => false
  "5 mi S West Yellowstone", "5 mi SW Yellowstone"   => false
  "5 mi. So. of Salem", "5 mi SW of Salem"           => false
  "5 mi. No. of Salem", "5 mi. northwest of Salem"   => false
  "Mt. Hood, Camp II.", "Mt. Hood, Camp III"         => false
  "5 km N of Salem", "50 km N of Salem"              => false
  "km 5.", "km 50"                                   => false
  "4,5 km N of Salem", "45 km N of Salem"            => false
  "Mt. Hood, 1,500 m", "Mt. Hood, 500 m"             => false
  ".5 mi N of Salem", "5 mi N of Salem"              => false
  "1/2 mi N of Salem", "1-2 mi N of Salem"           => false
  "45°1'15\"N", "45°11'5\"N"                         => false
  "-12.5, 45.1", "12.5, 45.1"                        => false
  "北京", "南京"                                     => false
}

// `meanings` has a list of texts for each thing. Each text has to fit just those in its own list.
fn expect_told_apart(meanings: [List<Text>]) {
  texts = meanings.flat_map(ways => ways)
  for ways in meanings {
    for text in ways { expect texts.filter(other => fit(text, other)) == ways }
  }
}

// Each measure, in all the ways to write it. They use few digits, so that many differ only in their
// marks.
fn measures() -> List<List<Text>> {
  var found = List<List<Text>>()
  numbers = [1, 2, 11, 12]
  for a in numbers {
    for sign in ["", "-"] {
      found.push(["{sign}{a}"])
      found.push(["{sign}0.{a}", "{sign}.{a}"])
    }

    for b in numbers {
      found.push(["{a}.{b}"])
      found.push(["{a}/{b}"])
      found.push(["{a}-{b}", "{a}–{b}", "{a} - {b}"])
      found.push(["1 {a}/{b}", "1-{a}/{b}"])
      found.push(["45°{a}'{b}\"", "45° {a}' {b}\"", "45°{a}’{b}''", "45°{a}′{b}\u{2033}"])
    }
  }

  found
}

test "places that differ in a measure conflict, however it's written" {
  before = each("", "Salem ", "Salem, ", "Salem (")
  expect_told_apart(measures().map(ways => ways.map(way => "{before}{way} N")))
}

test "only a comma before exactly three digits is left out of a number" {
  numbers = [
    "1500 1,500",
    "-1500 -1,500",
    "1500.5 1,500.5",
    "1500500 1,500,500 1500,500",
    "1500-2000 1,500-2,000",
    "1500,5 1,500,5",
    "1.500",
    "1.5",
    "1,5",
    "15",
    "1,50",
    "150",
    "1,5000",
    "15000",
    "500",
  ]

  (before, after) = each(("", " ft"), ("Mt. Hood, ", "ft."), ("Mt. Hood,", ", Oregon"))
  expect_told_apart(numbers.map(ways => ways.words().map(way => "{before}{way}{after}")))
}

test "places in different directions conflict, however those are shortened" {
  spellings = [
    "N N. No. Nor. North North.",
    "S S. So. Sou. South South.",
    "E E. Ea. East East.",
    "W W. We. West West.",
    "NE NE. Northe. Northeast",
    "NW NW. Northw. Northwest",
    "SE SE. Southe. Southeast",
    "SW SW. Southw. Southwest",
    "NNE NNE.",
    "ENE ENE.",
    "ESE ESE.",
    "SSW SSW.",
    "WSW WSW.",
  ]

  expect_told_apart(spellings.map(ways => ways.words().map(way => "5 mi {way} of Salem")))
}

test "each compass point fits just itself, with full stops or in words" {
  codes = "N NNE NE ENE E ESE SE SSE S SSW SW WSW W WNW NW NNW".words().list()
  names = Map.of_pairs([('N', "north"), ('E', "east"), ('S', "south"), ('W', "west")])
  spellings = codes.map(code => {
    letters = code.char_list().map(letter => "{letter}")
    in_full = code.char_list().map(letter => copy (names.get(letter) else panic("it's listed")))
    [
      copy code,
      letters.join("."),
      letters.join(".") + ".",
      letters.join(". ") + ".",
      in_full.join("-"),
      in_full.join(" "),
    ]
  })

  (before, after) = each(("", ""), ("5 m. ", " of Salem"), ("Blue R. ", " Salem"), ("Salem, ", ""))
  expect_told_apart(spellings.map(ways => ways.map(way => "{before}{way}{after}")))
}

const directions: List<Text> = [
  "N/N./No./north/North.",
  "E/E./east",
  "SW/S.W./S. W./south-west/Southwest",
  "NNE/N.N.E./north-north-east",
]

test "a direction from a town isn't part of a town's name, unless it follows a number" {
  ways = each(directions).split('/').list()
  (before, after) = each(("", ""), ("woods ", ", Oregon"), ("Site 5, ", ""), ("", " 5 mi"))
  expect_told_apart([
    ways.flat_map(way => ["of", "OF the"].map(of => "{before}{way} {of} Bend{after}")),
    ways.map(way => "{before}{way} Bend{after}"),
  ])

  for number in ["5 mi", "0.5km", "1/2 mi", "½ mi", "two miles", "Oregon, ca. 5 mi"] {
    expect_told_apart([
      ways.flat_map(way => ["{number} {way} of Bend", "{number} {way} Bend"]),
      ways.map(way => "{number} {way} of Salem"),
    ])
  }
}

test "north of Bend isn't the town of North Bend"
    with scenarios, keys.Keys, keys.KeyChecks = scene.test_keys() {
  with_curator(cleo => {
    for (first, second, wanted) in [
      ("North Bend, Oregon", "north of Bend, Oregon", "incompatible"),
      ("N Bend, Oregon", "N of Bend, Oregon", "incompatible"),
      ("N of Bend, Oregon", "north of Bend, Oregon", "201"),
      ("N. Bend, Oregon", "North Bend, Oregon", "201"),
      ("5 mi N Bend, Oregon", "5 mi north of Bend, Oregon", "201"),
      ("North Fork of Pine Creek", "North Fork Pine Creek", "201"),
    ] {
      expect (first, outcome(accept_new(cleo, :place, [first, second]))) == (first, wanted)
    }

    id = catalog_with(cleo, :place, ["north of Bend, Oregon"])[0]
    expect outcome(cleo.patch("/specimens/{id}", `{"place":"North Bend, Oregon"}`))
      == "overrules_label"
  })
}

test "an \"of\" after anything else is ignored" {
  name = each("North Fork", "Isle", "Mt.", "Northern Gulf", "N. Fork")
  expect fit("{name} of Pine", "{name} Pine")
  expect fit(each("U.S. of A.", "U. S. of America"), "USA")
}

test "the same words fit wherever their commas are, even beside a direction" {
  expect fit("Hwy 20, N of Bend, Oregon", "Hwy 20 north of Bend Oregon")
  expect not fit("Hwy 20, N of Bend, Oregon", "Hwy 20, N Bend Oregon")
}

test "places with different Roman numerals conflict, even after a full stop" {
  units = ["", "I", "II", "III", "IV", "V", "VI", "VII", "VIII", "IX"]
  numerals = List.filled_by(39, at => "X".repeat((at + 1) / 10) + units[(at + 1) % 10])
  expect_told_apart(numerals.map(numeral => ["Camp {numeral}", "Camp {numeral}."]))
}

test "a name of several words fits its initials, with or without full stops" {
  names = [
    "USA/U.S.A./U. S. A./US/U.S./United States/United States of America",
    "UK/U.K./United Kingdom",
    "NSW/N.S.W./New South Wales",
    "NY/N.Y./New York",
    "WV/W.V./W. Va./West Virginia",
    "BC/B.C./British Columbia",
  ]

  (before, after) = each(("", ""), ("Salem, ", ""), ("Salem ", ""), ("", ", Salem"), ("", " Salem"))
  expect_told_apart(names.map(ways => ways.split('/').map(way => "{before}{way}{after}")))
}

test "some texts name no place" {
  expect read(each("", " ?", "Unknown", "[no locality]", "s. loc.", "the")) is none
}

test "a fuller place covers a vaguer one, and not the other way around" {
  expect place("Blue Cr., Ore.").covers(place("Oregon"))
  expect not place("Oregon").covers(place("Blue Cr., Ore."))
}

fn spelled(full: Str, label: Str) -> Text { place(full).spelled_as_on(place(label)) else "same" }

test spelled {
  "Jackson, Miss.", "Missouri"              => "jackson, missouri"
  "Miss., Jackson", "Jackson, MO"           => "mo, jackson"
  "S., Ore.", "Salem Oregon"                => "salem, oregon"
  "Mt. Hood, 1,500 m.", "Mount Hood"        => "mount hood, 1500 m."
  "M., Miss.", "Missoula, Montana"          => "montana, missoula"
  "New York, N. York", "New York, New York" => "new york, new york"
  "M., USA, M.", "Macon, Missouri"          => "macon, us, missouri"

  "Jackson, Missouri", "Miss."              => "same"
  "Cal., Calaveras", "Calaveras"            => "same"
}

test "a respelled place still fits both its label and its correction" {
  ways = [
    "N.E.", "NE", "north-east", "N. of E.", "north of E.", "north of east", "N East", "N.S.W.",
    "N. E. of", "NE of", "north E", "N of",
  ]

  (long, short) = each(("5 mi", "5 mi."), ("creek", "Cr."))
  (label, full) = ("{long} {each(ways)} Portland", "{short} {each(ways)} Portland, Ore.")
  if not place(full).covers(place(label)) { return }
  known = place(full).spelled_as_on(place(label)) else panic("it has the label's first word")
  expect fit(known, label) and fit(known, full)
}

test "any place covers itself" (text: Text) {
  if read(text) is some(found) { expect found.covers(found) }
}

test "each abbreviation in the glossary fits each of its meanings" {
  for short, meanings in glossary {
    expect meanings.all(meaning => fit("{short} x", "{meaning} x"))
  }
}

fn prepared(text: Str) -> Place {
  var found = place(text)
  _ = found.prepare()
  found
}

test "the quick tests for an implied part rule out none that matches" {
  parts = [
    "M.", "Miss.", "Miss", "Missouri", "MO", "Mo.", "Mt.", "Mtn", "Mountain", "Montana", "Mont.",
    "N. Dakota", "North Dakota", "N.D.", "ND", "km 5", "5 km", "5 kilometres",
  ]

  origin = each(Origin.region, :other_name)
  for own in parts {
    for entered in parts {
      var full = prepared("Salem, {own}")
      full.imply(Region(place("{entered}, USA")), origin, Frozen.of(Region(place("Salem"))))
      for wanted in parts {
        vague = prepared("{wanted}, USA")
        expect full.covers(vague)
          == (full.pair_with(vague.unsketched().own_parts(), :as_compared) is not none)
      }
    }
  }
}

test "the same words match as much by one origin as by another, wherever that's relied on" {
  (first, second, strictness) = (each(Origin.all), each(Origin.all), each(Strictness.all))
  if not matches_as_much(first, second) { return }
  parts = ["M.", "Miss.", "Missouri", "MO", "N. Dakota", "North Dakota", "N.D.", "ND"].map(
    text => place(text).all_words
  )
  for part in parts {
    (wider, narrower) =
      (Spelling { words: part, origin: first }, Spelling { words: part, origin: second })
    expect parts.all(
      wanted => wider.matches(wanted, strictness) or not narrower.matches(wanted, strictness)
    )
  }
}

// Returns the place with sketches that need nothing, so that only its words decide what covers it.
fn Place.unsketched(self) -> Place {
  held = @held.map(each => Held {
    ..each,
    part: Frozen.of(Part { words: each.part.words, sketch: Sketch.blank() }),
  })

  Place { ..self, sketch: Sketch.blank(), held }
}

test "a sketch rules out no place that's covered" {
  entries = each(
    "",
    "Salem < Marion Co. | Oregon < USA | Ore. = Oregon | Baja California = BC | Ceylon = Sri Lanka",
  )

  parts = [
    "", "Salem", "Sal.", "S.", "Salina", "Oregon", "Ore.", "OR", "Orem", "Marion County", "USA",
    "U.S.", "United States", "BC", "B.C.", "Baja California", "British Columbia", "Ceylon",
    "Sri Lanka", "km 5", "5 km", "km 36", "Москва", "М.",
  ]

  gazetteer = Gazetteer(entries_of(entries))
  all = parts
    .flat_map(part => ["{part}", "{part}, Oregon", "Salem {part}", "{part}, S."])
    .filter_map(text => read(text).map(found => gazetteer.applied_to(found)))
  for vague in all {
    unsketched = vague.unsketched()
    expect all.all(full => full.covers(vague) == full.covers(unsketched))
  }
}

table Wording | text: Str {
  initial     | "M."
  miss        | "Miss."
  missouri    | "Missouri"
  mississippi | "Mississippi"
  mo          | "MO"
  mt          | "Mt."
  montana     | "Montana"
  macon       | "Macon"
  new_mexico  | "New Mexico"
  nm          | "NM"
}

type Wordings = List<Wording> where 1 <= it.size <= 3
type Ambiguous = List<(Wordings, Relation, Wordings)> where it.size <= 6

fn joined(wordings: Wordings) -> Text { wordings.map(each => each.text).join(", ") }

// All that the place has or implies which could be this part, in the order that it was found.
fn Place.candidates_for(self, short: [Word]) -> List<Phrase> {
  @held.map(each => each.part.words).filter(part => is_same_part(part, short))
}

// The limit in NOTES.md. An abbreviation that could be several of a place's parts is counted as the
// first that's found, and this is whether a new entry has changed the order of those.
fn is_recounted(was: Place, now: Place) -> Bool {
  (was.held + now.held).map(each => each.part.words).any(short => {
    (before, after) = (was.candidates_for(short), now.candidates_for(short))
    all = before + after
    all.any(a => all.any(b => not is_same_part(a, b))) and after.first_items(before.size) != before
  })
}

// This passes over an entry that meets that limit, and goes on to check those after it.
test "a new entry never puts two places in conflict, unless it recounts an abbreviation" (
  said: Ambiguous,
  full: Wordings,
  others: [Wordings; 8],
) {
  entries = said.map(((named, relation, other)) => Entry {
    place: joined(named),
    relation,
    other: joined(other),
  })

  var was = place(joined(full)), covered = List<Wordings>()
  for count in 0..=entries.size {
    gazetteer = Gazetteer(entries[..count])
    now = gazetteer.applied_to(place(joined(full)))
    covering = others.filter(other => now.covers(gazetteer.applied_to(place(joined(other)))))
    expect covered.all(other => covering.has(other)) or is_recounted(was, now)
    (was, covered) = (now, covering)
  }
}

test "the abbreviation that's recounted may be implied, and the other place needn't repeat a part" {
  (entries, new, full, other) = each(
    (
      "Mississippi = New Mexico | Mississippi < MO",
      "Montana = Missouri",
      "Mt., New Mexico, M.",
      "MO, M., MO",
    ),
    (
      "NM < M., Miss., Macon | Macon < MO | NM, MO = Macon, New Mexico",
      "NM < New Mexico, Montana",
      "NM",
      "M., Miss., Miss.",
    ),
    (
      "Mt., Mt. < NM, Mississippi | NM < Mississippi, NM, Miss. | NM < New Mexico, Montana",
      "M. < Montana",
      "M., NM, Mississippi",
      "Miss., MO, Montana",
    ),
  )

  (before, after) = (Gazetteer(entries_of(entries)), Gazetteer(entries_of("{entries} | {new}")))
  (was, now) = (before.applied_to(place(full)), after.applied_to(place(full)))
  expect was.covers(before.applied_to(place(other))) and is_recounted(was, now)
  expect not now.covers(after.applied_to(place(other)))
}
