import keys
import server/scenarios
import ./scene { add_to, catalog_with, displayed, proposed, with_curator }

fn team(text: Str) -> Team { read(text) else panic("it names someone") }

fn fit(a: Str, b: Str) -> Bool {
  expect compatible(team(a), team(b)) == compatible(team(b), team(a))
  compatible(team(a), team(b))
}

test fit {
  "J. Smith", "John Smith"                            => true
  "J Smith", "SMITH, John A."                         => true
  "Smith J.A.", "leg. Dr. John Adam Smith"            => true
  "Smith", "Jane Smith"                               => true
  "J.S.", "John Smith"                                => true
  "Wm. O'Brien", "William OBrien"                     => true
  "Geo. Müller", "George Muller"                      => true
  "Smith, J. & Jones, A.", "Ann Jones and John Smith" => true
  "J. Smith, A. Jones", "Jones; Smith"                => true
  "J. Smith et al.", "J. Smith & A. Jones"            => true
  "Smith & J. Smith", "John Smith & Ann Smith"        => true
  "John Smith, Jr.", "J. Smith Jr"                    => true
  "Smith Jr.", "John Smith Jr."                       => true
  "John Smith Jr.", "John A. Smith Jr."               => true
  "John Smith III", "John Smith"                      => true
  "J. & A. Smith", "John Smith"                       => true
  "J.S. & Jones", "John Smith"                        => true
  "J.S., Jones", "John Smith"                         => true
  "Smith, J., A. & B. Jones", "John Adam Smith"       => true

  "John Smith", "Jane Smith"                          => false
  "J. A. Smith", "J. B. Smith"                        => false
  "J. Smith", "J. Smithson"                           => false
  "John Smith Jr.", "John Smith Sr."                  => false
  "John Smith Sr.", "John S. Smith Jr."               => false
  "J. & A. Smith", "B. Jones"                         => false
  "Smith, J. & A.", "B. Adams"                        => false
  "J. Smith & A. Jones", "J. Smith & B. Lee"          => false
  "J. Smith & A. Jones", "A. Smith & J. Jones"        => false
}

// One of the Smiths, as far as a label says.
data Smith { given: List<Text>, suffix: Text }

fn smiths() -> List<Smith> {
  ["", "John", "John Sam", "John Joe", "John Ian", "Sam"].flat_map(
    names => ["", "Jr.", "Sr.", "II", "III"].map(suffix => {
      Smith { given: names.words().map(name => copy name), suffix }
    })
  )
}

fn Smith.spellings(self) -> List<Text> {
  [@given.join(" "), @given.map(name => "{name[..1]}.").join(" ")].flat_map(given => [
    "{given} Smith {@suffix}",
    "{given} Smith, {@suffix}",
    "Smith, {given}, {@suffix}",
    "Smith, {given} {@suffix}",
    "Smith {@suffix}, {given}",
  ])
}

test "two names fit just when the given names and the suffixes that both have are the same" {
  (a, b) = (each(smiths()), each(smiths()))
  shared = min(a.given.size, b.given.size)
  could_be_one = a.given[..shared] == b.given[..shared]
    and (a.suffix == b.suffix or a.suffix == "" or b.suffix == "")
  says_all = could_be_one and shared == b.given.size and (a.suffix == b.suffix or b.suffix == "")
  for text in a.spellings() {
    for other in b.spellings() {
      expect fit(text, other) == could_be_one and team(text).covers(team(other)) == says_all
    }
  }
}

test "a team fits just its own members, however it's written" {
  (first, second) = (each("J.", "J. B."), each("A.", "A.C."))
  with_word = each("&", "and", "et")
  text = each(
    "{first} Smith {with_word} {second} Smith",
    "{first} {with_word} {second} Smith",
    "Smith, {first} {with_word} Smith, {second}",
    "Smith, {first} {with_word} {second}",
    "leg. {first} {with_word} {second} Smith",
  )

  people = ["John", "Ann", "Bo"].flat_map(
    given => ["Smith", "Jones", "Adams", "Brown", "Clark"].map(surname => "{given} {surname}")
  )
  expect people.filter(person => fit(text, person)).join(", ") == "John Smith, Ann Smith"
}

test "initials that begin a list share the next surname, whatever is between them" {
  smiths = [("J.", "John Smith"), ("A. C.", "Ann Smith"), ("B", "Bo Smith"), ("D.", "Di Smith")]
  listed = smiths[..each(2, 3, 4)]
  var text = copy each("", "leg. ", "Coll.: ")
  for (initials, _) in listed[..listed.size - 1] {
    text += "{initials}{each(", ", " & ", ", and ")}"
  }

  (rest, companion) =
    each(("", ""), (", Jr.", ""), (", A. Jones", ", Ann Jones"), (" & Jones, A.", ", Ann Jones"))
  text += "{listed[listed.size - 1].0} Smith{rest}"

  people = ["Smith", "Jones", "Adams", "Brown", "Clark"].flat_map(
    surname => ["John", "Ann", "Bo", "Di"].map(given => "{given} {surname}")
  )
  wanted = listed.map(((_, name)) => name).join(", ") + companion
  expect (text, people.filter(person => fit(text, person)).join(", ")) == (text, wanted)
}

// Another of the Smiths, with a title or none.
data Titled { title: Text, given: Text }

fn titled_smiths() -> List<Titled> {
  ["", "Mr.", "Mrs.", "Miss", "Ms."].flat_map(title => ["", "Max", "Jo"].map(given => Titled {
    title,
    given,
  }))
}

fn Titled.spellings(self) -> List<Text> {
  [@given[..], @given.first_bytes(1)].flat_map(given => [
    "{@title} {given} Smith",
    "leg. {@title.trim_suffix(".")} {given} Smith",
    "Smith, {@title} {given}",
    "Smith, {given} ({@title})",
  ])
}

// Mrs. John Smith isn't John Smith, so only a bare surname fits her without her title.
fn Titled.is_hers(self) -> Bool { @title is "Mrs." | "Miss" | "Ms." }
fn Titled.is_his(self) -> Bool { @title == "Mr." or (@title == "" and @given != "") }
fn Titled.is_bare(self) -> Bool { @title == "" and @given == "" }

test "two names fit just when their titles and their given names allow it" {
  (a, b) = (each(titled_smiths()), each(titled_smiths()))
  titles_fit = a.title == b.title or (a.is_his() and b.is_his()) or a.is_bare() or b.is_bare()
  could_be_one = titles_fit and (a.given == b.given or a.given == "" or b.given == "")
  for text in a.spellings() {
    for other in b.spellings() {
      expect (text, other, fit(text, other)) == (text, other, could_be_one)
    }
  }
}

test "no name that could be hers is taken to say all that Mr. Smith does" {
  for smith in titled_smiths() {
    for text in smith.spellings() {
      expect (text, team(text).covers(team("Mr. Smith"))) == (text, smith.is_his())
    }
  }
}

test "no initial is short for a title" {
  title = each("Mrs.", "Miss", "Ms.", "Mme.", "Mlle", "Sir", "Lady", "Capt.", "Dr.", "Mr.")
  expect not fit("{title[..1]}. Smith", "{title} J. Smith")
  expect not fit("{title[..1]}. J. Smith", "{title} J. Smith")
}

test "a couple is two people, however it's written" {
  with_word = each("&", "and")
  text = each(
    "Mr. {with_word} Mrs. J. Smith",
    "leg. Mrs {with_word} Mr J. Smith",
    "Mr. J. {with_word} Mrs. J. Smith",
    "Mrs. J. {with_word} Mr. J. Smith",
    "Mr. J. Smith {with_word} Mrs. J. Smith",
    "Smith, Mr. {with_word} Mrs. J.",
    "Smith, Mr. J. {with_word} Mrs. J.",
  )

  people = ["", "Mr.", "Mrs.", "Miss"].flat_map(
    title => ["J. Smith", "B. Smith", "J. Jones"].map(name => "{title} {name}")
  )
  expect team(text).size() == 2
  expect people.filter(person => fit(text, person)).join(",")
    == " J. Smith,Mr. J. Smith,Mrs. J. Smith"
}

test "Mr. Smith's specimen doesn't become Mrs. Smith's"
    with scenarios, keys.Keys, keys.KeyChecks = scene.test_keys() {
  with_curator(cleo => {
    _ = catalog_with(cleo, :collector, ["Mr. Smith", "Mrs. Smith"])
    expect proposed(cleo) == ""
    expect cleo.post("/events", `{"specimen_ids":[1,2],"collector":"Mrs. Smith"}`).status() == 201
    expect add_to(cleo, 1, catalog_with(cleo, :collector, ["Mr. & Mrs. Smith"])).status() == 200
    for (id, name) in [(1, "Mr. Smith"), (3, "Mr. & Mrs. Smith")] {
      expect displayed(cleo, id) == "{name} | Salem, Oregon | 12 June 1923"
      expect cleo.get("/specimens/{id}").json_at("exceptions") == `["collector"]`
    }
  })
}

test "collectors are proposed together only if their titles allow it"
    with scenarios, keys.Keys, keys.KeyChecks = scene.test_keys() {
  (first, second, wanted) = each(
    ("Mr. Smith", "Miss Smith", ""),
    ("M. Smith", "Mrs. J. Smith", ""),
    ("Mr. Smith", "John Smith", "[1,2]"),
    ("Smith", "Mrs. Smith", "[1,2]"),
    ("Mrs. Smith", "Mrs. J. Smith", "[1,2]"),
    ("M. Smith", "Mary Smith", "[1,2]"),
  )

  with_curator(cleo => {
    _ = catalog_with(cleo, :collector, [first, second])
    expect proposed(cleo) == wanted
  })
}

test "some texts name nobody" {
  expect read(each("", "?", "Anon.", "leg.", "unknown")) is none
}

test "a fuller name covers a vaguer one, and not the other way around" {
  (full, vague) =
    (team("J. A. Smith & B. Lee"), team(each("Smith & Lee", "J. A. Smith", "John Smith")))
  expect full.covers(vague) and not vague.covers(full)
}

test "any team covers itself" (text: Text) {
  if read(text) is some(found) { expect found.covers(found) }
}
