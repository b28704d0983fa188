// Labels that read alike but mean different things are kept apart, wherever values are compared.
import json
import keys
import server/scenarios { Reply, TestClient }
import ./facts { Field }
import ./scene {
  accept, accept_new, add_to, catalog, catalog_with, displayed, enter, outcome, proposed,
  with_curator,
}

with scenarios
with keys.Keys, keys.KeyChecks = scene.test_keys()

fn correcting(cleo: TestClient, id: Int, field: Field, text: Str) -> Text {
  outcome(cleo.patch("/specimens/{id}", json.object().put(field.name, text).finish()))
}

// The places of the events within a region.
fn within(cleo: TestClient, region: Str) -> Text {
  page = cleo.get("/events?within={region.percent_encode()}")
  List.filled_by(page.int_at("items.size"), at => page.text_at("items.{at}.place")).join(" | ")
}

// Each proposal as its specimens' letters, its date, and the letters of those that are uncertain.
fn proposals_of(cleo: TestClient, letters: Str, query: Str = "") -> List<Text> {
  page = json.parse(cleo.get("/proposals{query}").body)
  found = page.at("items").items().map(item => {
    uncertain = item.at("uncertain").items().map(each => named(letters, each)).join("")
    "{named(letters, item)} {item.at("shared").at("date").text()} ?{uncertain}"
  })

  found.sorted()
}

fn named(letters: Str, item: json.Node) -> Text {
  item.at("specimen_ids").decode<List<Int>>().map(id => letters[id - 1..id]).sorted().join("")
}

test "June 23rd is a day, and not a year" {
  with_curator(cleo => {
    ids = catalog_with(cleo, :date, ["June 23rd", "12 June 1923"])
    expect cleo.get("/specimens/1").json_at("date_read_as") == `["XXXX-06-23"]`
    expect proposed(cleo) == "" and outcome(accept(cleo, ids)) == "incompatible"
    expect correcting(cleo, 1, :date, "12 June 1923") == "overrules_label"
    expect outcome(accept_new(cleo, :date, ["June 23rd", "23 June 1950"])) == "201"
    expect outcome(accept_new(cleo, :date, ["June 23", "12 June 1923"])) == "201"
  })
}

test "Mr. Smith's specimen doesn't become Mrs. Smith's" {
  with_curator(cleo => {
    _ = catalog_with(cleo, :collector, ["Mr. Smith", "Mrs. Smith"])
    expect proposed(cleo) == ""
    expect cleo.post("/events", `{"specimen_ids":[1,2],"collector":"Mrs. Smith"}`).status() == 201
    expect add_to(cleo, 1, catalog_with(cleo, :collector, ["Mr. & Mrs. Smith"])).status() == 200
    for (id, name) in [(1, "Mr. Smith"), (3, "Mr. & Mrs. Smith")] {
      expect displayed(cleo, id) == "{name} | Salem, Oregon | 12 June 1923"
      expect cleo.get("/specimens/{id}").json_at("exceptions") == `["collector"]`
    }
  })
}

test "collectors are proposed together only if their titles allow it" {
  (first, second, wanted) = each(
    ("Mr. Smith", "Miss Smith", ""),
    ("M. Smith", "Mrs. J. Smith", ""),
    ("Mr. Smith", "John Smith", "[1,2]"),
    ("Smith", "Mrs. Smith", "[1,2]"),
    ("Mrs. Smith", "Mrs. J. Smith", "[1,2]"),
    ("M. Smith", "Mary Smith", "[1,2]"),
  )

  with_curator(cleo => {
    _ = catalog_with(cleo, :collector, [first, second])
    expect proposed(cleo) == wanted
  })
}

test "north of Bend isn't the town of North Bend" {
  with_curator(cleo => {
    for (first, second, wanted) in [
      ("North Bend, Oregon", "north of Bend, Oregon", "incompatible"),
      ("N Bend, Oregon", "N of Bend, Oregon", "incompatible"),
      ("N of Bend, Oregon", "north of Bend, Oregon", "201"),
      ("N. Bend, Oregon", "North Bend, Oregon", "201"),
      ("5 mi N Bend, Oregon", "5 mi north of Bend, Oregon", "201"),
      ("North Fork of Pine Creek", "North Fork Pine Creek", "201"),
    ] {
      expect (first, outcome(accept_new(cleo, :place, [first, second]))) == (first, wanted)
    }

    id = catalog_with(cleo, :place, ["north of Bend, Oregon"])[0]
    expect correcting(cleo, id, :place, "North Bend, Oregon") == "overrules_label"
  })
}

test "an entry doesn't make one place of two that share an abbreviation" {
  (name, short, other) =
    each(("Western Australia", "WA", "Washington"), ("Baja California", "BC", "British Columbia"))

  entry = each("{name} = {short}", "{short} = {name}")
  (first, both, second) = ("Albany, {name}", "Albany, {short}", "Albany, {other}")
  with_curator(cleo => {
    expect enter(cleo, entry).status() == 201
    ids = catalog_with(cleo, :place, [first, second])
    expect proposed(cleo) == "" and outcome(accept(cleo, ids)) == "incompatible"

    // Nor does correcting both labels to the abbreviation.
    expect ids.all(id => correcting(cleo, id, :place, both) == "200")
    expect proposed(cleo) == "" and outcome(accept(cleo, ids)) == "incompatible"

    expect outcome(accept_new(cleo, :place, [first, both])) == "201"
    expect outcome(accept_new(cleo, :place, [second, both])) == "201"
    expect outcome(accept_new(cleo, :place, [first, second, both])) == "incompatible"
  })
}

test "Perth isn't within Washington" {
  with_curator(cleo => {
    expect enter(cleo, "Western Australia = WA | Washington < USA").status() == 201
    (perth, seattle) = ("Perth, Western Australia", "Seattle, Washington")
    expect [perth, seattle].all(place => outcome(accept_new(cleo, :place, [place])) == "201")
    expect within(cleo, "Washington") == seattle and within(cleo, "USA") == seattle
    expect within(cleo, "Western Australia") == perth
    expect outcome(accept_new(cleo, :place, [seattle, "United States"])) == "201"
  })
}

// A and B spell it out one way, and C and D another. E abbreviates it, and has the fullest date.
table Doubt | field: Field | first: Str                  | second: Str          | short: Str {
  initial   | :collector   | "John Smith"                | "Jane Smith"         | "J. Smith"
  state     | :place       | "Jackson, Mississippi"      | "Jackson, Missouri"  | "Jackson, Miss."
  entered   | :place       | "Albany, Western Australia" | "Albany, Washington" | "Albany, WA"
}

fn Doubt.catalog(self, cleo: TestClient, letters: Str, second_date: Str = "June 1923") {
  expect enter(cleo, "Western Australia = WA").status() == 201
  catalog(cleo, letters.char_list().map(letter => {
    (text, date) = match letter {
      'A' | 'B' => (@first, "June 1923")
      'C' | 'D' => (@second, second_date)
      else => (@short, "12 June 1923")
    }

    if @field == :collector { (text, "Salem, Oregon", date) } else { ("Lee", text, date) }
  }))
}

test "an abbreviated label that fits two groups is uncertain in both, in any order" {
  doubt = each(Doubt.all)
  letters = each("ABCDE", "ABECD", "CDABE", "CDEAB", "EABCD", "ECDAB")
  with_curator(cleo => {
    doubt.catalog(cleo, letters)
    expect proposals_of(cleo, letters) == ["AB June 1923 ?E", "CD June 1923 ?E"]
  })
}

test "it's uncertain between two single specimens too, and can be accepted with either" {
  with_curator(cleo => {
    Doubt.initial.catalog(cleo, "ACE")
    expect proposed(cleo) == ""
    expect proposals_of(cleo, "ACE", "?uncertain=true") == ["A June 1923 ?E", "C June 1923 ?E"]
    expect accept(cleo, [1, 3]).status() == 201
  })
}

test "it's uncertain between an event and a group" {
  doubt = each(Doubt.all)
  with_curator(cleo => {
    doubt.catalog(cleo, "ABCDE")
    expect accept(cleo, [1]).status() == 201
    expect proposals_of(cleo, "ABCDE") == ["B June 1923 ?E", "CD June 1923 ?E"]
  })
}

test "an abbreviated label that fits just one group is in it" {
  with_curator(cleo => {
    Doubt.initial.catalog(cleo, "ABCDE", "July 1923")
    expect proposals_of(cleo, "ABCDE") == ["ABE 12 June 1923 ?", "CD July 1923 ?"]
  })
}
