import keys
import server/scenarios
import ./scene { accept, accept_new, add_to, catalog, catalog_with, proposed, shown, with_curator }

with scenarios
with keys.Keys, keys.KeyChecks = scene.test_keys()

test "a proposal is accepted, and a later specimen is proposed for its event" {
  with_curator(cleo => {
    catalog(cleo, [
      ("J. Smith", "Mt. Hood", "12.vi.1923"),
      ("John Smith", "Mount Hood", "June 1923"),
    ])
    first = cleo.get("/proposals")
    expect first.json_at("items.0.shared")
      == `{"collector":"John Smith","place":"Mount Hood","date":"12.vi.1923"}`
    expect first.json_at("items.0.event_id") == "null" and proposed(cleo) == "[1,2]"
    expect accept(cleo, [1, 2]).status() == 201 and proposed(cleo) == ""

    catalog(cleo, [("Smith", "Mt Hood", "1923")])
    expect cleo.get("/proposals").int_at("items.0.event_id") == 1 and proposed(cleo) == "[3]"
    expect add_to(cleo, 1, [3]).status() == 200 and proposed(cleo) == ""
  })
}

test "an event's vague collector doesn't bridge two that conflict" {
  with_curator(cleo => {
    catalog(cleo, List.filled(2, ("J. Smith", "Bend", "1930")))
    expect accept(cleo, [1, 2]).status() == 201
    catalog(cleo, [("John Smith", "Bend", "1930"), ("Jane Smith", "Bend", "1930")])
    expect proposed(cleo) == "[3]" and add_to(cleo, 1, [3]).status() == 200
    expect proposed(cleo) == ""

    // A curator may still group them by hand.
    expect add_to(cleo, 1, [4]).status() == 200
  })
}

test "of two collectors that an event's initial could stand for, the fuller is proposed" {
  with_curator(cleo => {
    expect accept_new(cleo, :collector, ["J. Smith"]).status() == 201
    _ = catalog_with(cleo, :collector, ["Jane Smith", "Jonathan Smith"])
    page = cleo.get("/proposals")
    expect proposed(cleo) == "[3]" and page.int_at("items.0.event_id") == 1
    expect page.json_at("items.0.uncertain") == "[]"
    expect add_to(cleo, 1, [3]).status() == 200
    expect shown(cleo, 3) == "J. Smith | Salem, Oregon | 12 June 1923 []"
    expect proposed(cleo) == ""
  })
}

test "a detached specimen isn't proposed again until it's corrected" {
  with_curator(cleo => {
    catalog(cleo, List.filled(4, ("Lee", "Salem", "1923")))
    _ = cleo.post("/specimens/4/detach", "")
    expect proposed(cleo) == "[1,2,3]"
    _ = accept(cleo, [1, 2, 3])
    _ = cleo.post("/specimens/3/detach", "")
    _ = cleo.patch("/specimens/3", `{"date":"1923"}`)
    expect proposed(cleo) == ""
    for id in [3, 4] {
      _ = cleo.patch("/specimens/{id}", `{"date":"1924","overrule":true}`)
    }

    expect proposed(cleo) == "[3,4]"
  })
}

test "proposals come a page at a time, and those that are only uncertain on request" {
  with_curator(cleo => {
    catalog(cleo, ["1921", "1922", "1923", "1923", "1922", ""].map(date => ("Lee", "Salem", date)))
    first = cleo.get("/proposals?limit=1")
    expect first.json_at("items.0.specimen_ids") == "[2,5]"
    expect first.json_at("items.0.uncertain.0.specimen_ids") == "[6]"
    expect proposed(cleo, "?limit=1&after={first.text_at("next")}") == "[3,4]"
    expect proposed(cleo, "?uncertain=true") == "[1] [2,5] [3,4]"
  })
}

test "a page has 1 to 100 proposals" {
  with_curator(cleo => {
    expect [0, 1, 100, 101].map(limit => cleo.get("/proposals?limit={limit}").status())
      == [400, 200, 200, 400]
  })
}
