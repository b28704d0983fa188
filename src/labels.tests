// When a label still counts as known, though its specimen displays something else.
import json
import keys
import server/db
import server/scenarios { TestClient }
import server/test_db
import ./scene { accept, add_to, catalog, catalog_with, displayed, proposed, refused, with_curator }

with scenarios
with keys.Keys, keys.KeyChecks = scene.test_keys()

fn correct(cleo: TestClient, path: Str, field: Str, value: Text?) {
  name = if path.starts_with("/places") { "name" } else { field }
  expect cleo.patch(path, "\{\"{name}\":{json.encode(value)}}").status() == 200
}

// Makes a correction that's refused without the flag.
fn overrule(cleo: TestClient, path: Str, field: Str, value: Str) {
  body = json.object().put(field, value)
  expect cleo.patch(path, (copy body).finish()).text_at("code") == "overrules_label"
  expect cleo.patch(path, body.put("overrule", true).finish()).status() == 200
}

test "a label's place counts after it's made vaguer" {
  with_curator(cleo => {
    _ = catalog_with(cleo, :place, ["Salem, Oregon", "Bend, Oregon"])
    correct(cleo, "/specimens/1", "place", "Oregon")
    expect displayed(cleo, 1) == "Lee | Oregon | 12 June 1923"
    expect proposed(cleo) == "" and proposed(cleo, "?uncertain=true") == ""
    _ = refused(cleo, "incompatible", () => accept(cleo, [1, 2]))
  })
}

test "a label counts after its event is made vaguer and it's detached" {
  with_curator(cleo => {
    _ = catalog_with(cleo, :date, ["12 June 1923", "13 June 1923"])
    expect accept(cleo, [1]).status() == 201
    correct(cleo, "/events/1", "date", "June 1923")
    expect cleo.post("/specimens/1/detach", "").text_at("date") == "June 1923"
    _ = refused(cleo, "incompatible", () => accept(cleo, [1, 2]))
    expect add_to(cleo, 1, [2]).status() == 200
    _ = refused(cleo, "incompatible", () => add_to(cleo, 1, [1]))
  })
}

test "a label counts after its value is removed, until a correction contradicts it" {
  with_curator(cleo => {
    _ = catalog_with(cleo, :date, ["12 June 1923", "13 June 1923"])
    expect accept(cleo, [2]).status() == 201
    correct(cleo, "/specimens/1", "date", none)
    expect proposed(cleo) == ""
    _ = refused(cleo, "incompatible", () => add_to(cleo, 1, [1]))
    _ = refused(
      cleo,
      "incompatible",
      () => cleo.post("/events", `{"specimen_ids":[1],"date":"13 June 1923"}`),
    )
    overrule(cleo, "/specimens/1", "date", "13 June 1923")
    expect add_to(cleo, 1, [1]).status() == 200
    expect cleo.get("/specimens/1").text_at("label.date") == "12 June 1923"
  })
}

test "specimens that display the same are told apart by their labels" {
  with_curator(cleo => {
    _ = catalog_with(cleo, :date, ["12 June 1923", "13 June 1923"])
    for id in [1, 2] { correct(cleo, "/specimens/{id}", "date", "June 1923") }
    expect proposed(cleo) == ""
    _ = refused(cleo, "incompatible", () => accept(cleo, [1, 2]))
    _ = catalog_with(cleo, :date, ["12.vi.1923"])
    expect proposed(cleo) == "[1,3]" and accept(cleo, [1, 3]).status() == 201
    expect displayed(cleo, 1) == "Lee | Salem, Oregon | 12.vi.1923"
  })
}

test "a correction that completes a label takes its place" {
  with_curator(cleo => {
    catalog(cleo, [("Lee", "Salem", "1923"), ("Lee", "Oregon", "1923")])
    _ = refused(cleo, "incompatible", () => accept(cleo, [1, 2]))
    correct(cleo, "/specimens/1", "place", "Salem, Oregon")
    expect accept(cleo, [1, 2]).status() == 201
    correct(cleo, "/events/1", "place", "Oregon")
    correct(cleo, "/events/1", "place", none)
  })
}

test "a label counts in an event, until a correction to the event contradicts it" {
  with_curator(cleo => {
    _ = catalog_with(cleo, :date, ["12 June 1923", "13 June 1923", "June 1923"])
    correct(cleo, "/specimens/1", "date", "June 1923")
    expect accept(cleo, [1, 3]).status() == 201
    expect displayed(cleo, 1) == "Lee | Salem, Oregon | June 1923"
    expect cleo.get("/specimens/1").json_at("exceptions") == "[]"
    _ = refused(cleo, "incompatible", () => add_to(cleo, 1, [2]))
    _ = refused(cleo, "incompatible", () => cleo.patch("/specimens/3", `{"date":"13 June 1923"}`))
    overrule(cleo, "/events/1", "date", "13 June 1923")
    expect add_to(cleo, 1, [2]).status() == 200
  })
}

test "a specimen is uncertain in just the groups that its label fits" {
  with_curator(cleo => {
    _ = catalog_with(cleo, :date, ["12 June 1923", "13 June 1923", "4 July 1923", "June 1923"])
    correct(cleo, "/specimens/4", "date", "1923")
    expect proposed(cleo, "?uncertain=true") == "[1] [2]"

    // It's no less uncertain when the others display as little as it does.
    for id in 1..=3 { correct(cleo, "/specimens/{id}", "date", "1923") }
    for date in ["1923", "June 1923"] {
      correct(cleo, "/specimens/4", "date", date)
      expect proposed(cleo) == "" and proposed(cleo, "?uncertain=true") == "[1] [2]"
    }
  })
}

test "a proposal lists each displayed wording once" {
  with_curator(cleo => {
    _ = catalog_with(cleo, :date, ["June 1923", "12 June 1923", "June 1923"])
    correct(cleo, "/specimens/2", "date", "June 1923")
    page = cleo.get("/proposals")
    expect page.json_at("items.0.wordings.0.specimen_ids") == "[1,2,3]"
    expect page.text_at("items.0.shared.date") == "June 1923"
  })
}

test "a label counts again once nothing contradicts it" {
  with_curator(cleo => {
    _ = catalog_with(cleo, :date, ["12 June 1923", "13 June 1923"])
    overrule(cleo, "/specimens/1", "date", "13 June 1923")
    correct(cleo, "/specimens/1", "date", "June 1923")
    _ = refused(cleo, "incompatible", () => accept(cleo, [1, 2]))

    // What it displayed when it joined is still known, so that goes on overruling the label.
    overrule(cleo, "/specimens/1", "date", "13 June 1923")
    expect accept(cleo, [1, 2]).status() == 201
    correct(cleo, "/events/1", "date", "June 1923")
    expect cleo.post("/specimens/1/detach", "").status() == 200
    _ = refused(cleo, "incompatible", () => add_to(cleo, 1, [1]))
  })
}

test "an event that already holds a conflict can be read, and its specimens detached" {
  with_curator(cleo => {
    _ = catalog_with(cleo, :date, ["12 June 1923", "13 June 1923", "June 1923"])
    expect cleo.post("/events", `{"specimen_ids":[1],"date":"June 1923"}`).status() == 201
    with db.Pool = db.new_pool(), db.Db = test_db.of_scene() {
      _ = db.execute("update specimen set own_date = 'June 1923'")
      _ = db.execute("update membership set date = null")
      _ = db.execute("insert into membership (specimen_id, event_id) values (2, 1)")
    }

    expect cleo.get("/events/1").int_at("specimen_count") == 2
    expect cleo.get("/events/1/specimens").int_at("items.size") == 2
    expect proposed(cleo, "?uncertain=true") == ""
    _ = refused(cleo, "incompatible", () => add_to(cleo, 1, [3]))
    expect cleo.post("/specimens/2/detach", "").text_at("date") == "June 1923"
    expect proposed(cleo) == "[3]" and add_to(cleo, 1, [3]).status() == 200
    _ = refused(cleo, "incompatible", () => add_to(cleo, 1, [2]))
  })
}

test "a label counts after a correction abbreviates it" {
  with_curator(cleo => {
    _ = catalog_with(cleo, :place, ["Missouri", "Jackson, Mississippi", "Jackson"])
    for (place, proposals) in [("Miss.", "[2,3]"), ("Jackson, Miss.", "")] {
      correct(cleo, "/specimens/1", "place", place)
      expect proposed(cleo) == proposals
      _ = refused(cleo, "incompatible", () => accept(cleo, [1, 2]))
    }

    // The part that was added still completes it.
    expect accept(cleo, [1, 3]).status() == 201
  })
}

test "a direction from a town is still known once a correction abbreviates and completes it" {
  with_curator(cleo => {
    _ = catalog_with(cleo, :place, ["north of Bend", "North Bend, Oregon", "Oregon"])
    correct(cleo, "/specimens/1", "place", "N. of Bend, Oregon")
    _ = refused(cleo, "incompatible", () => accept(cleo, [1, 2]))
    expect accept(cleo, [1, 3]).status() == 201
  })
}

test "a label isn't overruled by completing it and then leaving its own part out" {
  path = each("/specimens/1", "/events/1", "/places/1")
  with_curator(cleo => {
    _ = catalog_with(cleo, :place, ["Salem", "Bend, Oregon", "Oregon"])
    if path != "/specimens/1" { expect accept(cleo, [1]).status() == 201 }
    for place in ["Salem, Oregon", "Oregon"] { correct(cleo, path, "place", place) }
    expect proposed(cleo) == ""
    if path != "/specimens/1" {
      _ = refused(cleo, "incompatible", () => add_to(cleo, 1, [2]))
    }

    expect cleo.post("/specimens/1/detach", "").text_at("place") == "Oregon"
    _ = refused(cleo, "incompatible", () => accept(cleo, [1, 2]))
    event_id = accept(cleo, [1, 3]).int_at("id")
    _ = refused(cleo, "incompatible", () => add_to(cleo, event_id, [2]))
  })
}

test "a label isn't overruled when the fuller place that it joined is made vaguer" {
  with_curator(cleo => {
    _ = catalog_with(cleo, :place, ["Salem", "Salem, Oregon", "Bend, Oregon"])
    expect accept(cleo, [1, 2]).status() == 201
    correct(cleo, "/events/1", "place", "Oregon")
    expect cleo.post("/specimens/1/detach", "").text_at("place") == "Oregon"
    _ = refused(cleo, "incompatible", () => accept(cleo, [1, 3]))

    // Going straight from "Salem" to "Oregon" does contradict it.
    correct(cleo, "/specimens/1", "place", "Salem")
    overrule(cleo, "/specimens/1", "place", "Oregon")
    expect accept(cleo, [1, 3]).status() == 201
  })
}

test "a correction that completes a label takes its place in an event too" {
  path = each("/specimens/1", "/events/1", "/places/1")
  with_curator(cleo => {
    _ = catalog_with(cleo, :place, ["Salem", "Oregon"])
    expect accept(cleo, [1]).status() == 201
    _ = refused(cleo, "incompatible", () => add_to(cleo, 1, [2]))
    if path == "/specimens/1" { correct(cleo, "/events/1", "place", none) }
    correct(cleo, path, "place", "Salem, Oregon")
    expect add_to(cleo, 1, [2]).status() == 200
  })
}

test "a label that a correction has restored counts after that's made vaguer" {
  with_curator(cleo => {
    _ = catalog_with(cleo, :date, ["12 June 1923", "13 June 1923"])
    overrule(cleo, "/specimens/1", "date", "13 June 1923")
    expect accept(cleo, [1]).status() == 201
    for date in ["12 June 1923", "June 1923"] { correct(cleo, "/events/1", "date", date) }
    _ = refused(cleo, "incompatible", () => add_to(cleo, 1, [2]))
  })
}

test "a label counts when an abbreviation could stand for either of its parts" {
  (label, vaguer, other) = each(
    ("Missoula, Montana", "M., Miss.", "Missoula, Missouri"),
    ("Blue Creek, Arkadelphia, Arkansas", "Ark., Arkadelphia", "Mill Pond, Ark., Arkadelphia"),
    ("New York, New York", "New York, N. York", "New York, North York"),
  )
  with_curator(cleo => {
    _ = catalog_with(cleo, :place, [label, other, label])
    correct(cleo, "/specimens/1", "place", vaguer)
    expect proposed(cleo) == "[1,3]"
    _ = refused(cleo, "incompatible", () => accept(cleo, [1, 2]))
  })
}

test "a label counts when its event spells out an abbreviation in another way" {
  with_curator(cleo => {
    _ = catalog_with(cleo, :place, ["Missouri", "Macon, Georgia"])
    correct(cleo, "/specimens/1", "place", "M., Miss.")
    expect accept(cleo, [1]).status() == 201
    for place in ["Macon, Missouri", "Macon"] { correct(cleo, "/events/1", "place", place) }
    expect cleo.post("/specimens/1/detach", "").text_at("place") == "Macon"
    _ = refused(cleo, "incompatible", () => accept(cleo, [1, 2]))
  })
}

test "a place that drops one of a label's parts and adds another contradicts it" {
  with_curator(cleo => {
    _ = catalog_with(cleo, :place, ["Salem, Oregon", "Bend, Oregon, USA"])
    overrule(cleo, "/specimens/1", "place", "Oregon, USA")
    expect accept(cleo, [1, 2]).status() == 201
  })
}
