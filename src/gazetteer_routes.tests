import json
import keys
import server/db
import server/scenarios { Reply, TestClient, anonymous, kill, start }
import server/test_db
import ./scene {
  accept, accept_new, add_account, add_to, catalog, catalog_with, displayed, enter, ids_at, outcome,
  proposed, race, refused, with_curator, withdraw,
}

with scenarios
with keys.Keys, keys.KeyChecks = scene.test_keys()

fn accept_at(cleo: TestClient, ids: [Int], place: Str) {
  body = json.object().put("specimen_ids", ids).put("place", place).finish()
  expect cleo.post("/events", body).status() == 201
}

fn move(cleo: TestClient, path: Str, place: Str, overrule: Bool = false) -> Reply {
  cleo.patch(path, json.object().put("place", place).put("overrule", overrule).finish())
}

test "a bad entry adds none of its request" {
  with_curator(cleo => {
    for second in [
      `{"place":"Idaho","within":"USA","same_as":"ID"}`,
      `{"place":"Idaho"}`,
      `{"place":"Idaho","within":null}`,
      `{"place":"Idaho","within":"unknown"}`,
      `{"place":"Idaho","same_as":"?"}`,
      `{"place":"no locality","within":"USA"}`,
      `{"place":"Idaho","within":""}`,
      `{"place":"Idaho","within":"USA\u0000"}`,
      `{"within":"USA"}`,
    ] {
      body = `{"entries":[{"place":"Oregon","within":"USA"},` + second + "]}"
      _ = refused(cleo, "400", () => cleo.post("/gazetteer", body))
    }

    expect enter(cleo, "").status() == 400
    expect enter(cleo, "Oregon < USA |".repeat(5_001)).status() == 400
  })
}

test "an entry that's already there keeps its id, and is listed once" {
  with_curator(cleo => {
    for _ in 0..2 {
      reply = enter(cleo, "Oregon < USA")
      expect reply.status() == 201 and reply.json_at("entry_ids") == "[1]"
    }

    kill()
    start([])
    rex = add_account("rex", "researcher")
    for query in ["", "?name=US", "?name=rego"] {
      expect rex.get("/gazetteer{query}").json_at("items")
        == `[{"id":1,"place":"Oregon","within":"USA","same_as":null}]`
    }

    expect enter(rex, "Idaho < USA").status() == 403
    expect enter(anonymous(), "Idaho < USA").status() == 401
    more = enter(cleo, "Oregon = USA | Oregon < USA | oregon < USA | Oregon = USA")
    expect more.json_at("entry_ids") == "[2,1,3,2]"
  })
}

test "entries are listed in pages, and found by part of either text" {
  with_curator(cleo => {
    expect enter(cleo, "Ceylon = Sri Lanka | Oregon < USA | Sri Lanka < Asia").status() == 201
    first = cleo.get("/gazetteer?name=lanka&limit=1")
    expect first.json_at("items")
      == `[{"id":1,"place":"Ceylon","within":null,"same_as":"Sri Lanka"}]`
    second = cleo.get("/gazetteer?name=lanka&limit=1&after={first.text_at("next")}")
    expect second.int_at("items.size") == 1 and second.int_at("items.0.id") == 3
    expect cleo.get("/gazetteer?name=%25").int_at("items.size") == 0
  })
}

test "places are grouped if one implies the other, but not for lying in one region" {
  with_curator(cleo => {
    entries = "Salem, Oregon < Marion Co. | Oregon < USA | USA < North America"
    expect enter(cleo, entries).status() == 201
    expect outcome(accept_new(cleo, :place, ["Salem, Oregon", "Marion County, U.S.A."])) == "201"
    expect outcome(accept_new(cleo, :place, ["Salem, OR", "North America"])) == "201"
    expect outcome(accept_new(cleo, :place, ["Salem, Massachusetts", "Marion Co."]))
      == "incompatible"
    expect outcome(accept_new(cleo, :place, ["Salem", "Oregon"])) == "incompatible"
    expect outcome(accept_new(cleo, :place, ["Salem, USA", "Oregon"])) == "incompatible"
    expect outcome(accept_new(cleo, :place, ["Salem, Oregon", "USA", "Bend, Oregon"]))
      == "incompatible"
  })
}

test "an abbreviation brings in nothing until an entry names it" {
  with_curator(cleo => {
    expect enter(cleo, "Missoula < Montana | Oregon < USA | New York < USA").status() == 201
    expect outcome(accept_new(cleo, :place, ["Jackson, Miss.", "Jackson, Montana"]))
      == "incompatible"
    expect outcome(accept_new(cleo, :place, ["Salem, Ore.", "USA"])) == "incompatible"
    expect enter(cleo, "Ore. = Oregon | Miss. = Mississippi | N.Y. = New York").status() == 201
    expect outcome(accept_new(cleo, :place, ["Salem, Ore.", "USA"])) == "201"
    expect outcome(accept_new(cleo, :place, ["Albany, N.Y.", "USA"])) == "201"
    expect outcome(accept_new(cleo, :place, ["Jackson, Mississippi", "Jackson, Missouri"]))
      == "incompatible"
    expect outcome(accept_new(cleo, :place, ["Albany, N.Y.", "New York, New York"]))
      == "incompatible"
  })
}

test "an entry doesn't make one place of two that share an abbreviation" {
  (name, short, other) =
    each(("Western Australia", "WA", "Washington"), ("Baja California", "BC", "British Columbia"))

  entry = each("{name} = {short}", "{short} = {name}")
  (first, both, second) = ("Albany, {name}", "Albany, {short}", "Albany, {other}")
  with_curator(cleo => {
    expect enter(cleo, entry).status() == 201
    ids = catalog_with(cleo, :place, [first, second])
    expect proposed(cleo) == "" and outcome(accept(cleo, ids)) == "incompatible"

    // Nor does correcting both labels to the abbreviation.
    expect ids.all(id => move(cleo, "/specimens/{id}", both).status() == 200)
    expect proposed(cleo) == "" and outcome(accept(cleo, ids)) == "incompatible"

    expect outcome(accept_new(cleo, :place, [first, both])) == "201"
    expect outcome(accept_new(cleo, :place, [second, both])) == "201"
    expect outcome(accept_new(cleo, :place, [first, second, both])) == "incompatible"
  })
}

test "a name of three letters counts as an abbreviation, so it doesn't join two others" {
  with_curator(cleo => {
    expect enter(cleo, "Tokyo = Edo | Yedo = Edo").status() == 201
    expect outcome(accept_new(cleo, :place, ["Tokyo", "Yedo"])) == "incompatible"
    expect outcome(accept_new(cleo, :place, ["Tokyo", "Edo"])) == "201"
    expect outcome(accept_new(cleo, :place, ["Yedo", "Edo"])) == "201"
    expect enter(cleo, "Tokyo = Yedo").status() == 201
    expect outcome(accept_new(cleo, :place, ["Tokyo", "Yedo"])) == "201"
  })
}

test "an entry that would bring a label back into conflict is refused" {
  with_curator(cleo => {
    _ = catalog_with(cleo, :place, ["Salem, Oregon", "Bend, Oregon, USA"])
    expect move(cleo, "/specimens/1", "Oregon, USA", overrule: true).status() == 200
    accept_at(cleo, [1, 2], "Oregon, USA")
    entries = "Ceylon = Sri Lanka | Oregon < USA"
    expect refused(cleo, "incompatible", () => enter(cleo, entries))
      == "in event 1, the place of specimen 2 would conflict with that of specimen 1"
    expect cleo.post("/specimens/1/detach", "").status() == 200
    expect enter(cleo, entries).status() == 201
    expect outcome(add_to(cleo, 1, [1])) == "incompatible"
  })
}

test "so is one that would bring back what a specimen displayed before it joined" {
  with_curator(cleo => {
    _ = catalog_with(cleo, :place, ["", "Salem, Oregon"])
    expect move(cleo, "/specimens/1", "Bend").status() == 200 and accept(cleo, [1]).status() == 201
    expect move(cleo, "/events/1", "Oregon").status() == 200
      and add_to(cleo, 1, [2]).status() == 200
    _ = refused(cleo, "incompatible", () => enter(cleo, "Bend < Oregon"))
  })
}

test "a new entry doesn't overrule a label by bringing back an older record's correction" {
  with_curator(cleo => {
    accept_at(cleo, catalog_with(cleo, :place, ["Salem, Oregon"]), "Oregon")
    with db.Pool = db.new_pool(), db.Db = test_db.of_scene() {
      _ = db.execute("update specimen set own_place = 'Bend'")
      _ = db.execute("update membership set place = null")
    }

    _ = refused(cleo, "incompatible", () => enter(cleo, "Bend < Oregon"))
  })
}

test "corrections and exceptions go by the entries too" {
  with_curator(cleo => {
    expect enter(cleo, "Oregon < USA | Jackson < USA").status() == 201
    expect accept_new(cleo, :place, ["Salem, Oregon"]).status() == 201
    expect cleo.patch("/places/1", `{"name":"USA"}`).status() == 200
    expect move(cleo, "/events/1", "Oregon, USA").status() == 200
    expect move(cleo, "/specimens/1", "OR: Salem").status() == 200

    // The label's spelling is still known, though the correction only implies its other part.
    _ = catalog_with(cleo, :place, ["Missouri, USA", "Jackson, Mississippi", "Jackson"])
    expect move(cleo, "/specimens/2", "Jackson, Miss.").status() == 200
    expect outcome(accept(cleo, [2, 3])) == "incompatible" and accept(cleo, [2, 4]).status() == 201
  })
}

test "a correction that spells out a label's abbreviation brings in the entries for it" {
  with_curator(cleo => {
    expect enter(cleo, "Oregon < USA").status() == 201
    for place in ["Salem, Oregon", "Salem, Oregon.", "Salem, OR"] {
      ids = catalog_with(cleo, :place, ["Salem, Ore.", "Salem, USA"])
      expect outcome(accept(cleo, ids)) == "incompatible"
      expect move(cleo, "/specimens/{ids[0]}", place).status() == 200
      expect accept(cleo, ids).status() == 201
    }
  })
}

test "only a curator withdraws an entry, and only once" {
  with_curator(cleo => {
    expect enter(cleo, "Oregon < USA | Idaho < USA").status() == 201
    expect withdraw(add_account("rex", "researcher"), 1).status() == 403
    expect withdraw(anonymous(), 1).status() == 401
    _ = refused(cleo, "400", () => cleo.post("/gazetteer/1/withdraw", `{"overule":true}`))
    expect withdraw(cleo, 1).status() == 200 and withdraw(cleo, 1).status() == 404
    expect cleo.get("/gazetteer").int_at("items.size") == 1

    // A repeat with the same key gets the first reply.
    keyed = cleo.with_header("idempotency-key", "once")
    for _ in 0..2 {
      expect keyed.post("/gazetteer/2/withdraw", "\{}").body == `{"id":2}`
    }

    expect enter(cleo, "Oregon < USA").json_at("entry_ids") == "[3]"
  })
}

test "an entry that holds an event together can't be withdrawn" {
  with_curator(cleo => {
    _ = catalog_with(cleo, :place, [
      "Salem, Marion Co., Oregon",
      "USA: Ore., Salem",
      "Bend, Oregon, USA",
    ])
    expect proposed(cleo) == "" and enter(cleo, "Oregon < USA").status() == 201
    expect proposed(cleo) == "[1,2]" and outcome(accept(cleo, [1, 3])) == "incompatible"
    accept_at(cleo, [1, 2], "Salem, Marion Co., Oregon")
    expect displayed(cleo, 2) == "Lee | Salem, Marion Co., Oregon | 12 June 1923"
    expect cleo.get("/specimens/2").json_at("exceptions") == "[]"
    for overrule in [false, true] {
      expect refused(cleo, "incompatible", () => withdraw(cleo, 1, overrule))
        == "in event 1, the place of the event would conflict with that of specimen 2"
    }

    expect cleo.post("/specimens/2/detach", "").status() == 200
    _ = refused(cleo, "overrules_label", () => withdraw(cleo, 1))
    expect move(cleo, "/specimens/2", "USA: Ore., Salem").status() == 200
    expect withdraw(cleo, 1).status() == 200 and outcome(add_to(cleo, 1, [2])) == "incompatible"
  })
}

test "withdrawing only overrules a label with the flag" {
  with_curator(cleo => {
    expect enter(cleo, "Oregon < USA").status() == 201
    _ = catalog_with(cleo, :place, ["Salem, Oregon", "Bend, Oregon, USA"])
    expect move(cleo, "/specimens/1", "Oregon, USA").status() == 200
    expect outcome(accept(cleo, [1, 2])) == "incompatible"
    expect refused(cleo, "overrules_label", () => withdraw(cleo, 1))
      == `this would overrule the label of 1 specimen, so set overrule if that's meant: the place of specimen 1 is labeled "Salem, Oregon"`
    expect withdraw(cleo, 1, overrule: true).status() == 200
    expect displayed(cleo, 1) == "Lee | Oregon, USA | 12 June 1923"
    expect accept(cleo, [1, 2]).status() == 201
  })
}

test "an entry that a completion rests on needs the flag, unless others do its work" {
  with_curator(cleo => {
    _ = catalog_with(cleo, :place, ["Ceylon"])
    expect outcome(move(cleo, "/specimens/1", "Kandy, Sri Lanka")) == "overrules_label"
    expect enter(cleo, "Ceylon = Sri Lanka").status() == 201
    expect move(cleo, "/specimens/1", "Kandy, Sri Lanka").status() == 200
    _ = refused(cleo, "overrules_label", () => withdraw(cleo, 1))
    expect enter(cleo, "Ceylon < Sri Lanka | Sri Lanka < Ceylon").status() == 201
    expect withdraw(cleo, 1).status() == 200
  })
}

test "that holds in an event too, and after the completion is made vaguer" {
  with_curator(cleo => {
    expect enter(cleo, "Ceylon = Sri Lanka").status() == 201
    ids = catalog_with(cleo, :place, ["Ceylon", "Ceylon", "Kandy, India"])
    expect accept(cleo, ids[..2]).status() == 201
    for place in ["Kandy, Sri Lanka", "Kandy"] {
      expect move(cleo, "/events/1", place).status() == 200
    }

    expect refused(cleo, "overrules_label", () => withdraw(cleo, 1)).contains("of 2 specimens")
    expect outcome(add_to(cleo, 1, [3])) == "incompatible"
    expect withdraw(cleo, 1, overrule: true).status() == 200
      and add_to(cleo, 1, [3]).status() == 200
  })
}

test "a label counts as it's written once its correction no longer implies all of it" {
  with_curator(cleo => {
    expect enter(cleo, "Oregon < USA").status() == 201
    _ = catalog_with(cleo, :place, ["Salem, Oregon, USA", "Salem, Marion Co., Oregon"])
    expect move(cleo, "/specimens/1", "Salem, Oregon").status() == 200

    // It would then conflict with the other, though no two places that are now known would.
    accept_at(cleo, [1, 2], "Salem, Oregon")
    _ = refused(cleo, "incompatible", () => withdraw(cleo, 1, overrule: true))
    expect cleo.post("/specimens/2/detach", "").status() == 200
    expect withdraw(cleo, 1).status() == 200 and outcome(add_to(cleo, 1, [2])) == "incompatible"
  })
}

test "specimens that are alike are all overruled, and one that only looks like them isn't" {
  with_curator(cleo => {
    expect enter(cleo, "Oregon < USA").status() == 201
    _ = catalog_with(cleo, :place, [
      "Oregon, USA", "Salem, Oregon", "Salem, Oregon", "Salem, Oregon", "Bend, Oregon, USA",
    ])
    for id in 1..=4 {
      expect move(cleo, "/specimens/{id}", "Oregon, USA").status() == 200
    }

    expect refused(cleo, "overrules_label", () => withdraw(cleo, 1)).contains("of 3 specimens")
    expect withdraw(cleo, 1, overrule: true).status() == 200
    expect accept(cleo, [1, 2, 3, 4, 5]).status() == 201
  })
}

test "a completion outlasts an entry that's added and withdrawn again" {
  with_curator(cleo => {
    _ = catalog_with(cleo, :place, ["Salem", "Bend, Oregon"])
    for place in ["Salem, Oregon", "Oregon"] {
      expect move(cleo, "/specimens/1", place).status() == 200
    }

    expect enter(cleo, "Salem < Oregon").status() == 201 and withdraw(cleo, 1).status() == 200
    expect outcome(accept(cleo, [1, 2])) == "incompatible"
  })
}

test "a conflict that's already there blocks neither change, but a new one beside it does" {
  with_curator(cleo => {
    expect enter(cleo, "Oregon < USA").status() == 201
    expect accept_new(cleo, :place, ["Salem, Oregon", "USA"]).status() == 201
    catalog(cleo, [("Lee", "Bend, Oregon, USA", "1924"), ("Lee", "Boise", "1924")])
    with db.Pool = db.new_pool(), db.Db = test_db.of_scene() {
      _ = db.execute(
        "insert into membership (specimen_id, event_id, place, date) values (3, 1, 'Bend, Oregon, USA', '1924')"
      )
      _ = db.execute(
        "update specimen set own_place = 'Reno', last_known_place = label_place where id = 4"
      )
    }

    expect enter(cleo, "Idaho < USA").status() == 201 and withdraw(cleo, 2).status() == 200
    _ = refused(cleo, "incompatible", () => withdraw(cleo, 1, overrule: true))

    // A label that already conflicted with its own specimen still counts.
    expect outcome(move(cleo, "/specimens/4", "Reno, Nevada")) == "overrules_label"
  })
}

test "events are found by the region that their shared place lies in" {
  with_curator(cleo => {
    expect enter(cleo, "Ceylon = Sri Lanka | Sri Lanka < Asia").status() == 201
    accept_at(
      cleo,
      catalog_with(cleo, :place, ["Kandy, Ceylon", "Kandy, Sri Lanka"]),
      "Kandy, Sri Lanka",
    )
    for id in 1..=2 {
      expect displayed(cleo, id) == "Lee | Kandy, Sri Lanka | 12 June 1923"
      expect cleo.get("/specimens/{id}").json_at("exceptions") == "[]"
    }

    for place in ["Galle, Ceylon", "Salem, Oregon", "no locality"] {
      expect accept_new(cleo, :place, [place]).status() == 201
    }

    rex = add_account("rex", "researcher")
    for region in ["Asia", "Ceylon", "Sri%20Lanka"] {
      expect ids_at(rex, "/events?within={region}") == [1, 2]
    }

    expect ids_at(rex, "/events?within=Kandy,%20Ceylon") == [1]
      and ids_at(rex, "/events?within=USA") == []
    expect ids_at(rex, "/events?within=Ore.") == [3]
      and ids_at(rex, "/events?within=Bend,%20Oregon") == []
    expect ["unknown", "", "%20"].all(text => rex.get("/events?within={text}").status() == 400)
    expect rex.get("/events/2").text_at("place") == "Galle, Ceylon"

    expect ids_at(rex, "/events?within=Asia&place_id=2") == [2]
    expect ids_at(rex, "/events?within=Asia&collector_id=1") == [1, 2]
    expect ids_at(rex, "/events?within=Asia&collector_id=2") == []
    next = rex.get("/events?within=Asia&limit=1").text_at("next")
    expect ids_at(rex, "/events?within=Asia&after={next}") == [2]
  })
}

// The places of the events within a region.
fn within(cleo: TestClient, region: Str) -> Text {
  page = cleo.get("/events?within={region.percent_encode()}")
  List.filled_by(page.int_at("items.size"), at => page.text_at("items.{at}.place")).join(" | ")
}

test "Perth isn't within Washington" {
  with_curator(cleo => {
    expect enter(cleo, "Western Australia = WA | Washington < USA").status() == 201
    (perth, seattle) = ("Perth, Western Australia", "Seattle, Washington")
    expect [perth, seattle].all(place => outcome(accept_new(cleo, :place, [place])) == "201")
    expect within(cleo, "Washington") == seattle and within(cleo, "USA") == seattle
    expect within(cleo, "Western Australia") == perth
    expect outcome(accept_new(cleo, :place, [seattle, "United States"])) == "201"
  })
}

test "a group isn't accepted on an entry that's withdrawn at the same time" {
  with_curator(cleo => {
    expect enter(cleo, "Ceylon = Sri Lanka").status() == 201
    ids = catalog_with(cleo, :place, ["Kandy, Ceylon", "Kandy, Sri Lanka"])
    outcomes = race(() => accept(cleo, ids), () => withdraw(cleo, 1, overrule: true))
    expect outcomes == ["201", "incompatible"] or outcomes == ["incompatible", "200"]
  })
}

test "nor on a label being overruled, if an entry brings that back at the same time" {
  with_curator(cleo => {
    _ = catalog_with(cleo, :place, ["Salem, Oregon", "Bend, Oregon, USA"])
    expect move(cleo, "/specimens/1", "Oregon, USA", overrule: true).status() == 200
    body = `{"specimen_ids":[1,2],"place":"Oregon, USA"}`
    outcomes = race(() => cleo.post("/events", body), () => enter(cleo, "Oregon < USA"))
    expect outcomes == ["201", "incompatible"] or outcomes == ["incompatible", "201"]
  })
}

test "a correction doesn't rest on an entry that's withdrawn at the same time" {
  with_curator(cleo => {
    expect enter(cleo, "Ceylon = Sri Lanka").status() == 201
    _ = catalog_with(cleo, :place, ["Ceylon"])
    outcomes = race(() => move(cleo, "/specimens/1", "Sri Lanka"), () => withdraw(cleo, 1))
    expect outcomes == ["200", "overrules_label"] or outcomes == ["overrules_label", "200"]
  })
}

test "two entries that an event needs one of aren't both withdrawn" {
  with_curator(cleo => {
    expect enter(cleo, "Oregon < USA | Salem < USA").status() == 201
    expect accept_new(cleo, :place, ["Salem, Oregon", "USA"]).status() == 201
    expect race(() => withdraw(cleo, 1), () => withdraw(cleo, 2)).sorted()
      == ["200", "incompatible"]
  })
}

test "an entry that's sent twice at once is added once" {
  with_curator(cleo => {
    expect race(() => enter(cleo, "Oregon < USA"), () => enter(cleo, "Oregon < USA"))
      == ["201", "201"]
    expect cleo.get("/gazetteer").int_at("items.size") == 1
  })
}

// With the third entry, "M." is counted as the implied Missouri, and no longer as Mississippi.
// That's the limit in NOTES.md on an abbreviation that could be several parts.
test "an entry that changes which part an abbreviation is counted as leaves no event in conflict" {
  with_curator(cleo => {
    expect enter(cleo, "Mississippi = New Mexico | Mississippi < MO").status() == 201
    expect outcome(accept_new(cleo, :place, ["Mt., New Mexico, M.", "MO, M., MO"])) == "201"
    _ = refused(cleo, "incompatible", () => enter(cleo, "Montana = Missouri"))
  })
}
