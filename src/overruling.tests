// A correction only overrules a label if its request has the flag.
import keys
import server/db
import server/scenarios { TestClient }
import server/test_db
import ./scene { accept, catalog, displayed, proposed, race, refused, usual, with_curator }

with scenarios
with keys.Keys, keys.KeyChecks = scene.test_keys()

fn expect_done(cleo: TestClient, path: Str, body: Str) {
  expect (body, cleo.patch(path, body).status()) == (body, 200)
}

fn needs_flag(cleo: TestClient, path: Str, body: Str) -> Text {
  refused(cleo, "overrules_label", () => cleo.patch(path, body))
}

test "a label's place is only overruled with the flag" {
  with_curator(cleo => {
    catalog(cleo, [usual, ("Lee", "Bend, Oregon, USA", "12 June 1923")])
    _ = needs_flag(cleo, "/specimens/1", `{"place":"Oregon, USA"}`)
    expect displayed(cleo, 1) == "Lee | Salem, Oregon | 12 June 1923" and proposed(cleo) == ""
    for place in ["Oregon", "Salem, Oregon, USA", "Oregon, USA"] {
      expect_done(cleo, "/specimens/1", "\{\"place\":\"{place}\"}")
      _ = refused(cleo, "incompatible", () => accept(cleo, [1, 2]))
    }

    // The message has what the label says, and not what that was completed to.
    expect needs_flag(cleo, "/specimens/1", `{"place":"Bend, Oregon"}`).contains(`"Salem, Oregon"`)
    expect_done(cleo, "/specimens/1", `{"place":"Bend, Oregon","overrule":true}`)
    expect_done(cleo, "/specimens/1", `{"place":"Bend, Oregon, USA"}`)
    expect accept(cleo, [1, 2]).status() == 201
    expect cleo.get("/specimens/1").text_at("label.place") == "Salem, Oregon"
  })
}

test "a label that counts again needs the flag again" {
  with_curator(cleo => {
    catalog(cleo, [("Lee", "Salem, Oregon", "summer 1923")])
    for body in [`{"date":"1923"}`, `{"date":"1923","overrule":false}`] {
      expect needs_flag(cleo, "/specimens/1", body)
        == `this would overrule the label of 1 specimen, so set overrule if that's meant: the date of specimen 1 is labeled "summer 1923"`
    }

    expect_done(cleo, "/specimens/1", `{"date":"1923","overrule":true}`)
    expect_done(cleo, "/specimens/1", `{"date":null}`)
    _ = needs_flag(cleo, "/specimens/1", `{"date":"1923"}`)
    expect_done(cleo, "/specimens/1", `{"collector":"Kim"}`)
  })
}

test "an event's correction only overrules its labels with the flag" {
  with_curator(cleo => {
    catalog(cleo, [usual, usual])
    expect accept(cleo, [1, 2]).status() == 201
    for body in [`{"date":"13 June 1923"}`, `{"date":"13 June 1923","overrule":true}`] {
      _ = refused(cleo, "incompatible", () => cleo.patch("/specimens/1", body))
    }

    expect needs_flag(cleo, "/events/1", `{"date":"13 June 1923"}`).contains("of 2 specimens")
    expect_done(cleo, "/events/1", `{"date":"13 June 1923","overrule":true}`)
    expect_done(cleo, "/events/1", `{"date":"14 June 1923"}`)
    expect_done(cleo, "/events/1", `{"date":"June 1923"}`)
    _ = needs_flag(cleo, "/events/1", `{"date":"14 June 1923"}`)

    // A specimen is counted once, and no record is left of the collector or the place.
    everything = `{"collector":"Kim","place":"Bend","date":"1924"}`
    expect needs_flag(cleo, "/events/1", everything).contains("of 2 specimens")
  })
}

test "a place is only renamed or merged over its labels with the flag" {
  with_curator(cleo => {
    catalog(cleo, [
      usual,
      ("Lee", "Salem, Oregon", "1924"),
      ("Lee", "Bend, Oregon", "12 June 1923"),
    ])
    for id in 1..=3 { expect accept(cleo, [id]).status() == 201 }
    expect needs_flag(cleo, "/places/1", `{"name":"Oregon, USA"}`).contains("of 2 specimens")
    expect_done(cleo, "/places/1", `{"name":"Salem, Marion Co., Oregon"}`)
    for body in [`{"name":"Bend, Oregon"}`, `{"name":"Bend, Oregon","overrule":true}`] {
      _ = refused(cleo, "name_taken", () => cleo.patch("/places/1", body))
    }

    _ = needs_flag(cleo, "/places/1", `{"name":"Bend, Oregon","merge":true}`)
    expect cleo.get("/places").int_at("items.size") == 2
    expect_done(cleo, "/places/1", `{"name":"Bend, Oregon","merge":true,"overrule":true}`)
    expect [1, 2, 3].all(id => cleo.get("/specimens/{id}").text_at("place") == "Bend, Oregon")
  })
}

test "an exception only overrules its label with the flag" {
  with_curator(cleo => {
    catalog(cleo, [usual])
    expect cleo.post("/events", `{"specimen_ids":[1],"date":"1923"}`).status() == 201
    _ = needs_flag(cleo, "/specimens/1", `{"date":"13 June 1923"}`)
    expect_done(cleo, "/specimens/1", `{"date":"13 June 1923","overrule":true}`)
  })
}

test "any other refusal comes before the one that asks for the flag" {
  with_curator(cleo => {
    catalog(cleo, [usual, usual, usual])
    for id in 1..=2 { expect accept(cleo, [id]).status() == 201 }
    expect cleo.patch("/specimens/3", `{"place":"Bend","date":"someday"}`).status() == 400
    expect cleo.patch("/specimens/3", `{"place":"Bend\u0000"}`).status() == 400
    expect cleo.patch("/events/1", `{"place":"Bend\u0000"}`).status() == 400
    expect cleo.patch("/places/1", `{"name":"Bend\u0000"}`).status() == 400

    // The first event would only need the flag, but the second would hold a conflict.
    expect_done(cleo, "/specimens/2", `{"place":"river bank, Salem, Oregon"}`)
    _ = refused(cleo, "incompatible", () => cleo.patch("/places/1", `{"name":"Bend"}`))
  })
}

test "a label that gives no value needs no flag, and only corrections take one" {
  with_curator(cleo => {
    catalog(cleo, [("Lee", "no locality", "s.d."), ("Lee", "", ""), usual])
    for id in 1..=2 {
      expect_done(cleo, "/specimens/{id}", `{"place":"Bend","date":"1923"}`)
    }

    expect cleo.post("/events", `{"specimen_ids":[1],"overrule":true}`).status() == 400
    expect accept(cleo, [1]).status() == 201
    expect cleo.post("/events/1/specimens", `{"specimen_ids":[2],"overrule":true}`).status() == 400
    expect_done(cleo, "/collectors/1", `{"name":"Kim","overrule":true}`)
    expect_done(cleo, "/specimens/3", `{"date":"1923","overrule":true}`)
    _ = needs_flag(cleo, "/specimens/3", `{"date":"13 June 1923"}`)
  })
}

test "a correction without the flag never overrules a label that's restored at the same time" {
  with_curator(cleo => {
    catalog(cleo, [usual])
    expect accept(cleo, [1]).status() == 201
    expect_done(cleo, "/events/1", `{"date":"13 June 1923","overrule":true}`)
    outcomes = race(
      () => cleo.patch("/events/1", `{"date":"June 1923"}`),
      () => cleo.patch("/events/1", `{"date":"14 June 1923"}`),
    )

    expect outcomes == ["200", "200"] or outcomes == ["200", "overrules_label"]
    expect displayed(cleo, 1) == "Lee | Salem, Oregon | June 1923"
  })
}

test "a label that was read differently when it was saved is only overruled with the flag" {
  with_curator(cleo => {
    catalog(cleo, [("Lee", "Salem", "summer 1923"), ("Lee", "Salem", "7 June 1923")])
    with db.Pool = db.new_pool(), db.Db = test_db.of_scene() {
      _ = db.execute(
        "update specimen set own_date = '1923', last_known_date = label_date where id = 1"
      )
    }

    expect_done(cleo, "/specimens/1", `{"collector":"Kim"}`)
    expect cleo.post("/specimens/1/detach", "").status() == 200
    _ = refused(cleo, "incompatible", () => accept(cleo, [1, 2]))
    _ = needs_flag(cleo, "/specimens/1", `{"date":"June 1923"}`)
    expect_done(cleo, "/specimens/1", `{"date":"June 1923","overrule":true}`)
    expect accept(cleo, [1, 2]).status() == 201
  })
}

test "the label of a record with no history still counts after its event is made vaguer" {
  with_curator(cleo => {
    catalog(cleo, [("Lee", "Salem", "1923"), ("Lee", "Bend, Oregon", "1923")])
    expect cleo.post("/events", `{"specimen_ids":[1],"place":"Salem, Oregon"}`).status() == 201
    with db.Pool = db.new_pool(), db.Db = test_db.of_scene() {
      _ = db.execute("update specimen set own_place = 'Salem, Mass.' where id = 1")
    }

    expect_done(cleo, "/events/1", `{"place":"Oregon"}`)
    _ = refused(cleo, "incompatible", () => scene.add_to(cleo, 1, [2]))
  })
}
