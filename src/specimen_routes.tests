import keys
import tasks
import server/scenarios
import server/test_db
import ./scene {
  accept, add_to, catalog, displayed, ids_at, import_json, race, specimen_json, usual, with_curator,
}

with scenarios
with Keys, keys.KeyChecks = scene.test_keys()

fn unlabeled(department: Str, number: Str) -> Text { specimen_json(department, number, Values {}) }

test "a label is kept exactly as it was written" {
  with_curator(cleo => {
    label = Values { collector: " J.  Müller\n", place: "" }
    added = cleo.post("/specimens", specimen_json("Botany", "1", label))
    expect added.status() == 201 and added.json_at("label") == json.encode(label)
    expect added.text_at("collector") == "J.  Müller" and added.json_at("place") == "null"
  })
}

test "a catalog number is used once in each department" {
  with_curator(cleo => {
    expect cleo.post("/specimens", specimen_json("Botany", "1", Values {})).status() == 201
    expect cleo.post("/specimens", specimen_json("Botany", "1", Values {})).status() == 409
    expect cleo.post("/specimens", specimen_json("Birds", "1", Values {})).status() == 201
    expect cleo.post("/specimens", specimen_json("Birds", "1 ", Values {})).status() == 400
  })
}

test "a text's limit counts characters, and a list ignores a filter that it doesn't have" {
  with_curator(cleo => {
    label = Values { collector: usual.0, place: usual.1, date: usual.2 }
    for (excess, status) in [(1, 400), (0, 201)] {
      long_place = specimen_json("Botany", "1", Values { ..label, place: "é".repeat(500 + excess) })
      long_number = specimen_json("Botany", "7".repeat(100 + excess), label)
      expect cleo.post("/specimens", long_place).status() == status
      expect cleo.post("/specimens", long_number).status() == status
    }

    expect ids_at(cleo, "/specimens?collector=Kim") == [1, 2]
  })
}

test "the database refuses to alter or delete a label" {
  with_curator(cleo => {
    _ = cleo.post("/specimens", specimen_json("Botany", "1", Values { place: "Oregon" }))
    with db.Pool = db.new_pool(), db.Db = test_db.of_scene() {
      expect db.execute("update specimen set label_collector = 'Smith'") fails error.Error { .. }
      expect db.execute("update specimen set label_place = null") fails error.Error { .. }
      expect db.execute("update specimen set label_date = '1923'") fails error.Error { .. }
      expect db.execute("delete from specimen") fails error.Error { .. }
      expect db.execute("update specimen set own_place = 'Idaho'") == 1
    }
  })
}

test "an import is saved whole or not at all" {
  with_curator(cleo => {
    (b2, b1, z1) = (unlabeled("Botany", "2"), unlabeled("Botany", "1"), unlabeled("Zoology", "1"))
    repeated = cleo.post("/imports", import_json([b2, b1, b2]))
    expect repeated.status() == 409 and repeated.contains("position 2")
    expect cleo.get("/specimens").int_at("items.size") == 0

    imported = cleo.post("/imports", import_json([b2, z1]))
    expect cleo.get("/specimens/{imported.int_at("specimen_ids.1")}").text_at("department")
      == "Zoology"
    expect cleo.post("/imports", import_json([b1, z1])).status() == 409
    expect cleo.post("/imports", import_json([])).int_at("specimen_ids.size") == 0
    expect cleo.get("/specimens").int_at("items.size") == 2
  })
}

test "a retry doesn't import twice, even if a reply is lost" {
  with_curator(cleo => {
    (client, body) =
      (cleo.with_header("idempotency-key", "k"), import_json([unlabeled("Botany", "1")]))
    _ = simulate(only: [:lost_reply], () => client.post("/imports", body))
    expect client.post("/imports", body).status() == 201
    expect cleo.get("/specimens").int_at("items.size") == 1
  })
}

test "specimens are listed by department or catalog number, a page at a time" {
  with_curator(cleo => {
    _ = cleo.post("/imports", import_json([
      unlabeled("Botany", "1"),
      unlabeled("Zoology", "1"),
      unlabeled("Botany", "2"),
    ]))
    first = cleo.get("/specimens?department=Botany&limit=1")
    second = cleo.get("/specimens?department=Botany&after={first.text_at("next")}")
    expect second.int_at("items.size") == 1 and second.text_at("items.0.catalog_number") == "2"
    expect cleo.get("/specimens?catalog_number=1").int_at("items.size") == 2
    expect cleo.get("/specimens/9").status() == 404
  })
}

test "a detached specimen keeps what it displayed, whether shared or an exception" {
  with_curator(cleo => {
    catalog(cleo, [
      ("John Smith", "Mount Hood", "12.vi.1923"),
      ("J. Smith", "Mt. Hood", ""),
      ("Lee", "Mt. Hood", "1923"),
    ])
    _ = accept(cleo, [1, 2, 3])
    expect displayed(cleo, 3) == "Lee | Mount Hood | 12.vi.1923"

    detached = cleo.post("/specimens/3/detach", "")
    expect detached.body == cleo.get("/specimens/3").body
    expect displayed(cleo, 3) == "Lee | Mount Hood | 12.vi.1923"
    expect detached.json_at("event_id") == "null" and detached.text_at("label.date") == "1923"
    expect cleo.get("/events/1/specimens").int_at("items.size") == 2
    expect cleo.post("/specimens/3/detach", "").body == detached.body
    expect cleo.post("/specimens/4/detach", "").status() == 404

    expect add_to(cleo, 1, [3]).status() == 200
    expect cleo.get("/specimens/3").json_at("is_detached") == "false"
  })
}

test "correcting a specimen in no event changes what it displays, and not its label" {
  with_curator(cleo => {
    catalog(cleo, [("Lee", "Salme", "summer 1923")])
    corrected = cleo.patch("/specimens/1", `{"place":"Salem","date":null,"overrule":true}`)
    expect displayed(cleo, 1) == "Lee | Salem | -" and corrected.text_at("label.place") == "Salme"
    expect cleo.patch("/specimens/1", `{"label":{"place":"Salem"}}`).status() == 400
    expect cleo.patch("/specimens/1", `{"date":"1923-02-30"}`).text_at("field") == "date"
    expect cleo.patch("/specimens/1", `{"date":"summer 1923"}`).json_at("date_read_as") == "[]"
  })
}

test "an exception is one specimen's alone, and can't conflict with its event" {
  with_curator(cleo => {
    catalog(cleo, [("Lee", "Salem", "June 1923"), ("Lee", "Salem", "June 1923")])
    _ = accept(cleo, [1, 2])
    excepted = cleo.patch("/specimens/1", `{"collector":"Kim","date":"12 June 1923"}`)
    expect excepted.json_at("exceptions") == `["collector","date"]`
    expect displayed(cleo, 1) == "Kim | Salem | 12 June 1923"
      and displayed(cleo, 2) == "Lee | Salem | June 1923"
    expect cleo.patch("/specimens/2", `{"date":"13 June 1923"}`).status() == 409
    expect cleo.patch("/specimens/2", `{"place":"Boise"}`).status() == 409

    _ = cleo.patch("/specimens/1", `{"date":null}`)
    expect displayed(cleo, 1) == "Kim | Salem | June 1923"
    expect cleo.patch("/specimens/2", `{"date":"13 June 1923"}`).status() == 200
  })
}

test "a specimen that's detached as its event is corrected keeps one or the other's values" {
  with_curator(cleo => {
    catalog(cleo, [("Lee", "Salem", "12 June 1923"), ("Lee", "Salem", "13 June 1923")])
    _ = accept(cleo, [1])
    replies = simulate(only: [], () => tasks.map_index(2, i => if i == 0 {
      cleo.post("/specimens/1/detach", "")
    } else {
      cleo.patch("/events/1", `{"date":"13 June 1923","overrule":true}`)
    }))

    expect replies.all(reply => reply.status() == 200)
    expect cleo.get("/specimens/1").body == replies[0].body

    // Its label is overruled just if the correction came first.
    was_corrected = replies[1].int_at("specimen_count") == 1
    expect replies[0].text_at("date") == if was_corrected { "13 June 1923" } else { "12 June 1923" }
    expect accept(cleo, [1, 2]).status() == if was_corrected { 201 } else { 409 }
  })
}

test "a specimen can't be corrected out of a group as that's accepted" {
  with_curator(cleo => {
    catalog(cleo, List.filled(2, ("Lee", "Salem", "12 June 1923")))
    outcomes = race(
      () => accept(cleo, [1, 2]),
      () => cleo.patch("/specimens/1", `{"date":"13 June 1923","overrule":true}`),
    )

    specimen = cleo.get("/specimens/1")
    expect (outcomes.join(" "), specimen.json_at("event_id") == "null", specimen.text_at("date"))
      == if outcomes[0] == "201" {
        ("201 incompatible", false, "12 June 1923")
      } else {
        ("incompatible 200", true, "13 June 1923")
      }
  })
}
