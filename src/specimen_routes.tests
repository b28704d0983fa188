import keys
import server/scenarios
import server/test_db
import ./scene { specimen_json, with_curator }

with scenarios
with Keys, keys.KeyChecks = scene.test_keys()

test "a label is kept exactly as it was written" {
  with_curator(cleo => {
    label = Values { collector: " J.  Müller\n", place: "" }
    added = cleo.post("/specimens", specimen_json("Botany", "1", label))
    expect added.status() == 201 and added.json_at("label") == json.encode(label)
    expect added.text_at("collector") == "J.  Müller" and added.json_at("place") == "null"
  })
}

test "a catalog number is used once in each department" {
  with_curator(cleo => {
    expect cleo.post("/specimens", specimen_json("Botany", "1", Values {})).status() == 201
    expect cleo.post("/specimens", specimen_json("Botany", "1", Values {})).status() == 409
    expect cleo.post("/specimens", specimen_json("Birds", "1", Values {})).status() == 201
    expect cleo.post("/specimens", specimen_json("Birds", "1 ", Values {})).status() == 400
  })
}

test "the database refuses to alter or delete a label" {
  with_curator(cleo => {
    _ = cleo.post("/specimens", specimen_json("Botany", "1", Values { place: "Oregon" }))
    with db.Pool = db.new_pool(), db.Db = test_db.of_scene() {
      expect db.execute("update specimen set label_collector = 'Smith'") fails error.Error { .. }
      expect db.execute("update specimen set label_place = null") fails error.Error { .. }
      expect db.execute("update specimen set label_date = '1923'") fails error.Error { .. }
      expect db.execute("delete from specimen") fails error.Error { .. }
      expect db.execute("update specimen set own_place = 'Idaho'") == 1
    }
  })
}
