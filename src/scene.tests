// Helpers for tests that run the real server beside an empty database, on a simulated network and
// clock.
import json
import keys { FakeKeys }
import tasks
import server/db { Schema }
import server/scenarios { Reply, TestClient, as_user }
import server/test_db
import ./database
import ./entries { entries_of }
import ./facts { Field }
import ./main
import ./specimen { Values }

const admin_token: Str = "the admin's token for tests"

// The test database accepts any client, so its password is empty.
pub fn test_keys() -> FakeKeys {
  FakeKeys.with_keys([("DATABASE_URL", "".bytes), ("ADMIN_TOKEN", admin_token.bytes)])
}

pub fn with_server(scene: fn()) { test_db.run(main.main, database.Migrations.steps, scene) }

fn with_token(name: Str, token: Str) -> TestClient {
  as_user(name).with_header("authorization", "Bearer {token}")
}

pub fn admin() -> TestClient { with_token("admin", admin_token) }

pub fn add_account(name: Str, role: Str) -> TestClient {
  body = json.object().text("name", name).text("role", role).finish()
  id = admin().post("/accounts", body).int_at("id")
  with_token(name, admin().post("/accounts/{id}/token", "").text_at("token"))
}

pub fn with_curator(scene: fn(TestClient)) {
  with_server(() => scene(add_account("cleo", "curator")))
}

pub fn specimen_json(department: Str, number: Str, label: Values) -> Text {
  json.object()
    .put("department", department)
    .put("catalog_number", number)
    .put("label", label)
    .finish()
}

pub fn import_json(specimens: [Text]) -> Text { "\{\"specimens\":[{specimens.join(",")}]}" }

// Catalogs a specimen for each label, in three departments by turns. In a new database their ids
// count from 1.
pub fn catalog(curator: TestClient, labels: [(Str, Str, Str)]) {
  start = curator.get("/specimens").int_at("items.size")
  specimens = List.filled_by(labels.size, at => {
    (collector, place, date) = labels[at]
    department = ["Botany", "Entomology", "Birds"][at % 3]
    specimen_json(department, "{start + at + 1}", Values { collector, place, date })
  })

  expect curator.post("/imports", import_json(specimens)).status() == 201
}

pub const usual: (Str, Str, Str) = ("Lee", "Salem, Oregon", "12 June 1923")

// Catalogs the usual label with each of these texts for one value, and returns the new ids.
pub fn catalog_with(curator: TestClient, field: Field, texts: [Str]) -> List<Int> {
  first = curator.get("/specimens").int_at("items.size") + 1
  catalog(curator, texts.map(text => match field {
    :collector => (text, usual.1, usual.2)
    :place => (usual.0, text, usual.2)
    :date => (usual.0, usual.1, text)
  }))

  List.filled_by(texts.size, at => first + at)
}

pub fn ids_json(ids: [Int]) -> Text { json.object().put("specimen_ids", ids).finish() }

pub fn accept(curator: TestClient, ids: [Int]) -> Reply { curator.post("/events", ids_json(ids)) }

// Catalogs specimens as `catalog_with` does, and accepts them.
pub fn accept_new(curator: TestClient, field: Field, texts: [Str]) -> Reply {
  accept(curator, catalog_with(curator, field, texts))
}

// The ids on a page of any list.
pub fn ids_at(client: TestClient, path: Str) -> List<Int> {
  page = client.get(path)
  List.filled_by(page.int_at("items.size"), at => page.int_at("items.{at}.id"))
}

// What a specimen displays, as "collector | place | date".
pub fn displayed(client: TestClient, id: Int) -> Text {
  values = json.decode<Values>(client.get("/specimens/{id}").body)
  [values.collector, values.place, values.date].map(value => value else "-").join(" | ")
}

// What a specimen displays, and its exceptions.
pub fn shown(client: TestClient, id: Int) -> Text {
  "{displayed(client, id)} {client.get("/specimens/{id}").json_at("exceptions")}"
}

pub fn add_to(curator: TestClient, event_id: Int, ids: [Int]) -> Reply {
  curator.post("/events/{event_id}/specimens", ids_json(ids))
}

pub fn merge(curator: TestClient, kept: Int, other: Int) -> Reply {
  curator.post("/events/{kept}/merge", json.object().put("event_id", other).finish())
}

// Each proposal's specimens, as "[1,2] [3]".
pub fn proposed(curator: TestClient, query: Str = "") -> Text {
  page = curator.get("/proposals{query}")
  List.filled_by(page.int_at("items.size"), at => page.json_at("items.{at}.specimen_ids")).join(" ")
}

// Adds entries such as "Oregon < USA | Ceylon = Sri Lanka". In a new database their ids count
// from 1.
pub fn enter(curator: TestClient, written: Str) -> Reply {
  sent = entries_of(written).map(entry => {
    json.object().put("place", entry.place).put(entry.relation.name, entry.other).finish()
  })

  curator.post("/gazetteer", "\{\"entries\":[{sent.join(",")}]}")
}

pub fn withdraw(curator: TestClient, id: Int, overrule: Bool = false) -> Reply {
  curator.post("/gazetteer/{id}/withdraw", if overrule { `{"overrule":true}` } else { "" })
}

// The status, or a 409's code.
pub fn outcome(reply: Reply) -> Text {
  if reply.status() == 409 { reply.text_at("code") } else { "{reply.status()}" }
}

// Expects that the request has this outcome, and changes no list. Returns the refusal's message.
pub fn refused(curator: TestClient, wanted: Str, request: fn() -> Reply) -> Text {
  paths = [
    "/specimens", "/events", "/collectors", "/places", "/gazetteer", "/proposals?uncertain=true",
  ]
  before = paths.map(path => curator.get(path).body)
  reply = request()
  expect outcome(reply) == wanted
  expect paths.map(path => curator.get(path).body) == before
  reply.text_at("error")
}

// Sends both at once, in many orders, and returns their outcomes.
pub fn race(first: fn() -> Reply, second: fn() -> Reply) -> List<Text> {
  simulate(
    only: [],
    () => tasks.map_index(2, i => outcome(if i == 0 { first() } else { second() })),
  )
}
