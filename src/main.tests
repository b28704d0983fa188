// Who may do what. The other routes' tests are beside their modules.
import server/access_test { Customer }
import server/scenarios { anonymous }
import ./scene { add_account, admin, specimen_json, with_server }
import ./specimen { Values }

with scenarios
with Keys, KeyChecks = scene.test_keys()

test "only an admin hands out tokens, and a new token ends the last one" {
  with_server(() => {
    cleo = add_account("cleo", "curator")
    expect cleo.post("/specimens", specimen_json("Botany", "1", Values {})).status() == 201
    expect cleo.post("/accounts", `{"name":"eve","role":"admin"}`).status() == 403
    expect cleo.post("/accounts/2/token", "").status() == 403
    expect add_account("rex", "researcher").post("/accounts/2/token", "").status() == 403
    expect admin().post("/accounts/2/token", "").status() == 201
    expect cleo.post("/specimens", specimen_json("Botany", "2", Values {})).status() == 401
  })
}

test "only curators change the catalog" {
  with_server(() => {
    body = specimen_json("Botany", "1", Values {})
    expect add_account("rex", "researcher").post("/specimens", body).status() == 403
    expect anonymous().post("/specimens", body).status() == 401
  })
}

fn set_up_museum(name: Str) -> Customer {
  (curator, researcher) = (add_account(name, "curator"), add_account("{name} reads", "researcher"))
  first = curator.get("/specimens").int_at("items.size") + 1

  // The test repeats requests with other ids. These all fit one another, and the first is left
  // loose, so that a repeat works.
  scene.catalog(curator, List.filled(5, (name, "Salem", "1923")))
  event_id = scene.accept(curator, [first + 3, first + 4]).int_at("id")
  _ = scene.add_to(curator, event_id, [first + 2])
  _ = scene.enter(curator, "{name} Creek < Oregon | {name} Run = {name} Brook")
  _ = scene.withdraw(
    curator,
    scene.enter(curator, "{name} < USA").int_at("entry_ids.0"),
    overrule: true,
  )
  Customer { people: [curator, researcher], refused: [(researcher, "POST PUT PATCH DELETE /*")] }
}

// This finds each route by itself, including any that are added later.
test "no route lets a researcher write, or a stranger in" {
  set_time_limit(5m)
  access_test.run(with_server, set_up_museum, [
    :shared("/*"),
    // Trying these would replace the clients' tokens. See the first test.
    :untested("/accounts/*"),
  ])
}

// The test above makes up its requests, and leaves out a route if it can't repeat one that works.
test "only curators accept a group or add to one" {
  scene.with_curator(cleo => {
    scene.catalog(cleo, List.filled(2, ("Lee", "Salem", "1923")))
    expect scene.accept(cleo, [1]).status() == 201
    for (client, status) in [(add_account("rex", "researcher"), 403), (anonymous(), 401)] {
      expect scene.accept(client, [2]).status() == status
      expect scene.add_to(client, 1, [2]).status() == status
    }

    expect cleo.get("/specimens/2").json_at("event_id") == "null"
  })
}

// It can't always repeat a correction, which may be refused the second time.
test "only curators correct a record or overrule a label" {
  scene.with_curator(cleo => {
    scene.catalog(cleo, List.filled(2, ("Lee", "Salem", "1923")))
    expect scene.accept(cleo, [1]).status() == 201
    rex = add_account("rex", "researcher")
    for (path, body) in [
      ("/specimens/2", `{"date":"1924","overrule":true}`),
      ("/events/1", `{"date":"1924","overrule":true}`),
      ("/places/1", `{"name":"Bend","overrule":true}`),
    ] {
      expect [rex, anonymous(), cleo].map(client => client.patch(path, body).status())
        == [403, 401, 200]
    }
  })
}
