// Who may do what. The other routes' tests are beside their modules.
import server/scenarios { anonymous }
import ./scene { add_account, admin, specimen_json, with_server }
import ./specimen { Values }

with scenarios
with Keys, KeyChecks = scene.test_keys()

test "only an admin hands out tokens, and a new token ends the last one" {
  with_server(() => {
    cleo = add_account("cleo", "curator")
    expect cleo.post("/specimens", specimen_json("Botany", "1", Values {})).status() == 201
    expect cleo.post("/accounts", `{"name":"eve","role":"admin"}`).status() == 403
    expect cleo.post("/accounts/2/token", "").status() == 403
    expect admin().post("/accounts/2/token", "").status() == 201
    expect cleo.post("/specimens", specimen_json("Botany", "2", Values {})).status() == 401
  })
}

test "only curators change the catalog" {
  with_server(() => {
    body = specimen_json("Botany", "1", Values {})
    expect add_account("rex", "researcher").post("/specimens", body).status() == 403
    expect anonymous().post("/specimens", body).status() == 401
  })
}
