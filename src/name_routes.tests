import keys
import server/scenarios
import ./scene { accept, catalog, displayed, race, with_curator }

with scenarios
with keys.Keys, keys.KeyChecks = scene.test_keys()

test "a collector or a place is corrected once for all of its events" {
  with_curator(cleo => {
    catalog(cleo, [
      ("J. Smiht", "Salme", "1923"),
      ("J. Smiht", "Salme", "1924"),
      ("Lee", "Boise", "1925"),
    ])
    for id in 1..=3 { _ = accept(cleo, [id]) }
    expect cleo.get("/collectors?name=smi").json_at("items") == `[{"id":1,"name":"J. Smiht"}]`
    expect cleo.get("/places?name=%25").int_at("items.size") == 0
    expect cleo.patch("/collectors/1", `{"name":"John Smith"}`).status() == 200
    expect cleo.patch("/places/1", `{"name":"Salem","overrule":true}`).body
      == cleo.get("/places/1").body
    expect displayed(cleo, 1) == "John Smith | Salem | 1923"
      and displayed(cleo, 2) == "John Smith | Salem | 1924"
    expect displayed(cleo, 3) == "Lee | Boise | 1925"
    expect cleo.get("/specimens/1").text_at("label.collector") == "J. Smiht"
    expect cleo.patch("/places/1", `{"name":"Salem"}`).status() == 200
    expect cleo.patch("/places/9", `{"name":"Salem"}`).status() == 404
  })
}

test "two records are merged only if the curator says so" {
  with_curator(cleo => {
    catalog(cleo, [("B. Lee", "Mt. Hood", "1923"), ("Bo Lee", "Mount Hood", "1924")])
    for id in 1..=2 { _ = accept(cleo, [id]) }
    for (path, name) in [("/collectors/1", "Bo Lee"), ("/places/1", "Mount Hood")] {
      expect cleo.patch(path, json.object().put("name", name).finish()).text_at("code")
        == "name_taken"
      expect cleo.patch(path, json.object().put("name", name).put("merge", true).finish())
          .int_at("id")
        == 2
      expect cleo.get(path).status() == 404
    }

    expect cleo.get("/events?collector_id=2&place_id=2").int_at("items.size") == 2
  })
}

test "a place isn't corrected if that conflicts with an exception in any of its events" {
  with_curator(cleo => {
    catalog(cleo, [("Lee", "Salem", "1923"), ("Lee", "Salem", "1924")])
    for id in 1..=2 { _ = accept(cleo, [id]) }
    outcomes = race(
      () => cleo.patch("/specimens/2", `{"place":"Salem, Oregon"}`),
      () => cleo.patch("/places/1", `{"name":"Salem, Ohio"}`),
    )

    expect outcomes.sorted() == ["200", "incompatible"]
    expect displayed(cleo, 1)
      == if outcomes[0] == "200" { "Lee | Salem | 1923" } else { "Lee | Salem, Ohio | 1923" }
  })
}
