import keys
import server/scenarios { Reply, TestClient, anonymous, kill, start }
import ./scene {
  accept, add_account, add_to, catalog, displayed, enter, ids_at, merge, proposed, race, refused,
  shown, usual, with_curator,
}
import ./specimen { Values }

with scenarios
with keys.Keys, keys.KeyChecks = scene.test_keys()

test "an accepted group shares its values, and a researcher lists it across departments" {
  with_curator(cleo => {
    catalog(cleo, [
      ("J. Smith", "Mt. Hood, Ore.", "12.vi.1923"),
      ("John Smith", "Mount Hood, Oregon", "June 1923"),
      ("J. Smith & A. Jones", "Mt. Hood", ""),
      ("J. Smith", "Mt. Hood, Ore.", "12.vi.1923"),
    ])

    event = accept(cleo, [3, 1, 2])
    expect event.status() == 201 and event.json_at("date_read_as") == `["1923-06-12"]`
    expect event.json_at("departments") == `["Birds","Botany","Entomology"]`
    expect displayed(cleo, 2) == "John Smith | Mount Hood, Oregon | 12.vi.1923"
    expect displayed(cleo, 3) == "J. Smith & A. Jones | Mount Hood, Oregon | 12.vi.1923"

    rex = add_account("rex", "researcher")
    listed = rex.get("/events/1/specimens")
    expect listed.int_at("items.size") == 3 and rex.get("/events/1").int_at("specimen_count") == 3
    expect listed.text_at("items.0.label.place") == "Mt. Hood, Ore."
    expect listed.json_at("items.2.exceptions") == `["collector"]`
    expect rex.get("/events/1/specimens?department=Birds").int_at("items.size") == 1
    expect rex.get("/events/2/specimens").status() == 404
  })
}

test "a group with a conflict is refused, even if the curator gives a vague date" {
  with_curator(cleo => {
    catalog(cleo, [
      ("", "Salem", "12 June 1923"),
      ("", "Salem", "1923"),
      ("", "Salem", "13 June 1923"),
    ])
    expect accept(cleo, [1, 2, 3]).text_at("code") == "incompatible"
    vague = `{"specimen_ids":[1,2,3],"date":"June 1923"}`
    expect refused(cleo, "incompatible", () => cleo.post("/events", vague))
      == "the date of specimen 1 conflicts with that of specimen 3"
    expect cleo.post("/events", `{"specimen_ids":[1,2],"place":"Boise"}`).status() == 409
    expect cleo.post("/events", `{"specimen_ids":[1,2],"date":"31 June 1923"}`).status() == 400
    expect accept(cleo, []).status() == 400 and accept(cleo, [1, 1]).status() == 400
    expect accept(cleo, [1, 9]).status() == 404 and cleo.get("/events/1").status() == 404
  })
}

test "when two curators accept the same specimen at once, only one event gets it" {
  with_curator(cleo => {
    catalog(cleo, [
      ("Lee", "Salem", "12 June 1923"),
      ("Lee", "Salem", "1923"),
      ("Lee", "Salem", "13 June 1923"),
    ])
    cy = add_account("cy", "curator")
    expect race(() => accept(cleo, [1, 2]), () => accept(cy, [2, 3])).sorted()
      == ["201", "already_grouped"]
  })
}

test "a specimen joins an event only if it fits all that are there" {
  with_curator(cleo => {
    catalog(cleo, [
      ("Lee", "", "1923"),
      ("Lee", "Salem", "12 June 1923"),
      ("Lee", "Salem", "13 June 1923"),
      ("", "Boise", ""),
    ])
    _ = accept(cleo, [1])
    expect add_to(cleo, 1, [2, 3]).status() == 409
    expect add_to(cleo, 1, [2]).int_at("specimen_count") == 2
    expect displayed(cleo, 2) == "Lee | Salem | 12 June 1923"
      and displayed(cleo, 1) == "Lee | - | 1923"
    expect add_to(cleo, 1, [3]).status() == 409 and add_to(cleo, 1, [4]).status() == 409
    expect add_to(cleo, 1, [2]).text_at("code") == "already_grouped"
    expect add_to(cleo, 2, [3]).status() == 404
  })
}

test "two conflicting specimens can't join a vague event at the same time" {
  with_curator(cleo => {
    catalog(cleo, [
      ("Lee", "Salem", "1923"),
      ("Lee", "Salem", "12 June 1923"),
      ("Lee", "Salem", "13 June 1923"),
    ])
    _ = accept(cleo, [1])
    outcomes = race(() => add_to(cleo, 1, [2]), () => add_to(cleo, 1, [3]))
    expect outcomes.sorted() == ["200", "incompatible"]
    expect cleo.get("/events/1").int_at("specimen_count") == 2
  })
}

test "a correction shows on all of an event's specimens, apart from exceptions" {
  with_curator(cleo => {
    catalog(cleo, [
      ("Lee", "Salem", "12.vi.1923"),
      ("Lee", "Salem", "1923"),
      ("Kim", "Salem", "1923"),
      ("Lee", "Salem", "1923"),
    ])
    _ = accept(cleo, [1, 2, 3, 4])
    _ = cleo.post("/specimens/4/detach", "")
    expect cleo.patch(
      "/events/1",
      `{"collector":"B. Lee","place":null,"date":"1924-06-12","overrule":true}`,
    ).status() == 200
    expect [1, 2].all(id => displayed(cleo, id) == "B. Lee | - | 1924-06-12")
    expect displayed(cleo, 3) == "Kim | - | 1924-06-12"
    expect displayed(cleo, 4) == "Lee | Salem | 12.vi.1923"
    expect cleo.get("/specimens/1").text_at("label.date") == "12.vi.1923"
    expect cleo.patch("/events/1", `{"date":"someday"}`).status() == 400
  })
}

test "a correction can't conflict with an exception, or make room for a conflicting label" {
  with_curator(cleo => {
    catalog(cleo, [("Lee", "Salem", "12 June 1923"), ("Lee", "Salem", "13 June 1923")])
    _ = accept(cleo, [1])
    _ = cleo.patch("/specimens/1", `{"place":"river bank, Salem"}`)
    expect refused(cleo, "incompatible", () => cleo.patch("/events/1", `{"place":"Boise"}`))
      == "the place of the event conflicts with that of specimen 1"
    expect cleo.patch("/events/1", `{"date":null}`).status() == 200
    expect add_to(cleo, 1, [2]).status() == 409
  })
}

test "events share a collector or a place of the same name, and are listed by those" {
  with_curator(cleo => {
    catalog(cleo, [("Lee", "Salem", "1923"), ("Lee", "Boise", "1924"), ("Kim", "Boise", "1925")])
    events = [1, 2, 3].map(id => accept(cleo, [id]))
    (lee, boise) = (events[0].int_at("collector_id"), events[2].int_at("place_id"))
    expect cleo.get("/events?collector_id={lee}").int_at("items.size") == 2
    both = cleo.get("/events?collector_id={lee}&place_id={boise}")
    expect both.int_at("items.size") == 1 and both.text_at("items.0.date") == "1924"

    _ = cleo.patch("/events/2", `{"collector":"Kim"}`)
    expect cleo.get("/events?collector_id={lee}").int_at("items.size") == 1
    expect displayed(cleo, 1) == "Lee | Salem | 1923"
  })
}

test "an event with no specimens left stays, and only takes one by hand" {
  with_curator(cleo => {
    catalog(cleo, [usual])
    expect accept(cleo, [1]).status() == 201
      and cleo.post("/specimens/1/detach", "").status() == 200
    catalog(cleo, [usual])
    expect cleo.get("/events/1").int_at("specimen_count") == 0
    expect cleo.get("/collectors").json_at("items") == `[{"id":1,"name":"Lee"}]`
    expect proposed(cleo) == "" and add_to(cleo, 1, [2]).status() == 200
  })
}

test "two days with a comma between them aren't grouped with a day in between" {
  pairs = [
    ("1, 15 June 1923", "7 June 1923"),
    ("12 June, 15 June 1923", "13 June 1923"),
    ("1923, 1925", "1924"),
    ("12, 13 June 1923", "13 June 1923"),
    ("30 June, 1 July 1923", "1 July 1923"),
    ("June 12, 1923", "12 June 1923"),
  ]

  with_curator(cleo => {
    catalog(cleo, pairs.flat_map(((a, b)) => [("Lee", "Salem", a), ("Lee", "Salem", b)]))
    replies = List.filled_by(pairs.size, at => accept(cleo, [at * 2 + 1, at * 2 + 2]))
    expect replies.map(reply => reply.status()) == [409, 409, 409, 201, 201, 201]
    expect replies[..3].all(reply => reply.text_at("code") == "incompatible")
    expect [1, 3, 5].all(id => cleo.get("/specimens/{id}").json_at("date_read_as") == "[]")
  })
}

fn catalog_smiths(cleo: TestClient) {
  catalog(cleo, ["John Smith", "Jane Smith", "J. Smith"].map(name => (name, "Salem", "1923")))
}

// Each specimen's collector and exceptions.
fn collectors_shown(cleo: TestClient) -> List<Text> {
  [1, 2, 3].map(id => {
    found = cleo.get("/specimens/{id}")
    "{found.text_at("collector")} {found.json_at("exceptions")}"
  })
}

test "two collectors that conflict keep their names under one that abbreviates both" {
  with_curator(cleo => {
    catalog_smiths(cleo)
    expect cleo.post("/events", `{"specimen_ids":[1,2,3],"collector":"J. Smith"}`).status() == 201
    expect collectors_shown(cleo)
      == [`John Smith ["collector"]`, `Jane Smith ["collector"]`, "J. Smith []"]
    expect cleo.patch("/collectors/1", `{"name":"John Smith"}`).status() == 200
    expect displayed(cleo, 2) == "Jane Smith | Salem | 1923"
  })
}

test "a collector keeps her name if it conflicts with one that joined earlier" {
  with_curator(cleo => {
    catalog_smiths(cleo)
    expect cleo.post("/events", `{"specimen_ids":[1,3],"collector":"J. Smith"}`).status() == 201
    expect collectors_shown(cleo) == ["J. Smith []", "Jane Smith []", "J. Smith []"]
    expect add_to(cleo, 1, [2]).status() == 200
    expect collectors_shown(cleo) == ["J. Smith []", `Jane Smith ["collector"]`, "J. Smith []"]
  })
}

// Catalogs the labels, and accepts them as events 1 and 2.
fn two_events(cleo: TestClient, first: [(Str, Str, Str)], second: [(Str, Str, Str)]) {
  catalog(cleo, first + second)
  expect accept(cleo, List.filled_by(first.size, at => at + 1)).status() == 201
  expect accept(cleo, List.filled_by(second.size, at => first.size + at + 1)).status() == 201
}

fn shared_in(event: Reply) -> Text {
  ["collector", "place", "date"].map(field => event.text_at(field)).join(" | ")
}

test "a merge joins two departments' events, and leaves the other's place" {
  with_curator(cleo => {
    for (department, place, date) in [
      ("Botany", "Salem, Marion Co., Oregon", "12 June 1923"),
      ("Entomology", "USA: Ore., Salem", "12.vi.1923"),
    ] {
      ids = ["1", "2"].map(number => {
        body = scene.specimen_json(department, number, Values { collector: "Lee", place, date })
        cleo.post("/specimens", body).int_at("id")
      })

      expect accept(cleo, ids).status() == 201
    }

    expect merge(cleo, 1, 2).text_at("code") == "incompatible"
    expect enter(cleo, "Oregon < USA").status() == 201
    event = merge(cleo, 1, 2)
    expect event.status() == 200 and event.body == cleo.get("/events/1").body
    expect event.int_at("id") == 1 and event.int_at("specimen_count") == 4
    expect event.json_at("departments") == `["Botany","Entomology"]`
    for id in 1..=4 {
      expect shown(cleo, id) == "Lee | Salem, Marion Co., Oregon | 12 June 1923 []"
    }

    expect ids_at(cleo, "/events") == [1]
    expect ["/events/2", "/events/2/specimens"].all(path => cleo.get(path).status() == 404)
    expect cleo.get("/places").text_at("items.1.name") == "USA: Ore., Salem"
    expect ids_at(cleo, "/events?place_id=2") == []
    expect scene.withdraw(cleo, 1, overrule: true).text_at("code") == "incompatible"
  })
}

test "a moved specimen keeps what the shared values don't say" {
  with_curator(cleo => {
    two_events(cleo, [("Lee", "Oregon", "June 1923")], [("Kim", "Salem, Oregon", "12 June 1923")])
    if each(true, false) {
      expect shared_in(merge(cleo, 1, 2)) == "Lee | Oregon | June 1923"
      expect shown(cleo, 1) == "Lee | Oregon | June 1923 []"
      expect shown(cleo, 2) == `Kim | Salem, Oregon | 12 June 1923 ["collector","place","date"]`
    } else {
      expect merge(cleo, 2, 1).status() == 200
      expect shown(cleo, 1) == `Lee | Salem, Oregon | 12 June 1923 ["collector"]`
    }

    expect ids_at(cleo, "/collectors") == [1, 2]
  })
}

test "a moved specimen keeps its exceptions, and otherwise follows the event" {
  with_curator(cleo => {
    two_events(cleo, [usual], [usual, usual])
    expect cleo.patch("/specimens/2", `{"collector":"Kim","date":"June 1923"}`).status() == 200
    expect merge(cleo, 1, 2).status() == 200
    expect shown(cleo, 2) == `Kim | Salem, Oregon | June 1923 ["collector","date"]`
    expect shown(cleo, 3) == "Lee | Salem, Oregon | 12 June 1923 []"
    expect cleo.patch("/events/1", `{"collector":"J. Lee"}`).status() == 200
    expect [1, 2, 3].map(id => cleo.get("/specimens/{id}").text_at("collector"))
      == ["J. Lee", "Kim", "J. Lee"]
    expect cleo.patch("/specimens/2", `{"date":null}`).text_at("date") == "12 June 1923"
  })
}

test "the event that stays takes the values that it doesn't know" {
  with_curator(cleo => {
    two_events(cleo, [("", "Salem, Oregon", "s.d.")], [usual])
    if each(true, false) {
      expect cleo.patch("/events/1", `{"collector":"unknown","date":"s.d."}`).status() == 200
    }

    collector_id = cleo.get("/events/2").int_at("collector_id")
    event = merge(cleo, 1, 2)
    expect shared_in(event) == "Lee | Salem, Oregon | 12 June 1923"
    expect event.int_at("collector_id") == collector_id
    expect [1, 2].all(id => shown(cleo, id) == "Lee | Salem, Oregon | 12 June 1923 []")
  })
}

test "a moved specimen keeps a disputed collector, and a place that its event was corrected to" {
  with_curator(cleo => {
    catalog(cleo, ["John Smith", "Jane Smith"].map(name => (name, usual.1, usual.2)))
    expect cleo.post("/events", `{"specimen_ids":[1],"collector":"J. Smith"}`).status() == 201
    expect accept(cleo, [2]).status() == 201
    expect cleo.patch("/events/2", `{"place":"Salem, Marion Co., Oregon"}`).status() == 200
    expect merge(cleo, 1, 2).status() == 200
    expect shown(cleo, 1) == "J. Smith | Salem, Oregon | 12 June 1923 []"
    expect shown(cleo, 2)
      == `Jane Smith | Salem, Marion Co., Oregon | 12 June 1923 ["collector","place"]`
  })
}

test "either event of a merge may be empty" {
  with_curator(cleo => {
    two_events(cleo, [usual], [usual])
    (detached, left) = each((2, 1), (1, 2))
    before = cleo.post("/specimens/{detached}/detach", "").body
    expect merge(cleo, 1, 2).status() == 200 and cleo.get("/events/2").status() == 404
    expect ids_at(cleo, "/events/1/specimens") == [left]
    expect cleo.get("/specimens/{detached}").body == before
  })
}

test "a bad merge changes nothing, and a good one outlasts a restart" {
  with_curator(cleo => {
    two_events(cleo, [usual], [usual])
    expect cleo.post("/events/1/merge", "\{}").status() == 400 and merge(cleo, 1, 1).status() == 400
    expect merge(cleo, 1, 99).status() == 404 and merge(cleo, 99, 2).status() == 404
    expect merge(add_account("rex", "researcher"), 1, 2).status() == 403
    expect merge(anonymous(), 1, 2).status() == 401
    expect [1, 2].all(id => ids_at(cleo, "/events/{id}/specimens") == [id])
    expect merge(cleo, 1, 2).status() == 200 and merge(cleo, 1, 2).status() == 404

    kill()
    start([])
    expect ids_at(cleo, "/events/1/specimens") == [1, 2] and cleo.get("/events/2").status() == 404
  })
}

test "a merge that's repeated with its key gets the same reply" {
  with_curator(cleo => {
    two_events(cleo, [("Mrs. Smith", usual.1, usual.2)], [("Mr. Smith", usual.1, usual.2)])
    keyed = cleo.with_header("idempotency-key", "once")
    (first, second) = (merge(keyed, 1, 2), merge(keyed, 1, 2))
    expect first.status() == 200 and second.status() == 200 and second.body == first.body
    expect merge(cleo, 1, 2).status() == 404
    expect shown(cleo, 1) == "Mrs. Smith | Salem, Oregon | 12 June 1923 []"
    expect shown(cleo, 2) == `Mr. Smith | Salem, Oregon | 12 June 1923 ["collector"]`
  })
}

test "a merge never overrules a label, but can follow a correction that does" {
  with_curator(cleo => {
    two_events(cleo, [usual], [("Kim", "Salem, Oregon", "13 June 1923")])
    for id in [1, 2] {
      expect cleo.patch("/events/{id}", `{"date":"June 1923"}`).status() == 200
    }

    expect refused(cleo, "incompatible", () => merge(cleo, 1, 2))
      == "the date of specimen 1 conflicts with that of specimen 2"

    expect cleo.patch("/events/2", `{"date":"12 June 1923","overrule":true}`).status() == 200
    expect merge(cleo, 1, 2).status() == 200
    expect shown(cleo, 2) == `Kim | Salem, Oregon | 12 June 1923 ["collector","date"]`
  })
}

test "a merge loses no specimen that's added to either event at the same time" {
  with_curator(cleo => {
    two_events(cleo, [usual], [usual])
    catalog(cleo, [usual])
    target = each(1, 2)
    outcomes = race(() => merge(cleo, 1, 2), () => add_to(cleo, target, [3]))
    expect outcomes == ["200", "200"] or (target == 2 and outcomes == ["200", "404"])
    expect ids_at(cleo, "/events/1/specimens")
      == if outcomes[1] == "200" { [1, 2, 3][..] } else { [1, 2][..] }
  })
}

test "a merge doesn't bring back a specimen that's detached at the same time" {
  with_curator(cleo => {
    two_events(cleo, [usual], [("Kim", usual.1, usual.2)])
    expect race(() => merge(cleo, 1, 2), () => cleo.post("/specimens/2/detach", ""))
      == ["200", "200"]
    expect ids_at(cleo, "/events/1/specimens") == [1]
    expect shown(cleo, 2) == "Kim | Salem, Oregon | 12 June 1923 []"
  })
}

test "two merges at once lose no specimen" {
  with_curator(cleo => {
    catalog(cleo, [usual, usual, usual])
    for id in 1..=3 { expect accept(cleo, [id]).status() == 201 }

    // Beside merging 2 into 1, another merge, and the outcome if that comes second or first.
    (kept, other, if_second, if_first) = each(
      (2, 1, "200 404 1=[1, 2] 3=[3]", "404 200 2=[1, 2] 3=[3]"),
      (2, 3, "200 404 1=[1, 2] 3=[3]", "200 200 1=[1, 2, 3]"),
      (3, 2, "200 404 1=[1, 2] 3=[3]", "404 200 1=[1] 3=[2, 3]"),
      (1, 3, "200 200 1=[1, 2, 3]", "200 200 1=[1, 2, 3]"),
    )
    outcomes = race(() => merge(cleo, 1, 2), () => merge(cleo, kept, other))
    listed = ids_at(cleo, "/events").map(id => "{id}={ids_at(cleo, "/events/{id}/specimens")}")
    ending = (outcomes + listed).join(" ")
    expect ending == if_second or ending == if_first
  })
}

test "a merge isn't done beside a simultaneous change that conflicts with it" {
  with_curator(cleo => {
    expect enter(cleo, "Ceylon = Sri Lanka").status() == 201
    two_events(cleo, [("Lee", "Ceylon", "1923")], [("Lee", "Sri Lanka", "12 June 1923")])
    catalog(cleo, [("Lee", "Ceylon", "13 June 1923")])
    rival = each(0..3)
    outcomes = race(
      () => merge(cleo, 1, 2),
      () => match rival {
        0 => add_to(cleo, 1, [3])
        1 => cleo.patch("/specimens/1", `{"date":"13 June 1923"}`)
        else => scene.withdraw(cleo, 1)
      },
    )

    expect outcomes.sorted() == ["200", "incompatible"]
  })
}

test "a merge is done whole or not at all, whatever fails" {
  with_curator(cleo => {
    two_events(cleo, [("", "Oregon", usual.2)], [usual])
    reply = simulate(() => merge(cleo, 1, 2))
    (events, specimens) = (ids_at(cleo, "/events"), [1, 2].map(id => shown(cleo, id)))
    if reply.end is :status(200) or events == [1] {
      expect events == [1] and ids_at(cleo, "/events/1/specimens") == [1, 2]
      expect specimens
        == ["Lee | Oregon | 12 June 1923 []", `Lee | Salem, Oregon | 12 June 1923 ["place"]`]
    } else {
      expect [1, 2].all(id => ids_at(cleo, "/events/{id}/specimens") == [id])
      expect specimens == ["- | Oregon | 12 June 1923 []", "Lee | Salem, Oregon | 12 June 1923 []"]
    }
  })
}
