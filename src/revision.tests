// Checks rules 2, 9 and 11 against the model in regions.tests, as the gazetteer changes.
import json
import keys
import server/db
import server/scenarios { Reply, TestClient }
import server/test_db
import ./grouping { Newcomer }
import ./regions { Places, Saying, Spot, has_conflict }
import ./replay { in_event_of }
import ./scene { accept, add_to, catalog, outcome, with_curator }
import ./series { Change, Step }
import ./specimen { Values }
import ./specimen_store

fn gazetteer_of(said: [Saying]) -> Gazetteer { Gazetteer(said.map(each => each.entry())) }

fn places_of(gazetteer: Gazetteer, found: Specimen) -> Places {
  Places(found, found.read_label(gazetteer).known.place)
}

// Adds the entry if it isn't there, and otherwise withdraws it.
fn toggled(said: [Saying], saying: Saying) -> List<Saying> {
  Saying.all.filter(each => said.has(each) != (each == saying))
}

// What counts from a label says all that the label does, and fits what its specimen displays.
fn expect_no_harm(said: [Saying], specimens: [Places]) {
  expect not has_conflict(specimens, said, said)
  for each in specimens {
    expect each.known == 0 or regions.covers(said, each.known, each.label)
    expect regions.fit(said, each.known, each.shown)
  }
}

// The code that the model refuses a change of entries with, if it doesn't have the flag.
fn wanted_refusal(specimens: [Places], was: [Saying], now: [Saying]) -> Str? {
  after = specimens.map(each => each.under(now))
  if has_conflict(specimens, was, now) or has_conflict(after, now, now) { return "incompatible" }
  if specimens.any(each => each.is_overruled_in(each.under(now))) { return "overrules_label" }
  none
}

fn steps_to(gazetteer: Gazetteer, found: Specimen, values: Values) -> List<Step> {
  if found.membership is none {
    return [
      :correct_loose(1, values, true),
      :change_event(1, Group { shared: values }, :add([Newcomer(gazetteer, found)])),
    ]
  }

  changes = [Change.correct_shared(values, true), :correct_exceptions(1, values, true)]
  changes.filter_map(change => in_event_of(found, [found], _ => copy change, gazetteer))
    + replay.merges_with_empty(found, values, gazetteer)
    + [Step.detach(1)]
}

test "every series of steps and entries on one specimen goes as the model says" {
  set_time_limit(5m)
  first =
    series.cataloged(1, Values { place: each(Spot.town, :town_state, :in_full, :country).text })
  var reached = Set.of([(List<Saying>(), first)]), waiting = reached.keys()
  while waiting.pop() is some((said, found)) {
    was = gazetteer_of(said)
    places = places_of(was, found)
    expect_no_harm(said, [places])
    var next = List<(List<Saying>, Specimen)>()
    for values in [Values {}] + Spot.all.map(spot => Values { place: spot.text }) {
      next.extend(
        steps_to(was, found, values).map(step => (copy said, series.after(was, found, step)))
      )
    }

    for saying in Saying.all {
      changed = toggled(said, saying)
      (now, wanted) = (gazetteer_of(changed), wanted_refusal([places], said, changed))
      revised = revise(was, now, [found]) catch _ {
        expect wanted == "incompatible"
        continue
      }

      expect wanted != "incompatible" and places_of(now, revised[0]) == places.under(changed)
      expect (series.after_revision(was, now, found, false) is none)
        == (wanted == "overrules_label")
      expect said.has(saying) or wanted is none
      next.push((changed, revised[0]))
    }

    waiting.extend(next.filter(state => reached.add(state)))
  }

  expect reached.size > 100
}

type Which = Int where 1 <= it <= 3

type Action =
  | toggle(Saying)
  | group(Which, Which)
  | join(Which, Which)   // The first joins the second's event.
  | merge(Which, Which)  // The second's event is merged into the first's.
  | detach(Which)
  | correct_specimen(Which, Spot?, overrule: Bool)
  | correct_event(Which, Spot?, overrule: Bool)  // That specimen's event.

type Actions = List<Action> where it.size <= 12

fn load() -> List<Specimen> {
  db.snapshot(tx => specimen_store.find_specimens(edit tx, [1, 2, 3]))
}

fn expect_done_or_refused(reply: Reply) { expect reply.status() is 200 | 201 | 409 }

// Returns the entries that are then in force. `ids` has the id that each was last given.
fn toggle(
  cleo: TestClient,
  said: [Saying],
  saying: Saying,
  edit ids: Map<Saying, Int>,
) -> List<Saying> {
  (changed, saved) = (toggled(said, saying), load())
  (was, now) = (gazetteer_of(said), gazetteer_of(changed))
  (shown, listed) = (cleo.get("/specimens").body, cleo.get("/gazetteer").body)
  wanted = wanted_refusal(saved.map(each => places_of(was, each)), said, changed)
  if said.has(saying) {
    id = ids.get(saying) else panic("it was added")
    expect outcome(scene.withdraw(cleo, id)) == (wanted else "200")
    if wanted is not none {
      expect load() == saved and cleo.get("/gazetteer").body == listed
      expect outcome(scene.withdraw(cleo, id, overrule: true))
        == if wanted == "incompatible" { "incompatible" } else { "200" }
    }
  } else {
    mark = if saying.relation == :within { "<" } else { "=" }
    reply = scene.enter(cleo, "{saying.place.text} {mark} {saying.other.text}")
    expect outcome(reply) == (wanted else "201") and wanted != "overrules_label"
    if wanted is none { ids[saying] = reply.int_at("entry_ids.0") }
  }

  expect cleo.get("/specimens").body == shown
  if wanted == "incompatible" {
    expect load() == saved and cleo.get("/gazetteer").body == listed
    return copy said
  }

  expect load() == saved.filter_map(each => series.after_revision(was, now, each, true))
  expect load().map(each => places_of(now, each))
    == saved.map(each => places_of(was, each).under(changed))
  changed
}

fn correct(cleo: TestClient, path: Str, spot: Spot?, overrule: Bool) -> Reply {
  cleo.patch(
    path,
    "\{\"place\":{json.encode(spot.map(each => copy each.text))},\"overrule\":{overrule}}",
  )
}

fn act_and_check(cleo: TestClient, actions: [Action]) {
  var said = List<Saying>(), ids = Map<Saying, Int>()
  for action in actions {
    was = load().map(each => places_of(gazetteer_of(said), each))
    match action {
      :toggle(saying) => said = toggle(cleo, said, saying, edit ids)
      :group(a, b) => expect_done_or_refused(accept(cleo, Set.of([a, b]).keys()))
      :join(id, other) =>
        expect_done_or_refused(add_to(cleo, was[other - 1].event_id else continue, [id]))
      :merge(id, other) => {
        (into, from) = (was[id - 1].event_id else continue, was[other - 1].event_id else continue)
        if into == from { continue }
        together = was.filter(each => each.event_id == into or each.event_id == from)
        shared = if was[id - 1].shared != 0 { was[id - 1].shared } else { was[other - 1].shared }
        is_refused =
          has_conflict(together.map(each => Places { ..each, event_id: into, shared }), said, said)
        expect outcome(scene.merge(cleo, into, from))
          == if is_refused { "incompatible" } else { "200" }
      }
      :detach(id) => expect cleo.post("/specimens/{id}/detach", "").status() == 200
      :correct_specimen(id, spot, overrule) =>
        expect_done_or_refused(correct(cleo, "/specimens/{id}", spot, overrule))
      :correct_event(id, spot, overrule) => {
        event_id = was[id - 1].event_id else continue
        expect_done_or_refused(correct(cleo, "/events/{event_id}", spot, overrule))
      }
    }

    now = load().map(each => places_of(gazetteer_of(said), each))
    expect_no_harm(said, now)
    if action is not :toggle(_) | :correct_specimen(_, _, true) | :correct_event(_, _, true) {
      expect [0, 1, 2].all(at => not was[at].is_overruled_in(now[at]))
    }
  }
}

test "the rules hold whatever a curator does to the catalog and the gazetteer" (
  labels: [Spot; 3],
  entered: [Saying; 2],
  corrected: Spot,
  actions: Actions,
) with scenarios, keys.Keys, keys.KeyChecks = scene.test_keys() {
  set_time_limit(5m)

  // Actions that are drawn freely seldom change an entry that something rests on.
  opening = [
    Action.toggle(entered[0]),
    :correct_specimen(1, corrected, true),
    :group(1, 2),
    :toggle(entered[1]),
  ]
  with_curator(cleo => {
    catalog(cleo, labels.map(spot => ("Lee", spot.text, "1923")))
    with db.Pool = db.new_pool(), db.Db = test_db.of_scene() {
      act_and_check(cleo, opening + actions + Saying.all.map(each => Action.toggle(each)))
    }
  })
}

test "the rules hold when events are merged, and the gazetteer then changes" (
  labels: [Spot; 3],
  entered: [Saying; 2],
  corrected: Spot?,
  actions: Actions,
) with scenarios, keys.Keys, keys.KeyChecks = scene.test_keys() {
  set_time_limit(5m)
  opening = entered.map(each => Action.toggle(each)) + [
    Action.group(1, 1),
    :group(2, 2),
    :group(3, 3),
    :correct_event(2, corrected, true),
    :merge(1, 2),
    :merge(3, 2),
  ]
  with_curator(cleo => {
    catalog(cleo, labels.map(spot => ("Lee", spot.text, "1923")))
    with db.Pool = db.new_pool(), db.Db = test_db.of_scene() {
      act_and_check(cleo, opening + actions + Saying.all.map(each => Action.toggle(each)))
    }
  })
}
