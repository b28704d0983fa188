// Sends the server generated requests, and checks the rules in NOTES.md after each. What a date or
// a place means comes from meanings.tests, and not from the code that reads them.
import json { Json }
import keys
import server/db
import server/scenarios { Reply, TestClient, kill, start }
import server/test_db
import ./entries { no_entries }
import ./meanings { Day, Meaning, Town, could_all_be_one, fit_together }
import ./grouping { Newcomer }
import ./replay { in_event_of, merge_of, replay }
import ./series { Step }
import ./scene { accept, add_to, catalog, with_curator }
import ./specimen { Specimen, Values }
import ./specimen_store

with scenarios
with keys.Keys, keys.KeyChecks = scene.test_keys()

data Shown {
  id: Int,
  place: Text?,
  date: Text?,
  event_id: Int?,
  exceptions: List<Text>,
  label: Values,
}

data Listed is Json { items: List<Shown> }

fn Shown.meaning(self) -> Meaning { Meaning(Values { date: @date, place: @place }) }

fn list(client: TestClient, path: Str) -> List<Shown> {
  json.decode<Listed>(client.get(path).body).items
}

// The specimens as the database has them, which includes what no reply shows.
fn load() -> List<Specimen> {
  db.snapshot(tx => specimen_store.find_specimens(edit tx, [1, 2, 3, 4]))
}

type Which = Int where 1 <= it <= 4

type Action =
  | group(Which, Which)
  | group_as(Which, Which, Day?, Town?)  // The curator types these shared values.
  | accept_proposal(Which)               // This counts round the list, if that's shorter.
  | join(Which, Which)                   // The first joins the second's event.
  | merge(Which, Which)                  // The second's event is merged into the first's.
  | detach(Which)
  | correct_specimen(Which, Day?, Town?)
  | correct_event(Which, Day, Town)  // That specimen's event.
  | rename_place(Which, Town)  // That of the specimen's event. It's merged if the name is taken.
  | crash

type Actions = List<Action> where it.size <= 10

fn values_of(day: Day?, town: Town?) -> Values {
  Values { date: day.map(each => copy each.text), place: town.map(each => copy each.text) }
}

fn values_json(day: Day?, town: Town?) -> Text { json.encode(values_of(day, town)) }

// Sends a correction, and sends it again with the flag if it's asked to. It has to be asked just
// when a label is then overruled, and any other refusal has to be the same with the flag.
fn correct(cleo: TestClient, path: Str, body: Str) -> Reply {
  was = load()
  reply = cleo.patch(path, body)
  if reply.status() == 200 {
    expect overruled_since(was) == 0
    return reply
  }

  expect load() == was
  flagged = cleo.patch(path, "{body.trim_suffix("}")},\"overrule\":true}")
  if reply.text_at("code") == "overrules_label" {
    count = overruled_since(was)
    expect flagged.status() == 200 and count > 0 and reply.contains("of {count} specimen")
  } else {
    expect flagged.body == reply.body
  }

  flagged
}

fn overruled_since(was: [Specimen]) -> Int {
  load().count(now => meanings.is_overruled(was[now.id - 1], now))
}

// Returns the specimens that the action may have changed.
fn act(cleo: TestClient, action: Action, before: [Shown]) -> List<Int> {
  match action {
    :group(a, b) => group(cleo, [before[a - 1], before[b - 1]], none, none)
    :group_as(a, b, day, town) => group(cleo, [before[a - 1], before[b - 1]], day, town)
    :accept_proposal(which) => accept_proposal(cleo, which, before)
    :join(id, other) => {
      event_id = before[other - 1].event_id else return []
      if not is_done(add_to(cleo, event_id, [id])) { return [] }
      expect before[id - 1].event_id is none
      expect_nothing_lost(cleo, [before[id - 1]])
      [id]
    }
    :merge(id, other) => merge(
      cleo,
      before[id - 1].event_id else return [],
      before[other - 1].event_id else return [],
      before,
    )
    :detach(id) => {
      expect cleo.post("/specimens/{id}/detach", "").status() == 200
      expect list(cleo, "/specimens")[id - 1]
        == Shown { ..before[id - 1], event_id: none, exceptions: [] }
      [id]
    }
    :correct_specimen(id, day, town) => if is_done(
      correct(cleo, "/specimens/{id}", values_json(day, town))
    ) {
      [id]
    } else {
      []
    }
    :correct_event(id, day, town) => {
      event_id = before[id - 1].event_id else return []
      if not is_done(correct(cleo, "/events/{event_id}", values_json(day, town))) { return [] }
      members = list(cleo, "/events/{event_id}/specimens")
      for now in members {
        was = before[now.id - 1]
        expect now.date == if was.exceptions.has("date") { was.date } else { some(day.text) }
        expect now.place == if was.exceptions.has("place") { was.place } else { some(town.text) }
      }

      members.map(each => each.id)
    }
    :rename_place(id, town) =>
      rename_place(cleo, before[id - 1].event_id else return [], town, before)
    :crash => {
      kill()
      start([])
      []
    }
  }
}

fn group(cleo: TestClient, pair: [Shown], day: Day?, town: Town?) -> List<Int> {
  ids = Set.of(pair.map(each => each.id)).keys()
  typed = values_of(day, town)

  // `expect_label_counts` has checked what's known from each label.
  known = load()
    .filter(each => ids.has(each.id))
    .flat_map(each => [each.displayed(), each.read_label(no_entries()).known])
  is_allowed =
    pair.all(each => each.event_id is none) and fit_together((known + [typed]).map(Meaning.new))
  reply = cleo.post("/events", json.encode(NewEvent {
    specimen_ids: ids,
    date: typed.date,
    place: typed.place,
  }))

  expect reply.status() == if is_allowed { 201 } else { 409 }
  if not is_allowed { return [] }

  event = json.decode<Values>(reply.body)
  expect (day is none or event.date == typed.date) and (town is none or event.place == typed.place)
  expect_nothing_lost(cleo, pair)
  ids
}

data NewEvent is Json { specimen_ids: List<Int>, date: Text?, place: Text? }

// A proposal is never refused, and its event has the shared values that it showed.
fn accept_proposal(cleo: TestClient, which: Which, before: [Shown]) -> List<Int> {
  listed = json.decode<Proposals>(cleo.get("/proposals").body).items
  if listed.is_empty() { return [] }
  Proposed { event_id, specimen_ids, shared, .. } = listed[(which - 1) % listed.size]
  reply = if event_id is some(id) {
    add_to(cleo, id, specimen_ids)
  } else {
    accept(cleo, specimen_ids)
  }

  expect reply.status() == if event_id is none { 201 } else { 200 }
  expect json.decode<Values>(reply.body) == shared
  expect_nothing_lost(cleo, specimen_ids.map(id => before[id - 1]))
  specimen_ids
}

// A merge is refused just if something that's known would conflict, and overrules nothing.
fn merge(cleo: TestClient, kept: Int, other: Int, before: [Shown]) -> List<Int> {
  (was, was_listed) = (load(), cleo.get("/events").body)
  values = [kept, other].map(id => json.decode<Values>(cleo.get("/events/{id}").body))
  shared = meanings.merged(values[0], values[1])
  members = before.filter(each => each.event_id == kept or each.event_id == other)
  known = members.flat_map(each => meanings.all_known(was[each.id - 1]))
  is_allowed = fit_together(known + [Meaning(shared)])
  reply = scene.merge(cleo, kept, other)
  expect reply.status() == if kept == other { 400 } else if is_allowed { 200 } else { 409 }
  if reply.status() != 200 {
    expect load() == was and cleo.get("/events").body == was_listed
    return []
  }

  expect json.decode<Values>(reply.body) == shared and overruled_since(was) == 0
  expect cleo.get("/events/{other}").status() == 404
  expect list(cleo, "/events/{kept}/specimens") == members.map(each => {
    is_moved = each.event_id == other
    (own, common) = (each.meaning(), Meaning(shared))
    keeps_place = each.exceptions.has("place") or (is_moved and (common.towns & ~own.towns) != 0)
    keeps_date = each.exceptions.has("date") or (is_moved and (common.days & ~own.days) != 0)
    Shown {
      ..each,
      event_id: kept,
      place: if keeps_place { each.place } else { shared.place },
      date: if keeps_date { each.date } else { shared.date },
      exceptions: [("place", keeps_place), ("date", keeps_date)]
        .filter(field => field.1)
        .map(field => copy field.0),
    }
  })

  members.map(each => each.id)
}

data Event { id: Int, place_id: Int?, place: Text? }
data Events is Json { items: List<Event> }

fn list_events(cleo: TestClient) -> List<Event> {
  json.decode<Events>(cleo.get("/events").body).items
}

fn rename_place(cleo: TestClient, event_id: Int, town: Town, before: [Shown]) -> List<Int> {
  was = list_events(cleo)
  place_id = was.first_where(event => event.id == event_id)?.place_id else return []
  rename = json.object().put("name", town.text)
  var reply = correct(cleo, "/places/{place_id}", (copy rename).finish())
  if reply.contains("name_taken") {
    expect reply.status() == 409 and list_events(cleo) == was and list(cleo, "/specimens") == before
    reply = correct(cleo, "/places/{place_id}", rename.put("merge", true).finish())
  }

  if not is_done(reply) {
    expect list_events(cleo) == was
    return []
  }

  expect list_events(cleo) == was.map(event => if event.place_id == place_id {
    Event { ..event, place_id: reply.int_at("id"), place: town.text }
  } else {
    event
  })

  members = before.filter(
    each => was.any(event => each.event_id == event.id and event.place_id == place_id)
  )
  after = list(cleo, "/specimens")
  for each in members {
    expect after[each.id - 1]
      == if each.exceptions.has("place") { each } else { Shown { ..each, place: town.text } }
  }

  members.map(each => each.id)
}

fn is_done(reply: Reply) -> Bool {
  expect reply.status() is 200 | 409
  reply.status() == 200
}

// Joining an event never makes a specimen vaguer, or moves it to another day or town.
fn expect_nothing_lost(cleo: TestClient, joined: [Shown]) {
  after = list(cleo, "/specimens")
  for was in joined {
    now = after[was.id - 1]
    expect now.event_id is not none and now.meaning().is_within(was.meaning())
  }
}

data Uncertain { specimen_ids: List<Int> }

data Proposed {
  event_id: Int?,
  shared: Values,
  specimen_ids: List<Int>,
  uncertain: List<Uncertain>,
}

data Proposals is Json { items: List<Proposed> }

// The specimens of each event and each proposal, and of a proposal with each uncertain wording.
fn put_together(cleo: TestClient, specimens: [Shown]) -> List<List<Int>> {
  var events = Map<Int?, List<Int>>()
  for each in specimens {
    if each.event_id is not none { events.get_or_insert(each.event_id, []).push(each.id) }
  }

  proposals = json.decode<Proposals>(cleo.get("/proposals?uncertain=true").body).items
  taken =
    events.values().flat_map(ids => ids) + proposals.flat_map(proposal => proposal.specimen_ids)
  expect Set.of(taken).size == taken.size

  var groups = events.values()
  for proposal in proposals {
    ids = proposal.specimen_ids + (events.get(proposal.event_id) else [])
    groups.push(ids)
    for wording in proposal.uncertain { groups.push(ids + wording.specimen_ids) }
  }

  groups
}

// The steps of series.stet that an action comes to. `now` is only used to learn which specimens
// made a group, and with which shared values.
fn steps_of(action: Action, was: [Specimen], now: [Specimen]) -> List<Step> {
  step: Step? = match action {
    :group(_, _) | :group_as(_, _, _, _) | :accept_proposal(_) => {
      joined =
        was.filter(each => each.membership is none and now[each.id - 1].membership is not none)
      first = joined.first() else return []
      in_event_of(
        now[first.id - 1],
        was,
        _ => :add(joined.map(each => Newcomer(no_entries(), each))),
      )
    }
    :join(id, other) => {
      if was[id - 1].membership is not none { return [] }
      in_event_of(was[other - 1], was, _ => :add([Newcomer(no_entries(), was[id - 1])]))
    }
    :merge(id, other) => merge_of(was[id - 1], was[other - 1], was)
    :detach(id) => :detach(id)
    :correct_specimen(id, day, town) => in_event_of(
      was[id - 1],
      was,
      _ => :correct_exceptions(id, values_of(day, town), true),
    ) else :correct_loose(id, values_of(day, town), true)
    :correct_event(id, day, town) =>
      in_event_of(was[id - 1], was, _ => :correct_shared(values_of(day, town), true))
    :rename_place(id, town) => {
      name = was[id - 1].membership?.shared.place else return []
      var there = was.filter(each => each.membership?.shared.place == name)
      there.sort_by(each => each.membership?.event_id else 0)
      there.dedup_by(each => each.membership?.event_id)
      return there.filter_map(
        each => in_event_of(
          each,
          was,
          shared => :correct_shared(Values { ..shared, place: town.text }, true),
        )
      )
    }
    :crash => none
  }

  [step else return []]
}

fn expect_rules_hold(labels: [(Day, Town)], actions: [Action]) {
  with_curator(cleo => {
    catalog(cleo, labels.map(((day, town)) => ("Lee", town.text, day.text)))
    with db.Pool = db.new_pool(), db.Db = test_db.of_scene() { act_and_check(cleo, actions) }
  })
}

fn act_and_check(cleo: TestClient, actions: [Action]) {
  var before = list(cleo, "/specimens"), was_saved = load()
  for each in was_saved {
    expect series.cataloged(each.id, each.label)
      == Specimen { ..each, department: "", catalog_number: "" }
  }

  // What the labels say that no correction has ever contradicted.
  var undisputed = before.map(each => Meaning(each.label))
  for action in actions {
    changed = act(cleo, action, before)
    after = list(cleo, "/specimens")
    for at, now in after {
      expect now.label == before[at].label and (changed.has(now.id) or now == before[at])
      if action is :correct_specimen(_, _, _) | :correct_event(_, _, _) | :rename_place(_, _) {
        undisputed[at] = undisputed[at].after_correction(before[at].meaning(), now.meaning())
      }
    }

    for event_id in Set.of(after.filter_map(each => each.event_id)) {
      members = after.filter(each => each.event_id == event_id)
      expect fit_together(members.map(each => each.meaning()))
        and list(cleo, "/events/{event_id}/specimens") == members
    }

    for ids in put_together(cleo, after) {
      shown = ids.map(id => after[id - 1].meaning())
      expect fit_together(shown) and could_all_be_one(shown + ids.map(id => undisputed[id - 1]))
    }

    saved = load()
    for at, each in saved { meanings.expect_label_counts(each, undisputed[at]) }
    expect saved == replay(was_saved, steps_of(action, was_saved, saved))

    (before, was_saved) = (after, saved)
  }
}

test "the rules hold whatever a curator does" (labels: [(Day, Town); 4], actions: Actions) {
  set_time_limit(5m)

  // Most actions need an event, so there's one from the start.
  expect_rules_hold(labels, [Action.group(1, 1)] + actions)
}

type VagueDay = Day where it is :blank | :year | :month
type VagueTown = Town where it is :blank | :oregon

// Actions that are drawn freely seldom hide two labels and then bring them together.
test "the rules hold when the specimens display less than their labels" (
  labels: [(Day, Town); 2],
  day: VagueDay,
  town: VagueTown,
  actions: Actions,
) {
  set_time_limit(5m)
  conflicting = [(Day.twelfth, Town.salem_oregon), (:thirteenth, :bend)]
  blurring = [
    Action.group(1, 1),
    :correct_event(1, day, town),
    :correct_specimen(2, day, town),
    :correct_specimen(3, day, town),
  ]

  expect_rules_hold(conflicting[..] + labels, blurring + actions + [Action.join(2, 1)])
}

// Nor do they often complete a place, and then leave out the part that its label has.
test "the rules hold when a place is completed and then made vaguer" (
  label: PartOfSalem,
  ways: [Way; 2],
  others: [(Day, Town); 2],
  actions: Actions,
) {
  set_time_limit(5m)
  (rest, rival) = if label == :salem {
    (Town.oregon, Town.bend)
  } else {
    (Town.salem, Town.salem_mass)
  }

  rewording = ways[0].actions(:salem_oregon) + ways[1].actions(rest)
  meeting = [Action.join(2, 1), :detach(1), :group(1, 2)]
  expect_rules_hold(
    [(Day.twelfth, label), (Day.twelfth, rival)][..] + others,
    rewording + actions + meeting,
  )
}

type PartOfSalem = Town where it is :salem | :oregon
type Way = by_itself | in_its_event | by_renaming | after_detaching

// The actions that correct the first specimen's place in this way.
fn Way.actions(self, town: Town) -> List<Action> {
  match self {
    :by_itself => [:correct_specimen(1, :twelfth, town)]
    :in_its_event => [:group(1, 1), :correct_event(1, :twelfth, town)]
    :by_renaming => [:group(1, 1), :rename_place(1, town)]
    :after_detaching => [:detach(1), :correct_specimen(1, :twelfth, town)]
  }
}

// Nor do they often make two events at one place, or at two that could be merged.
test "the rules hold when places are renamed and merged" (
  towns: [Town; 4],
  renames: [(Which, Town); 2],
  actions: Actions,
) {
  set_time_limit(5m)
  grouping = [
    Action.group(1, 1),
    :group(2, 2),
    :group_as(3, 3, none, towns[0]),
    :accept_proposal(1),
  ]
  expect_rules_hold(
    towns.map(town => (Day.twelfth, town)),
    grouping + renames.map(((id, town)) => Action.rename_place(id, town)) + actions,
  )
}

// Nor do they often merge two events that have each been corrected.
test "the rules hold when events are merged" (
  labels: [(Day, Town); 2],
  shared: [(Day?, Town?); 2],
  corrected: (Which, Day, Town),
  excepted: (Which, Day?, Town?),
  actions: Actions,
) {
  set_time_limit(5m)
  merging = [
    Action.group_as(1, 3, shared[0].0, shared[0].1),
    :group_as(2, 4, shared[1].0, shared[1].1),
    :group(1, 1),
    :group(2, 2),
    :correct_event(corrected.0, corrected.1, corrected.2),
    :correct_specimen(excepted.0, excepted.1, excepted.2),
    :merge(1, 2),
  ]

  expect_rules_hold(labels[..] + [(Day.month, Town.oregon), (:blank, :blank)], merging + actions)
}

// Each is a label's place, and then places that a curator might change it to in turn, all true of
// Jackson, Missouri, USA. A step respells the place, drops parts, or adds to those that are left.
fn true_rewordings() -> List<List<Text>> {
  // A bit for each of the town, the state and the country.
  places: List<(Text, Int)> = [
    ("Jackson, Missouri, USA", 0b111),
    ("Jackson, Miss.", 0b110),
    ("J., Mo.", 0b110),
    ("Jackson", 0b100),
    ("Missouri", 0b010),
    ("M.", 0b010),
    ("USA", 0b001),
    ("no locality", 0b000),
  ]

  var found: List<(List<Text>, Int)> = [(["Missouri"], 0b010), (["Jackson, MO"], 0b110)]
  for _ in 0..3 {
    found = found.flat_map(
      ((steps, last)) => places
        .filter(((_, parts)) => last != 0 and ((parts & last) == parts or (parts & last) == last))
        .map(((place, parts)) => (steps + [place], parts))
    )
  }

  found.map(((steps, _)) => steps)
}

test "no series of true rewordings lets a label join a conflicting one" {
  set_time_limit(5m)
  with_curator(cleo => {
    catalog(
      cleo,
      ["Jackson, Mississippi, USA", "Missouri", "Jackson, MO"].map(place => ("Lee", place, "1923")),
    )
    for steps in true_rewordings() {
      id = if steps[0] == "Missouri" { 2 } else { 3 }
      for place in steps {
        expect cleo.patch("/specimens/{id}", json.object().put("place", place).finish()).status()
          == 200
      }

      expect (steps, accept(cleo, [1, id]).status()) == (steps, 409)
    }
  })
}
