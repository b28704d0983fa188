// What a change to the gazetteer, from `was` to `now`, does to the catalog.
import ./facts { agree }
import ./gazetteer { Gazetteer }
import ./grouping { Conflict, Group, Known }
import ./specimen { Specimen }

pub data EventConflict { event_id: Int, conflict: Conflict }

// Returns the specimens as they're to be saved, or fails with an EventConflict. Pass whole events.
pub fn revise(was: Gazetteer, now: Gazetteer, specimens: [Specimen]) -> List<Specimen> {
  claim if succeeds { result == specimens.map(each => each.revised(was, now)) }

  // Rule 11, of each event as it's next loaded.
  claim if succeeds {
    every id, after in grouping.by_event(now, result).1 {
      grouping.by_event(was, specimens).1.get(id) is some(before)
        and new_conflict(was, now, before, after) is none
    }
  }

  revised = specimens.map(each => each.revised(was, now))
  events = grouping.by_event(was, specimens).1
  for event_id, after in grouping.by_event(now, revised).1 {
    before = events.get(event_id) else panic("no specimen has moved")
    if new_conflict(was, now, before, after) is some(conflict) {
      fail EventConflict { event_id, conflict }
    }
  }

  revised
}

// What's known of an event now mustn't come to conflict, and nor must what will be known then.
fn new_conflict(was: Gazetteer, now: Gazetteer, before: Group, after: Group) -> Conflict? {
  claim (result is none)
    == (grouping.has_only_old_conflicts(
      was,
      now,
      before.known(was, :place),
      before.known(was, :place),
    )
      and grouping.has_only_old_conflicts(
        was,
        now,
        before.known(was, :place),
        after.known(now, :place),
      ))

  // An event that had no conflict has none afterwards.
  claim if result is none and all_agree(was, before.known(was, :place)) {
    all_agree(now, after.known(now, :place))
  }

  known = before.known(was, :place)
  grouping.find_new_conflict(was, now, known, known)
    else grouping.find_new_conflict(was, now, known, after.known(now, :place))
}

spec fn all_agree(gazetteer: Gazetteer, places: [Known]) -> Bool {
  every a in places {
    every b in places { agree(gazetteer, :place, a.text, b.text) }
  }
}
