// What a change to the gazetteer, from `was` to `now`, does to the catalog.
import ./gazetteer { Gazetteer }
import ./grouping { Conflict }
import ./specimen { Specimen }

pub data EventConflict { event_id: Int, conflict: Conflict }

// Returns the specimens as they're to be saved, or fails with an EventConflict. Pass whole events.
pub fn revise(was: Gazetteer, now: Gazetteer, specimens: [Specimen]) -> List<Specimen> {
  revised = specimens.map(each => each.revised(was, now))
  (before, after) = (grouping.by_event(was, specimens).1, grouping.by_event(now, revised).1)
  for event_id, group in after {
    known = (before.get(event_id) else panic("no specimen has moved")).known(was, :place)

    // What's known now mustn't come to conflict, and nor must what will be known then.
    conflict = grouping.find_new_conflict(was, now, known, known)
      else grouping.find_new_conflict(was, now, known, group.known(now, :place))
      else continue
    fail EventConflict { event_id, conflict }
  }

  revised
}
