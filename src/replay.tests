// Ties series.stet, which the proofs are about, to the server.
import ./entries { no_entries }
import ./gazetteer { Gazetteer }
import ./grouping { Group, Member, Newcomer }
import ./series { Change, Step }
import ./specimen { Membership, Specimen, Values }

pub fn group_of(
  gazetteer: Gazetteer,
  specimens: [Specimen],
  event_id: Int,
  shared: Values,
) -> Group {
  members = specimens.filter_map(each => {
    membership = try each.membership
    if membership.event_id == event_id { Member(gazetteer, each, membership) } else { none }
  })

  Group { shared, members }
}

// Returns the step that makes a change to a specimen's event, if it's in one.
pub fn in_event_of(
  found: Specimen,
  specimens: [Specimen],
  change: fn(Values) -> Change,
  gazetteer: Gazetteer = no_entries(),
) -> Step? {
  Membership { event_id, shared, .. } = try found.membership
  :change_event(event_id, group_of(gazetteer, specimens, event_id, shared), change(shared))
}

// Returns the step that merges the second specimen's event into the first's, if they're in two.
pub fn merge_of(
  kept: Specimen,
  other: Specimen,
  specimens: [Specimen],
  gazetteer: Gazetteer = no_entries(),
) -> Step? {
  (into, from) = (try kept.membership, try other.membership)
  if into.event_id == from.event_id { return none }
  :merge(
    into.event_id,
    group_of(gazetteer, specimens, into.event_id, into.shared),
    group_of(gazetteer, specimens, from.event_id, from.shared),
  )
}

// Returns the steps that merge a specimen's event and an empty one, each into the other. The one
// that stays always has the same id, so that a series reaches fewer states.
pub fn merges_with_empty(
  found: Specimen,
  shared: Values,
  gazetteer: Gazetteer = no_entries(),
) -> List<Step> {
  Membership { event_id, shared: was_shared, .. } = found.membership else return []
  group = group_of(gazetteer, [found], event_id, was_shared)
  [:merge(event_id, group, Group { shared }), :merge(event_id, Group { shared }, group)]
}

// Returns the specimens once the steps are taken. If one is refused, none of them is taken.
pub fn replay(specimens: [Specimen], steps: [Step]) -> List<Specimen> {
  var now = copy specimens
  for step in steps {
    if step is :change_event(_, group, change) {
      _ = change.applied_to(no_entries(), group) catch _ { return copy specimens }
    }

    now = now.map(each => series.after(no_entries(), each, step))
  }

  now
}
