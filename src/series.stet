// What any series of a curator's steps does to one specimen. The server doesn't use this module. It
// makes the calls that the routes make, with plain values in place of the database, so that rules 7
// to 9 can be proved of a whole series. rules.tests and revision.tests check that the server saves
// the same.
import ./gazetteer { Gazetteer }
import ./grouping { Compatible, Group, Member, Newcomer }
import ./labels { Label }
import ./overruling
import ./specimen { Membership, Specimen, Values }

pub type Step =
  | correct_loose(id: Int, own: Values, may_overrule: Bool)
  | detach(id: Int)
  // The group is the event as it was loaded. Its other members may be any at all.
  | change_event(event_id: Int, group: Group, change: Change)
  // The specimen may be in either event. The first one stays.
  | merge(event_id: Int, group: Group, other: Group)

// Accepting a group is adding to one that's empty. Renaming a place corrects each of its events.
pub type Change =
  | add(newcomers: List<Newcomer>)
  | correct_shared(shared: Values, may_overrule: Bool)
  | correct_exceptions(id: Int, exceptions: Values, may_overrule: Bool)

pub fn Step.may_overrule(self) -> Bool {
  match self {
    :correct_loose(_, _, may_overrule) => may_overrule
    :detach(_) | :merge(_, _, _) => false
    :change_event(_, _, change) => change.may_overrule()
  }
}

fn Change.may_overrule(self) -> Bool {
  self is :correct_shared(_, true) | :correct_exceptions(_, _, true)
}

// Returns a specimen that's cataloged with this label, and then taken through the steps under one
// gazetteer.
pub fn after_all(gazetteer: Gazetteer, id: Int, label: Values, steps: [Step]) -> Specimen {
  claim result.label == label
  claim if result.read_label(gazetteer) returns loaded {
    loaded.is_fully_honored_by(gazetteer, result.own, result.displayed())
  }

  var now = cataloged(id, label)
  for step in steps {
    invariant now.label == label and now.fully_honors_label(gazetteer)

    now = after(gazetteer, now, step)
  }

  now
}

// Between two steps, the gazetteer may be changed to any other.
pub type Turn = step(Step) | revise(Gazetteer, may_overrule: Bool)

// The same for a series that may change the gazetteer. Returns the one that's then in force too.
pub fn after_turns(
  take first: Gazetteer,
  id: Int,
  label: Values,
  turns: [Turn],
) -> (Gazetteer, Specimen) {
  claim result.1.label == label
  claim if result.1.read_label(result.0) returns loaded {
    loaded.is_weakly_honored_by(result.0, result.1.own, result.1.displayed())
  }

  var gazetteer = first, now = cataloged(id, label)
  for turn in turns {
    invariant now.label == label and now.weakly_honors_label(gazetteer)

    match turn {
      :step(step) => now = after(gazetteer, now, step)
      :revise(next, may_overrule) => {
        now = after_revision(gazetteer, next, now, may_overrule) else continue
        gazetteer = next
      }
    }
  }

  (gazetteer, now)
}

// Returns none if the change is refused for this specimen's label.
pub fn after_revision(
  was: Gazetteer,
  now: Gazetteer,
  found: Specimen,
  may_overrule: Bool,
) -> Specimen? {
  claim if result is some(revised) {
    revised.label == found.label
      and revised.displayed() == found.displayed()
      and revised.membership == found.membership
  }

  claim if result is some(revised) and found.weakly_honors_label(was) {
    revised.weakly_honors_label(now)
  }

  // Only a change that has the flag overrules a label, as that's next loaded.
  claim if result is some(revised) and not may_overrule {
    if revised.read_label(now) returns loaded { found.read_label(was).is_kept_in(loaded) }
  }

  revised = found.revised(was, now)
  if overruling.by_revision(was, now, found, revised) is some(label) {
    overruling.check([label], may_overrule) catch _ { return none }
  }

  revised
}

pub fn cataloged(id: Int, label: Values) -> Specimen {
  claim result.label == label
    and every gazetteer: Gazetteer { result.fully_honors_label(gazetteer) }

  Specimen {
    id,
    department: "",
    catalog_number: "",
    taxon: none,
    label,
    own: specimen.values_on(label),
    last_known: Values {},
    membership: none,
    is_detached: false,
  }
}

// A step that's refused, or that isn't about this specimen, leaves it as it was.
pub fn after(gazetteer: Gazetteer, was: Specimen, step: Step) -> Specimen {
  claim result.label == was.label
  claim if was.fully_honors_label(gazetteer) { result.fully_honors_label(gazetteer) }
  claim if was.weakly_honors_label(gazetteer) { result.weakly_honors_label(gazetteer) }

  // Only a step that has the flag overrules a label, as that's next loaded.
  claim if not step.may_overrule() {
    if result.read_label(gazetteer) returns loaded { was.read_label(gazetteer).is_kept_in(loaded) }
  }

  match step {
    :correct_loose(id, own, may_overrule) if id == was.id and was.membership is none => {
      now = was.with_own(gazetteer, own)
      overruling.check(overruling.in_specimen(gazetteer, was, now), may_overrule) catch _ {
        return was
      }

      now
    }
    :detach(id) if id == was.id => was.detached(gazetteer)
    :change_event(event_id, group, change) => if was.membership is some(membership) {
      changed(gazetteer, was, membership, group, change) else was
    } else if change is :add(newcomers) {
      joined(gazetteer, was, event_id, group, newcomers) else was
    } else {
      was
    }
    :merge(event_id, group, other) => merged(gazetteer, was, event_id, group, other) else was
    else => was
  }
}

pub fn Change.applied_to(self, gazetteer: Gazetteer, group: Group) -> Compatible {
  checked = match self {
    :add(newcomers) => group.joined_by(gazetteer, newcomers)
    :correct_shared(shared, _) => group.with_shared(gazetteer, shared)
    :correct_exceptions(id, exceptions, _) => group.with_exceptions(gazetteer, id, exceptions)
  }

  overruling.check(overruling.in_event(group, checked.group), @may_overrule())
  checked
}

fn joined(
  gazetteer: Gazetteer,
  was: Specimen,
  event_id: Int,
  group: Group,
  newcomers: [Newcomer],
) -> Specimen? {
  proved require was.membership is none
  claim if result is some(now) {
    now.label == was.label
      and if was.fully_honors_label(gazetteer) { now.fully_honors_label(gazetteer) }
  }

  claim if result is some(now) and was.weakly_honors_label(gazetteer) {
    now.weakly_honors_label(gazetteer)
  }

  // Joining never overrules a label, or changes what's known from it.
  claim if result is some(now) {
    now.read_label(gazetteer) == was.read_label(gazetteer) and now.own == was.own
  }

  new = Newcomer(gazetteer, was)
  at = try newcomers.find(new)
  checked = group.joined_by(gazetteer, newcomers) catch _ { return none }
  member = checked.group.members[group.members.size + at]
  membership = Membership { event_id, shared: group.shared, exceptions: member.exceptions }
  now = Specimen { ..was, membership, is_detached: false }
  (shown, loaded) = (now.displayed(), now.read_label(gazetteer))
  prove new.became(gazetteer, member, group.shared) and shown == member.displayed(group.shared)
  proof joining_keeps_label(gazetteer, new, member, group.shared, was.last_known, loaded)
  now
}

proof fn joining_keeps_label(
  gazetteer: Gazetteer,
  new: Newcomer,
  member: Member,
  shared: Values,
  saved: Values,
  loaded: Label,
) {
  spec before = new.label
  spec own = new.own
  spec shown = member.displayed(shared)

  require new.became(gazetteer, member, shared)
  require labels.is_loaded(gazetteer, :date, before.written, own, own, saved, before.known)
  require labels.is_loaded(gazetteer, :date, before.written, own, shown, saved, loaded.known)
  require labels.is_loaded(gazetteer, :place, before.written, own, own, saved, before.known)
  require labels.is_loaded(gazetteer, :place, before.written, own, shown, saved, loaded.known)

  claim loaded.known.date == before.known.date and loaded.known.place == before.known.place

  labels.joining_changes_nothing(gazetteer, :date, before, loaded, own, shown, saved)
  labels.joining_changes_nothing(gazetteer, :place, before, loaded, own, shown, saved)
}

fn changed(
  gazetteer: Gazetteer,
  was: Specimen,
  membership: Membership,
  group: Group,
  change: Change,
) -> Specimen? {
  proved require was.membership == some(membership)
  claim if result is some(now) {
    now.label == was.label
      and if was.fully_honors_label(gazetteer) { now.fully_honors_label(gazetteer) }
  }

  claim if result is some(now) and was.weakly_honors_label(gazetteer) {
    now.weakly_honors_label(gazetteer)
  }

  claim if result is some(now) { grouping.is_kept_or_forgotten(was.own, now.own) }
  claim if result is some(now) and not change.may_overrule() {
    if now.read_label(gazetteer) returns loaded { was.read_label(gazetteer).is_kept_in(loaded) }
  }

  if group.shared != membership.shared { return none }
  at = try group.members.find(Member(gazetteer, was, membership))
  checked = change.applied_to(gazetteer, group) catch _ { return none }
  (before, member) = (group.members[at], checked.group.members[at])
  is_rewritten = before.needs_saving(member, group.shared, checked.group.shared)
  now = Specimen {
    ..was,
    own: member.own,
    last_known: if is_rewritten { member.label.known } else { was.last_known },
    membership: Membership {
      ..membership,
      shared: copy checked.group.shared,
      exceptions: member.exceptions,
    },
  }

  loaded = now.read_label(gazetteer)
  proof if not is_rewritten {
    grouping.unsaved_label_counts(
      gazetteer, :date, before, group.shared, checked, member, was.last_known, loaded,
    )
    grouping.unsaved_label_counts(
      gazetteer, :place, before, group.shared, checked, member, was.last_known, loaded,
    )
  }

  now
}

fn merged(
  gazetteer: Gazetteer,
  was: Specimen,
  event_id: Int,
  group: Group,
  other: Group,
) -> Specimen? {
  claim if result is some(now) {
    now.label == was.label
      and if was.fully_honors_label(gazetteer) { now.fully_honors_label(gazetteer) }
  }

  claim if result is some(now) and was.weakly_honors_label(gazetteer) {
    now.weakly_honors_label(gazetteer)
  }

  claim if result is some(now) {
    if now.read_label(gazetteer) returns loaded { was.read_label(gazetteer).is_kept_in(loaded) }
  }

  membership = try was.membership
  at = try group.beside(other).members.find(Member(gazetteer, was, membership))
  was_shared = if at < group.members.size { group.shared } else { other.shared }
  if was_shared != membership.shared { return none }
  checked = group.merged_with(gazetteer, other) catch _ { return none }
  member = checked.group.members[at]
  Specimen {
    ..was,
    own: member.own,
    last_known: member.label.known,
    membership: Membership {
      event_id,
      shared: copy checked.group.shared,
      exceptions: member.exceptions,
    },
  }
}
