// What any series of a curator's steps does to one specimen. The server doesn't use this module. It
// makes the calls that the routes make, with plain values in place of the database, so that rules 7
// to 9 can be proved of a whole series. rules.tests checks that the server saves the same.
import ./grouping { Compatible, Group, Member, Newcomer }
import ./labels
import ./overruling
import ./specimen { Membership, Specimen, Values }

pub type Step =
  | correct_loose(id: Int, own: Values, may_overrule: Bool)
  | detach(id: Int)
  // The group is the event as it was loaded. Its other members may be any at all.
  | change_event(event_id: Int, group: Group, change: Change)

// Accepting a group is adding to one that's empty. Renaming a place corrects each of its events.
pub type Change =
  | add(newcomers: List<Newcomer>)
  | correct_shared(shared: Values, may_overrule: Bool)
  | correct_exceptions(id: Int, exceptions: Values, may_overrule: Bool)

pub fn Step.may_overrule(self) -> Bool {
  match self {
    :correct_loose(_, _, may_overrule) => may_overrule
    :detach(_) => false
    :change_event(_, _, change) => change.may_overrule()
  }
}

fn Change.may_overrule(self) -> Bool {
  self is :correct_shared(_, true) | :correct_exceptions(_, _, true)
}

// Returns a specimen that's cataloged with this label, and then taken through the steps.
pub fn after_all(id: Int, label: Values, steps: [Step]) -> Specimen {
  claim result.label == label
  claim if result.read_label() returns loaded {
    loaded.is_honored_by(result.own, result.displayed())
  }

  var now = cataloged(id, label)
  for step in steps {
    invariant now.label == label and now.honors_label()

    now = after(now, step)
  }

  now
}

pub fn cataloged(id: Int, label: Values) -> Specimen {
  claim result.label == label and result.honors_label()

  Specimen {
    id,
    department: "",
    catalog_number: "",
    taxon: none,
    label,
    own: specimen.values_on(label),
    last_known: Values {},
    membership: none,
    is_detached: false,
  }
}

// A step that's refused, or that isn't about this specimen, leaves it as it was.
pub fn after(was: Specimen, step: Step) -> Specimen {
  claim result.label == was.label
  claim if was.honors_label() { result.honors_label() }

  // Only a step that has the flag overrules a label, as that's next loaded.
  claim if not step.may_overrule() {
    if result.read_label() returns loaded { was.read_label().is_kept_in(loaded) }
  }

  match step {
    :correct_loose(id, own, may_overrule) if id == was.id and was.membership is none => {
      now = was.with_own(own)
      overruling.check(overruling.in_specimen(was, now), may_overrule) catch _ { return was }
      now
    }
    :detach(id) if id == was.id => was.detached()
    :change_event(event_id, group, change) => if was.membership is some(membership) {
      changed(was, membership, group, change) else was
    } else if change is :add(newcomers) {
      joined(was, event_id, group, newcomers) else was
    } else {
      was
    }
    else => was
  }
}

pub fn Change.applied_to(self, group: Group) -> Compatible {
  checked = match self {
    :add(newcomers) => group.joined_by(newcomers)
    :correct_shared(shared, _) => group.with_shared(shared)
    :correct_exceptions(id, exceptions, _) => group.with_exceptions(id, exceptions)
  }

  overruling.check(overruling.in_event(group, checked.group), @may_overrule())
  checked
}

fn joined(was: Specimen, event_id: Int, group: Group, newcomers: [Newcomer]) -> Specimen? {
  proved require was.membership is none
  claim if result is some(now) {
    now.label == was.label and if was.honors_label() { now.honors_label() }
  }

  // Joining never overrules a label, or changes what's known from it.
  claim if result is some(now) { now.read_label() == was.read_label() and now.own == was.own }

  new = Newcomer(was)
  at = try newcomers.find(new)
  checked = group.joined_by(newcomers) catch _ { return none }
  member = checked.group.members[group.members.size + at]
  membership = Membership { event_id, shared: group.shared, exceptions: member.exceptions }
  now = Specimen { ..was, membership, is_detached: false }
  (shown, loaded) = (now.displayed(), now.read_label())
  prove new.became(member, group.shared) and shown == member.displayed(group.shared)
  prove grouping.agree_on_date_and_place(new.label.known, shown)
  proof labels.joining_changes_nothing(:date, new.label, loaded, was.own, shown, was.last_known)
  proof labels.joining_changes_nothing(:place, new.label, loaded, was.own, shown, was.last_known)
  now
}

fn changed(was: Specimen, membership: Membership, group: Group, change: Change) -> Specimen? {
  proved require was.membership == some(membership)
  claim if result is some(now) {
    now.label == was.label and if was.honors_label() { now.honors_label() }
  }

  claim if result is some(now) { grouping.is_kept_or_forgotten(was.own, now.own) }
  claim if result is some(now) and not change.may_overrule() {
    if now.read_label() returns loaded { was.read_label().is_kept_in(loaded) }
  }

  if group.shared != membership.shared { return none }
  at = try group.members.find(Member(was, membership))
  checked = change.applied_to(group) catch _ { return none }
  (before, member) = (group.members[at], checked.group.members[at])
  is_rewritten = before.needs_saving(member, group.shared, checked.group.shared)
  now = Specimen {
    ..was,
    own: member.own,
    last_known: if is_rewritten { member.label.known } else { was.last_known },
    membership: Membership {
      ..membership,
      shared: copy checked.group.shared,
      exceptions: member.exceptions,
    },
  }

  loaded = now.read_label()
  proof if not is_rewritten {
    grouping.unsaved_label_counts(
      :date, before, group.shared, checked, member, was.last_known, loaded,
    )
    grouping.unsaved_label_counts(
      :place, before, group.shared, checked, member, was.last_known, loaded,
    )
  }

  now
}
