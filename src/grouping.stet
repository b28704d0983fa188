// The specimens of one collecting event, and the rule that their dates and places are compatible.
part merging

import ./collectors
import ./conflicts { Conflict, KnownText }
import ./facts { Field, agree }
import ./gazetteer { Gazetteer }
import ./labels { Label }
import ./specimen { Membership, Specimen, Values }

// `own` is what the specimen displayed before it joined, unless a correction has replaced that.
pub data Member { id: Int, own: Values, label: Label, exceptions: Values }

pub fn Member.new(gazetteer: Gazetteer, found: Specimen, membership: Membership) -> Member {
  Member {
    id: found.id,
    own: found.own,
    label: found.read_label(gazetteer),
    exceptions: membership.exceptions,
  }
}

pub data Group { shared: Values, members: List<Member> = [] }

pub fn Member.displayed(self, shared: Values) -> Values { @exceptions.over(shared) }

// Whether a correction that made this into `now` has to save what's known about it. A label that
// was completed might not be worked out again from a different displayed value.
pub fn Member.needs_saving(self, now: Member, was_shared: Values, shared: Values) -> Bool {
  now.own != @own or now.label != @label or [Field.place, :date].any(field => {
    known = @label.known.get(field)
    known is not none
      and known != @label.written.get(field)
      and now.displayed(shared).get(field) != @displayed(was_shared).get(field)
  })
}

// Whether what counts as known from its label is what rules 7 and 8 ask for.
pub spec fn Member.honors_label(self, gazetteer: Gazetteer, shared: Values) -> Bool {
  @label.is_honored_by(gazetteer, @own, @displayed(shared))
}

pub spec fn Member.heeds_label(self, gazetteer: Gazetteer, shared: Values) -> Bool {
  @label.is_heeded_by(gazetteer, @own, @displayed(shared))
}

// Whether a correction that made this into `now` overruled just what it contradicted.
pub spec fn Member.is_overruled_fairly(
  self,
  gazetteer: Gazetteer,
  now: Member,
  was_shared: Values,
  shared: Values,
) -> Bool {
  @label.is_overruled_fairly(
    gazetteer,
    now.label,
    @own,
    @displayed(was_shared),
    now.displayed(shared),
  )
}

// What a specimen displayed before it joined may be forgotten, but it never becomes something else.
pub spec fn is_kept_or_forgotten(own: Values, now: Values) -> Bool {
  (now.date is none or now.date == own.date) and (now.place is none or now.place == own.place)
}

// Collectors may differ, since the rule is only about dates and places.
pub fn agree_on_date_and_place(gazetteer: Gazetteer, a: Values, b: Values) -> Bool {
  agree(gazetteer, :date, a.date, b.date) and agree(gazetteer, :place, a.place, b.place)
}

// A specimen that's in no event, with the values that it displays.
pub data Newcomer { id: Int, own: Values, label: Label }

pub fn Newcomer.new(gazetteer: Gazetteer, found: Specimen) -> Newcomer {
  proved require found.membership is none

  Newcomer { id: found.id, own: found.own, label: found.read_label(gazetteer) }
}

pub spec fn Newcomer.has_no_conflict_with(self, gazetteer: Gazetteer, other: Newcomer) -> Bool {
  opaque
  agree_on_date_and_place(gazetteer, @own, other.own)
    and agree_on_date_and_place(gazetteer, @own, other.label.known)
    and agree_on_date_and_place(gazetteer, @label.known, other.own)
    and agree_on_date_and_place(gazetteer, @label.known, other.label.known)
}

// Whether neither what it displays nor what's known from its label conflicts with the event.
pub spec fn Newcomer.fits_event(self, gazetteer: Gazetteer, group: Group) -> Bool {
  opaque
  group.allows(gazetteer, :date, @own.date)
    and group.allows(gazetteer, :date, @label.known.date)
    and group.allows(gazetteer, :place, @own.place)
    and group.allows(gazetteer, :place, @label.known.place)
}

// Returns the group with these specimens added, or fails with a Conflict.
pub fn Group.joined_by(self, gazetteer: Gazetteer, newcomers: [Newcomer]) -> Compatible {
  claim if succeeds { identical(result.gazetteer, gazetteer) }

  // Whatever the shared values are, they don't bridge two specimens that conflict.
  claim if succeeds {
    every a in newcomers {
      every b in newcomers { agree_on_date_and_place(gazetteer, a.own, b.own) }
    }
  }

  claim if succeeds {
    every a in newcomers {
      every b in @members {
        agree_on_date_and_place(gazetteer, a.own, b.displayed(@shared))
      }
    }
  }

  // Joining never overrules a label.
  claim if succeeds {
    every new in newcomers {
      result.group.members.any(member => member.id == new.id and member.label == new.label)
    }
  }

  claim if succeeds {
    every member in @members { result.group.members.has(member) }
  }

  // The newcomers are added at the end, and nothing else changes.
  claim if succeeds {
    result.group.shared == @shared
      and result.group.members.size == @members.size + newcomers.size
      and result.group.members[..@members.size] == @members
  }

  claim if succeeds {
    every at, new in newcomers {
      new.became(gazetteer, result.group.members[@members.size + at], @shared)
    }
  }

  disputed = @disputed_collectors(newcomers)
  added = newcomers.map(new => new.member(gazetteer, @shared, disputed))
  checked = check(gazetteer, Group { shared: @shared, members: @members + added })
  prove every at, new in newcomers {
    checked.group.members[@members.size + at] == new.member(gazetteer, @shared, disputed)
  }

  checked
}

// Returns the newcomers' collectors that spell out a word of the shared one, and conflict with
// another specimen's. "J. Smith" can stand for John, but not if it might as well be Jane.
fn Group.disputed_collectors(self, newcomers: [Newcomer]) -> Set<Text> {
  shared = collectors.read(@shared.collector else return Set()) else return Set()
  joining = Set.of(newcomers.filter_map(new => new.own.collector))
  var names = copy joining
  names.extend(@members.filter_map(member => member.own.collector))
  names.extend(@members.filter_map(member => member.displayed(@shared).collector))
  teams = names.filter_map(name => collectors.read(name))
  joining.filter(name => {
    collectors.read(name) is some(team)
      and team.spells_out(shared)
      and teams.any(other => not collectors.compatible(team, other))
  })
}

// Joining changes neither what it said before nor its label, and contradicts neither.
pub spec fn Newcomer.became(self, gazetteer: Gazetteer, member: Member, shared: Values) -> Bool {
  member.id == @id
    and member.own == @own
    and member.label == @label
    and agree_on_date_and_place(gazetteer, member.displayed(shared), @own)
    and agree_on_date_and_place(gazetteer, @label.known, member.displayed(shared))
    and (if @label.is_honored_by(gazetteer, @own, @own) { member.honors_label(gazetteer, shared) })
    and (if @label.is_heeded_by(gazetteer, @own, @own) { member.heeds_label(gazetteer, shared) })
}

// Whatever the specimen says that the shared values don't becomes an exception, and so does a
// collector that's `disputed`.
fn Newcomer.member(self, gazetteer: Gazetteer, shared: Values, disputed: Set<Text>) -> Member {
  claim result.own == @own and agree_on_date_and_place(gazetteer, result.displayed(shared), @own)
  claim if @label.is_honored_by(gazetteer, @own, @own) { result.honors_label(gazetteer, shared) }
  claim if @label.is_heeded_by(gazetteer, @own, @own) { result.heeds_label(gazetteer, shared) }

  is_disputed = @own.collector is some(name) and disputed.has(name)
  exceptions = Values {
    collector: if is_disputed {
      @own.collector
    } else {
      exception(gazetteer, :collector, shared.collector, @own.collector)
    },
    place: exception(gazetteer, :place, shared.place, @own.place),
    date: exception(gazetteer, :date, shared.date, @own.date),
  }

  Member { id: @id, own: @own, label: @label, exceptions }
}

fn exception(gazetteer: Gazetteer, field: Field, shared: Text?, own: Text?) -> Text? {
  if facts.covers(facts.read(gazetteer, field, shared), facts.read(gazetteer, field, own)) {
    none
  } else {
    own
  }
}

// Returns the group with its shared values corrected, or fails with a Conflict.
pub fn Group.with_shared(self, gazetteer: Gazetteer, shared: Values) -> Compatible {
  claim if succeeds { identical(result.gazetteer, gazetteer) }

  claim if succeeds {
    result.group.shared == shared
      and result.group.members.size == @members.size
      and every at, member in @members {
        result.group.members[at].id == member.id
          and result.group.members[at].exceptions == member.exceptions
          and result.group.members[at].label.written == member.label.written
      }
  }

  // Nothing else about a member changes, except with a date or a place that it displays.
  claim if succeeds {
    every at, member in @members {
      every field: Field {
        if member.displayed(shared).get(field) == member.displayed(@shared).get(field) {
          result.group.members[at].has_history_of(member, field)
        }
      }
    }
  }

  claim if succeeds {
    every at, member in @members {
      if member.displayed(shared).date == member.displayed(@shared).date
          and member.displayed(shared).place == member.displayed(@shared).place {
        result.group.members[at] == member
      }
    }
  }

  claim if succeeds {
    every at, member in @members {
      member.is_overruled_fairly(gazetteer, result.group.members[at], @shared, shared)
        and is_kept_or_forgotten(member.own, result.group.members[at].own)
        and if member.honors_label(gazetteer, @shared) {
          result.group.members[at].honors_label(gazetteer, shared)
        }
    }
  }

  claim if succeeds {
    every at, member in @members {
      if member.heeds_label(gazetteer, @shared) {
        result.group.members[at].heeds_label(gazetteer, shared)
      }
    }
  }

  check(gazetteer, Group {
    shared,
    members: @members.map(
      member => member.corrected(gazetteer, @shared, shared, member.exceptions)
    ),
  })
}

// Returns the group with one member's exceptions replaced, or fails with a Conflict.
pub fn Group.with_exceptions(
  self,
  gazetteer: Gazetteer,
  id: Int,
  exceptions: Values,
) -> Compatible {
  claim if succeeds { identical(result.gazetteer, gazetteer) }

  // The shared values and the other members are left alone.
  claim if succeeds {
    result.group.shared == @shared
      and result.group.members.size == @members.size
      and every at, member in @members { member.id == id or result.group.members[at] == member }
  }

  claim if succeeds {
    every at, member in @members {
      if member.id == id {
        result.group.members[at].id == id
          and result.group.members[at].exceptions == exceptions
          and result.group.members[at].label.written == member.label.written
          and every field: Field {
            if exceptions.get(field) == member.exceptions.get(field) {
              result.group.members[at].has_history_of(member, field)
            }
          }
      }
    }
  }

  claim if succeeds {
    every at, member in @members {
      (member.id != id
          or member.is_overruled_fairly(gazetteer, result.group.members[at], @shared, @shared))
        and is_kept_or_forgotten(member.own, result.group.members[at].own)
        and if member.honors_label(gazetteer, @shared) {
          result.group.members[at].honors_label(gazetteer, @shared)
        }
    }
  }

  claim if succeeds {
    every at, member in @members {
      if member.heeds_label(gazetteer, @shared) {
        result.group.members[at].heeds_label(gazetteer, @shared)
      }
    }
  }

  members = @members.map(member => if member.id == id {
    member.corrected(gazetteer, @shared, @shared, exceptions)
  } else {
    member
  })

  check(gazetteer, Group { shared: @shared, members })
}

// Whether both displayed the same before they joined, and the same is known from their labels.
spec fn Member.has_history_of(self, other: Member, field: Field) -> Bool {
  @own.get(field) == other.own.get(field)
    and @label.known.get(field) == other.label.known.get(field)
}

// Returns the member once its exceptions, or the shared values, have been corrected to these.
fn Member.corrected(
  self,
  gazetteer: Gazetteer,
  was_shared: Values,
  shared: Values,
  exceptions: Values,
) -> Member {
  claim result.id == @id and result.exceptions == exceptions
  claim @is_overruled_fairly(gazetteer, result, was_shared, shared)
    and is_kept_or_forgotten(@own, result.own)
  claim if @honors_label(gazetteer, was_shared) { result.honors_label(gazetteer, shared) }
  claim if @heeds_label(gazetteer, was_shared) { result.heeds_label(gazetteer, shared) }
  claim result.label.written == @label.written and result.has_history_of(self, :collector)
  claim every field: Field {
    if exceptions.get(field) == @exceptions.get(field)
        and result.displayed(shared).get(field) == @displayed(was_shared).get(field) {
      result.has_history_of(self, field)
    }
  }

  (before, shown) = (@displayed(was_shared), exceptions.over(shared))
  var member = Member { ..self, exceptions }
  if shown.date != before.date or exceptions.date != @exceptions.date {
    member.correct(gazetteer, :date, before.date, shown.date)
  }

  if shown.place != before.place or exceptions.place != @exceptions.place {
    member.correct(gazetteer, :place, before.place, shown.place)
  }

  member
}

fn Member.correct(edit self, gazetteer: Gazetteer, field: Field, before: Text?, shown: Text?) {
  claim @label.is_honored_in(gazetteer, field, @own.get(field), shown)
  claim labels.is_overruled_fairly(
    gazetteer,
    field,
    old @label.written.get(field),
    old @label.known.get(field),
    old @own.get(field),
    before,
    shown,
    @label.known.get(field),
  )
  claim is_kept_or_forgotten(old @own, @own)
  claim @id == old @id and @exceptions == old @exceptions and @label.written == old @label.written
  claim every other: Field { other == field or @has_history_of(old self, other) }

  @label = @label.corrected(gazetteer, field, @own.get(field), before, shown)
  if @own_is_replaced(gazetteer, field, shown) { @own = @own.with_value(field, none) }
}

// Whether a correction has ended the member's own value for good. Either that was the label's, and
// something fuller has taken its place, or it overruled the label, and has been withdrawn.
fn Member.own_is_replaced(self, gazetteer: Gazetteer, field: Field, shown: Text?) -> Bool {
  (own, written, known) = (@own.get(field), @label.written.get(field), @label.known.get(field))
  if known is none { return false }
  if own == written { return known != written }
  not agree(gazetteer, field, own, written) and not agree(gazetteer, field, shown, own)
}

// Returns all that's known of a field. That's what is displayed, and also what each specimen's
// label says and what it displayed before it joined, so that making a value vaguer doesn't let in a
// conflicting one. But a curator overrules either of those by contradicting it.
pub fn Group.known(self, gazetteer: Gazetteer, field: Field) -> List<KnownText> {
  claim result.any(known => known.text == @shared.get(field))
  claim every member in @members {
    result.any(known => known.text == member.displayed(@shared).get(field))
  }

  claim every member in @members {
    if member.own_stands(gazetteer, @shared, field) {
      result.any(known => known.text == member.own.get(field))
    }
  }

  claim every member in @members {
    result.any(known => known.text == member.label.known.get(field))
  }

  standing = @members.filter(member => member.own_stands(gazetteer, @shared, field))
  displayed = @members.map(member => KnownText {
    source: :specimen(member.id),
    text: member.displayed(@shared).get(field),
  })

  own = standing.map(member => KnownText {
    source: :specimen(member.id),
    text: member.own.get(field),
  })

  labeled = @members.map(member => KnownText {
    source: :specimen(member.id),
    text: member.label.known.get(field),
  })

  [KnownText { source: :event, text: @shared.get(field) }] + displayed + own + labeled
}

// Whether a text agrees with all that's known of a field.
pub spec fn Group.allows(self, gazetteer: Gazetteer, field: Field, text: Text?) -> Bool {
  agree(gazetteer, field, @shared.get(field), text) and every member in @members {
    agree(gazetteer, field, member.displayed(@shared).get(field), text)
      and agree(gazetteer, field, member.label.known.get(field), text)
      and if member.own_stands(gazetteer, @shared, field) {
        agree(gazetteer, field, member.own.get(field), text)
      }
  }
}

pub fn Member.own_stands(self, gazetteer: Gazetteer, shared: Values, field: Field) -> Bool {
  agree(gazetteer, field, @displayed(shared).get(field), @own.get(field))
}

// A group that has passed `check` with this gazetteer. Only these are saved.
pub type Compatible { pub readonly group: Group, pub readonly gazetteer: Gazetteer }
  claim every a in @group.members {
    every b in @group.members {
      agree_on_date_and_place(@gazetteer, a.displayed(@group.shared), b.displayed(@group.shared))
    }
  }

  // What a specimen said before it joined counts too, unless it has been overruled.
  claim every a in @group.members {
    every b in @group.members {
      if agree_on_date_and_place(@gazetteer, a.displayed(@group.shared), a.own) {
        agree_on_date_and_place(@gazetteer, a.own, b.displayed(@group.shared))
          and if agree_on_date_and_place(@gazetteer, b.displayed(@group.shared), b.own) {
            agree_on_date_and_place(@gazetteer, a.own, b.own)
          }
      }
    }
  }

  // So does its label, however little the specimen displays.
  claim every a in @group.members {
    every b in @group.members {
      agree_on_date_and_place(@gazetteer, a.label.known, b.label.known)
        and agree_on_date_and_place(@gazetteer, a.label.known, b.displayed(@group.shared))
    }
  }

  // Nor does a label conflict with what its own specimen said before it joined, while that stands.
  claim every member in @group.members {
    member.own_fits_label(@gazetteer, @group.shared, :date)
      and member.own_fits_label(@gazetteer, @group.shared, :place)
  }

spec fn Member.own_fits_label(self, gazetteer: Gazetteer, shared: Values, field: Field) -> Bool {
  if @own_stands(gazetteer, shared, field) {
    agree(gazetteer, field, @own.get(field), @label.known.get(field))
  }
}

// Rule 9. A label that a correction needn't save still counts once it's loaded again, as `loaded`.
pub proof fn unsaved_label_counts(
  gazetteer: Gazetteer,
  field: Field,
  was: Member,
  was_shared: Values,
  checked: Compatible,
  now: Member,
  saved: Values,
  loaded: Label,
) {
  require field != :collector, checked.group.members.has(now)
  require identical(checked.gazetteer, gazetteer)
  require not was.needs_saving(now, was_shared, checked.group.shared)
  require labels.is_loaded(
    gazetteer,
    field,
    was.label.written,
    was.own,
    was.displayed(was_shared),
    saved,
    was.label.known,
  )
  require labels.is_loaded(
    gazetteer,
    field,
    was.label.written,
    was.own,
    now.displayed(checked.group.shared),
    saved,
    loaded.known,
  )
  claim if was.label.counts(field) { loaded.known.get(field) is not none }

  shown = now.displayed(checked.group.shared).get(field)
  prove agree(gazetteer, field, now.label.known.get(field), shown)
  prove now.own_fits_label(gazetteer, checked.group.shared, field)
  prove if was.label.counts(field) and shown != was.displayed(was_shared).get(field) {
    was.label.known.get(field) == was.label.written.get(field)
  }

  prove if shown == was.displayed(was_shared).get(field) {
    loaded.known.get(field) == was.label.known.get(field)
  }

  prove if was.label.counts(field) and shown != was.displayed(was_shared).get(field) {
    agree(gazetteer, field, was.label.written.get(field), shown)
      and (agree(gazetteer, field, was.own.get(field), was.label.written.get(field))
        or not agree(gazetteer, field, shown, was.own.get(field)))
  }

  labels.counts_when_reloaded(
    gazetteer,
    field,
    was.label,
    loaded,
    was.own,
    now.displayed(checked.group.shared),
    saved,
  )
}

// Rule 7. However vague two members have been made, their labels don't conflict as they're written.
pub proof fn vaguer_values_hide_no_conflict(
  gazetteer: Gazetteer,
  checked: Compatible,
  a: Member,
  b: Member,
  field: Field,
) {
  require checked.group.members.has(a), checked.group.members.has(b), field != :collector
  require identical(checked.gazetteer, gazetteer)
  require a.is_only_vaguer(gazetteer, checked.group.shared, field),
    b.is_only_vaguer(gazetteer, checked.group.shared, field)
  require a.honors_label(gazetteer, checked.group.shared),
    b.honors_label(gazetteer, checked.group.shared)
  claim agree(gazetteer, field, a.label.written.get(field), b.label.written.get(field))

  labels.counts_as_written(gazetteer, field, a.label, a.own, a.displayed(checked.group.shared))
  labels.counts_as_written(gazetteer, field, b.label, b.own, b.displayed(checked.group.shared))
}

pub spec fn Member.is_only_vaguer(
  self,
  gazetteer: Gazetteer,
  shared: Values,
  field: Field,
) -> Bool {
  labels.says_no_more(gazetteer, field, @own.get(field), @label.written.get(field))
    and labels.says_no_more(
      gazetteer,
      field,
      @displayed(shared).get(field),
      @label.written.get(field),
    )
}

// Fails with a Conflict, unless every two known dates and every two known places agree.
pub fn check(gazetteer: Gazetteer, group: Group) -> Compatible {
  claim succeeds == every field in [Field.date, :place] {
    every a in group.known(gazetteer, field) {
      every b in group.known(gazetteer, field) { agree(gazetteer, field, a.text, b.text) }
    }
  }

  claim if succeeds {
    result.group == group and identical(result.gazetteer, gazetteer)
  }

  if conflicts.find_conflict(gazetteer, :date, group.known(gazetteer, :date)) is some(conflict) {
    fail conflict
  }

  if conflicts.find_conflict(gazetteer, :place, group.known(gazetteer, :place)) is some(conflict) {
    fail conflict
  }

  Compatible { group, gazetteer }
}

// Returns the specimens that are in no event, and the events.
pub fn by_event(gazetteer: Gazetteer, specimens: [Specimen]) -> (List<Newcomer>, Map<Int, Group>) {
  // A proposal is checked against all of an event's specimens, and takes none from an event.
  claim every each in specimens { is_in_its_event(gazetteer, each, result.1) }
  claim every new in result.0 {
    any each in specimens {
      each.membership is none
        and new.id == each.id
        and new.own == each.displayed()
        and new.label == each.read_label(gazetteer)
    }
  }

  var loose = List<Newcomer>(), events = Map<Int, Group>()
  for at, each in specimens {
    invariant every done in specimens[..at] { is_in_its_event(gazetteer, done, events) }

    if each.membership is some(membership) {
      edit group =
        events.get_or_insert_by(membership.event_id, () => Group { shared: membership.shared })
      group.members.push(Member(gazetteer, each, membership))
    } else {
      loose.push(Newcomer(gazetteer, each))
    }
  }

  (loose, events)
}

spec fn is_in_its_event(gazetteer: Gazetteer, found: Specimen, events: Map<Int, Group>) -> Bool {
  membership = found.membership else return true
  events.get(membership.event_id) is some(group) and any member in group.members {
    member.id == found.id
      and member.exceptions == membership.exceptions
      and member.own == found.own
      and member.label == found.read_label(gazetteer)
  }
}
