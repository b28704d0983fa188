// The specimens of one collecting event, and the rule that their dates and places are compatible.
// Each way to change an event has a part of its own, and ends with `check`.
part joining, correcting, merging, proofs/grouping

import ./conflicts { Conflict, KnownText }
import ./facts { Field, agree }
import ./gazetteer { Gazetteer }
import ./labels { Label }
import ./specimen { Membership, Specimen, Values }

// `own` is what the specimen displayed before it joined, unless a correction has replaced that.
pub data Member { id: Int, own: Values, label: Label, exceptions: Values }

pub fn Member.new(gazetteer: Gazetteer, found: Specimen, membership: Membership) -> Member {
  Member {
    id: found.id,
    own: found.own,
    label: found.read_label(gazetteer),
    exceptions: membership.exceptions,
  }
}

pub data Group { shared: Values, members: List<Member> = [] }

pub fn Member.displayed(self, shared: Values) -> Values { @exceptions.over(shared) }

// Whether what counts as known from its label is what rules 7 and 8 ask for. label_rules.stet says
// how "fully" and "weakly" differ.
pub spec fn Member.fully_honors_label(self, gazetteer: Gazetteer, shared: Values) -> Bool {
  @label.is_fully_honored_by(gazetteer, @own, @displayed(shared))
}

pub spec fn Member.weakly_honors_label(self, gazetteer: Gazetteer, shared: Values) -> Bool {
  @label.is_weakly_honored_by(gazetteer, @own, @displayed(shared))
}

// Collectors may differ, since the rule is only about dates and places.
pub fn agree_on_date_and_place(gazetteer: Gazetteer, a: Values, b: Values) -> Bool {
  agree(gazetteer, :date, a.date, b.date) and agree(gazetteer, :place, a.place, b.place)
}

// A specimen that's in no event, with the values that it displays.
pub data Newcomer { id: Int, own: Values, label: Label }

pub fn Newcomer.new(gazetteer: Gazetteer, found: Specimen) -> Newcomer {
  proved require found.membership is none

  Newcomer { id: found.id, own: found.own, label: found.read_label(gazetteer) }
}

pub spec fn Newcomer.has_no_conflict_with(self, gazetteer: Gazetteer, other: Newcomer) -> Bool {
  opaque
  agree_on_date_and_place(gazetteer, @own, other.own)
    and agree_on_date_and_place(gazetteer, @own, other.label.known)
    and agree_on_date_and_place(gazetteer, @label.known, other.own)
    and agree_on_date_and_place(gazetteer, @label.known, other.label.known)
}

// Whether neither what it displays nor what's known from its label conflicts with the event.
pub spec fn Newcomer.fits_event(self, gazetteer: Gazetteer, group: Group) -> Bool {
  opaque
  group.allows(gazetteer, :date, @own.date)
    and group.allows(gazetteer, :date, @label.known.date)
    and group.allows(gazetteer, :place, @own.place)
    and group.allows(gazetteer, :place, @label.known.place)
}

// Returns all that's known of a field. That's what is displayed, and also what each specimen's
// label says and what it displayed before it joined, so that making a value vaguer doesn't let in a
// conflicting one. But a curator overrules either of those by contradicting it.
pub fn Group.known(self, gazetteer: Gazetteer, field: Field) -> List<KnownText> {
  claim result.any(known => known.text == @shared.get(field))
  claim every member in @members {
    result.any(known => known.text == member.displayed(@shared).get(field))
  }

  claim every member in @members {
    if member.own_stands(gazetteer, @shared, field) {
      result.any(known => known.text == member.own.get(field))
    }
  }

  claim every member in @members {
    result.any(known => known.text == member.label.known.get(field))
  }

  standing = @members.filter(member => member.own_stands(gazetteer, @shared, field))
  displayed = @members.map(member => KnownText {
    source: :specimen(member.id),
    text: member.displayed(@shared).get(field),
  })

  own = standing.map(member => KnownText {
    source: :specimen(member.id),
    text: member.own.get(field),
  })

  labeled = @members.map(member => KnownText {
    source: :specimen(member.id),
    text: member.label.known.get(field),
  })

  [KnownText { source: :event, text: @shared.get(field) }] + displayed + own + labeled
}

// Whether a text agrees with all that's known of a field.
pub spec fn Group.allows(self, gazetteer: Gazetteer, field: Field, text: Text?) -> Bool {
  agree(gazetteer, field, @shared.get(field), text) and every member in @members {
    agree(gazetteer, field, member.displayed(@shared).get(field), text)
      and agree(gazetteer, field, member.label.known.get(field), text)
      and if member.own_stands(gazetteer, @shared, field) {
        agree(gazetteer, field, member.own.get(field), text)
      }
  }
}

pub fn Member.own_stands(self, gazetteer: Gazetteer, shared: Values, field: Field) -> Bool {
  agree(gazetteer, field, @displayed(shared).get(field), @own.get(field))
}

// A group that has passed `check` with this gazetteer. Only these are saved.
pub type Compatible { pub readonly group: Group, pub readonly gazetteer: Gazetteer }
  claim every a in @group.members {
    every b in @group.members {
      agree_on_date_and_place(@gazetteer, a.displayed(@group.shared), b.displayed(@group.shared))
    }
  }

  // What a specimen said before it joined counts too, unless it has been overruled.
  claim every a in @group.members {
    every b in @group.members {
      if agree_on_date_and_place(@gazetteer, a.displayed(@group.shared), a.own) {
        agree_on_date_and_place(@gazetteer, a.own, b.displayed(@group.shared))
          and if agree_on_date_and_place(@gazetteer, b.displayed(@group.shared), b.own) {
            agree_on_date_and_place(@gazetteer, a.own, b.own)
          }
      }
    }
  }

  // So does its label, however little the specimen displays.
  claim every a in @group.members {
    every b in @group.members {
      agree_on_date_and_place(@gazetteer, a.label.known, b.label.known)
        and agree_on_date_and_place(@gazetteer, a.label.known, b.displayed(@group.shared))
    }
  }

  // Nor does a label conflict with what its own specimen said before it joined, while that stands.
  claim every member in @group.members {
    member.own_fits_label(@gazetteer, @group.shared, :date)
      and member.own_fits_label(@gazetteer, @group.shared, :place)
  }

spec fn Member.own_fits_label(self, gazetteer: Gazetteer, shared: Values, field: Field) -> Bool {
  if @own_stands(gazetteer, shared, field) {
    agree(gazetteer, field, @own.get(field), @label.known.get(field))
  }
}

// Fails with a Conflict, unless every two known dates and every two known places agree.
pub fn check(gazetteer: Gazetteer, group: Group) -> Compatible {
  claim succeeds == every field in [Field.date, :place] {
    every a in group.known(gazetteer, field) {
      every b in group.known(gazetteer, field) { agree(gazetteer, field, a.text, b.text) }
    }
  }

  claim if succeeds {
    result.group == group and identical(result.gazetteer, gazetteer)
  }

  if conflicts.find_conflict(gazetteer, :date, group.known(gazetteer, :date)) is some(conflict) {
    fail conflict
  }

  if conflicts.find_conflict(gazetteer, :place, group.known(gazetteer, :place)) is some(conflict) {
    fail conflict
  }

  Compatible { group, gazetteer }
}

// Returns the specimens that are in no event, and the events.
pub fn by_event(gazetteer: Gazetteer, specimens: [Specimen]) -> (List<Newcomer>, Map<Int, Group>) {
  // A proposal is checked against all of an event's specimens, and takes none from an event.
  claim every each in specimens { is_in_its_event(gazetteer, each, result.1) }
  claim every new in result.0 {
    any each in specimens {
      each.membership is none
        and new.id == each.id
        and new.own == each.displayed()
        and new.label == each.read_label(gazetteer)
    }
  }

  var loose = List<Newcomer>(), events = Map<Int, Group>()
  for at, each in specimens {
    invariant every done in specimens[..at] { is_in_its_event(gazetteer, done, events) }

    if each.membership is some(membership) {
      edit group =
        events.get_or_insert_by(membership.event_id, () => Group { shared: membership.shared })
      group.members.push(Member(gazetteer, each, membership))
    } else {
      loose.push(Newcomer(gazetteer, each))
    }
  }

  (loose, events)
}

spec fn is_in_its_event(gazetteer: Gazetteer, found: Specimen, events: Map<Int, Group>) -> Bool {
  membership = found.membership else return true
  events.get(membership.event_id) is some(group) and any member in group.members {
    member.id == found.id
      and member.exceptions == membership.exceptions
      and member.own == found.own
      and member.label == found.read_label(gazetteer)
  }
}
