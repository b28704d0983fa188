// Merges two events that are one outing.
part of grouping

// Returns the group with `other`'s specimens moved into it, or fails with a Conflict.
pub fn Group.merged_with(self, gazetteer: Gazetteer, other: Group) -> Compatible {
  claim if succeeds { identical(result.gazetteer, gazetteer) }

  // Rule 12. No specimen is lost, and those that stay keep just the exceptions that they had.
  claim if succeeds {
    result.group.members.size == @members.size + other.members.size
  }

  claim if succeeds {
    every at, member in @members {
      member.is_carried_into(gazetteer, result.group.members[at], @shared, result.group.shared)
        and result.group.members[at].exceptions == member.exceptions
    }
  }

  claim if succeeds {
    every at, member in other.members {
      member.is_moved_into(
        gazetteer,
        result.group.members[@members.size + at],
        other.shared,
        result.group.shared,
      )
    }
  }

  // The event keeps the values that it knows, and takes the others that `other` does.
  claim if succeeds {
    every field: Field {
      if facts.is_given(field, @shared.get(field)) {
        result.group.shared.get(field) == @shared.get(field)
      } else if facts.is_given(field, other.shared.get(field)) {
        result.group.shared.get(field) == other.shared.get(field)
      }
    }
  }

  // Whatever they display afterwards, it hides no conflict between two specimens.
  claim if succeeds {
    every a in @members {
      every b in other.members {
        a.agrees_with(gazetteer, :date, @shared, b, other.shared)
          and a.agrees_with(gazetteer, :place, @shared, b, other.shared)
      }
    }
  }

  shared = Values {
    collector: merged_value(:collector, @shared, other.shared),
    place: merged_value(:place, @shared, other.shared),
    date: merged_value(:date, @shared, other.shared),
  }

  // `check` isn't enough. It would take a value that contradicts what a specimen joined with as a
  // curator's correction, and a merge corrects nothing.
  @check_beside(gazetteer, :date, other, shared.date)
  @check_beside(gazetteer, :place, other, shared.place)

  disputed = Group { shared, members: @members }.disputed_collectors(
    other.members.map(member => member.leaving(other.shared))
  )
  staying = @members.map(member => member.with_label_of(gazetteer, member, @shared, shared))
  moved = other.moved_members(gazetteer, shared, disputed)
  check(gazetteer, Group { shared, members: staying + moved })
}

// The members of both as they are, in the order that a merge leaves them in.
pub fn Group.beside(self, other: Group) -> Group {
  Group { shared: @shared, members: @members + other.members }
}

fn merged_value(field: Field, kept: Values, other: Values) -> Text? {
  is_taken = not facts.is_given(field, kept.get(field)) and facts.is_given(field, other.get(field))
  if is_taken { other.get(field) } else { kept.get(field) }
}

// Fails with a Conflict, unless `shared` and all that's known of both groups' specimens agree.
fn Group.check_beside(self, gazetteer: Gazetteer, field: Field, other: Group, shared: Text?) {
  claim if succeeds {
    every a in @members {
      every b in other.members { a.agrees_with(gazetteer, field, @shared, b, other.shared) }
    }
  }

  known = [KnownText { source: :event, text: shared }]
    + @known_of_specimens(gazetteer, field)
    + other.known_of_specimens(gazetteer, field)
  if conflicts.find_conflict(gazetteer, field, known) is some(conflict) { fail conflict }
}

fn Group.known_of_specimens(self, gazetteer: Gazetteer, field: Field) -> List<KnownText> {
  claim every member in @members {
    every text: Text? {
      if member.is_known_as(gazetteer, field, @shared, text) {
        result.any(known => known.text == text)
      }
    }
  }

  all = @known(gazetteer, field)
  prove every member in @members {
    all.has(KnownText { source: :specimen(member.id), text: member.displayed(@shared).get(field) })
  }

  prove every member in @members {
    all.has(KnownText { source: :specimen(member.id), text: member.label.known.get(field) })
  }

  prove every member in @members {
    if member.own_stands(gazetteer, @shared, field) {
      all.has(KnownText { source: :specimen(member.id), text: member.own.get(field) })
    }
  }

  all.filter(known => known.source is not :event)
}

// Most members differ only in their ids, so each kind is moved just once. The database ends a
// transaction that computes for 3 s between two statements.
fn Group.moved_members(
  self,
  gazetteer: Gazetteer,
  shared: Values,
  disputed: Set<Text>,
) -> List<Member> {
  claim result.size == @members.size
  claim every at, member in @members {
    member.is_moved_into(gazetteer, result[at], @shared, shared)
  }

  var kinds = Map<Member, Member>(), moved = List<Member>()
  for at, member in @members {
    invariant every kind, now in kinds { kind.is_moved_into(gazetteer, now, @shared, shared) }
    invariant moved.size == at and every i, done in @members[..at] {
      done.is_moved_into(gazetteer, moved[i], @shared, shared)
    }

    kind = Member { ..member, id: 0 }
    now = kinds.get_or_insert_by(kind, () => kind.moved(gazetteer, @shared, shared, disputed))
    moved.push(Member { ..now, id: member.id })
  }

  moved
}

fn Member.leaving(self, shared: Values) -> Newcomer {
  Newcomer { id: @id, own: @displayed(shared), label: @label }
}

// It keeps its exceptions, and joins with the other values that it displayed.
fn Member.moved(
  self,
  gazetteer: Gazetteer,
  was_shared: Values,
  shared: Values,
  disputed: Set<Text>,
) -> Member {
  claim @is_moved_into(gazetteer, result, was_shared, shared)

  joined = @leaving(was_shared).member(gazetteer, shared, disputed)
  own = Values {
    collector: @joins_with(gazetteer, :collector, was_shared.collector),
    place: @joins_with(gazetteer, :place, was_shared.place),
    date: @joins_with(gazetteer, :date, was_shared.date),
  }

  Member { ..self, own, exceptions: @exceptions.over(joined.exceptions) }.with_label_of(
    gazetteer, self, was_shared, shared,
  )
}

// Returns a moved member's `own` value. That's the shared one that it leaves, unless what it had
// joined with says more. An exception is never taken, since removing one has to withdraw it.
fn Member.joins_with(self, gazetteer: Gazetteer, field: Field, was_shared: Text?) -> Text? {
  own = @own.get(field)
  if @exceptions.get(field) is not none or own == was_shared { return own }
  if facts.read(gazetteer, field, own) is :collector(team)
      and facts.read(gazetteer, field, was_shared) is :collector(shown)
      and team.spells_out(shown) {
    return own
  }

  labels.left_by_correction(gazetteer, field, was_shared, own) else was_shared
}

// Returns this member of the merged event, with what was known from its label when it was `was`.
fn Member.with_label_of(
  self,
  gazetteer: Gazetteer,
  was: Member,
  was_shared: Values,
  shared: Values,
) -> Member {
  claim result == Member { ..self, label: result.label }
  claim result.label.written == was.label.written and was.label.is_kept_in(result.label)
  claim if was.fully_honors_label(gazetteer, was_shared) {
    result.fully_honors_label(gazetteer, shared)
  }

  claim if was.weakly_honors_label(gazetteer, was_shared) {
    result.weakly_honors_label(gazetteer, shared)
  }

  (before, shown) = (was.displayed(was_shared), @displayed(shared))
  var label = was.label
  if shown.date != before.date or @own.date != was.own.date {
    label = label.carried_over(gazetteer, :date, @own.date, shown.date)
  }

  if shown.place != before.place or @own.place != was.own.place {
    label = label.carried_over(gazetteer, :place, @own.place, shown.place)
  }

  Member { ..self, label }
}

// Whether it displays this text, that's known from its label, or it joined with that and it stands.
spec fn Member.is_known_as(
  self,
  gazetteer: Gazetteer,
  field: Field,
  shared: Values,
  text: Text?,
) -> Bool {
  text == @displayed(shared).get(field)
    or text == @label.known.get(field)
    or (text == @own.get(field) and @own_stands(gazetteer, shared, field))
}

pub spec fn Member.agrees_with(
  self,
  gazetteer: Gazetteer,
  field: Field,
  shared: Values,
  other: Member,
  other_shared: Values,
) -> Bool {
  every a: Text? {
    every b: Text? {
      if @is_known_as(gazetteer, field, shared, a)
          and other.is_known_as(gazetteer, field, other_shared, b) {
        agree(gazetteer, field, a, b)
      }
    }
  }
}

// Whether `now` is the same specimen with all of its exceptions, and rules 7 to 9 hold of its
// label.
pub spec fn Member.is_carried_into(
  self,
  gazetteer: Gazetteer,
  now: Member,
  was_shared: Values,
  shared: Values,
) -> Bool {
  now.id == @id
    and @exceptions.over(now.exceptions) == now.exceptions
    and now.label.written == @label.written
    and @label.is_kept_in(now.label)
    and (if @fully_honors_label(gazetteer, was_shared) {
      now.fully_honors_label(gazetteer, shared)
    })
    and (if @weakly_honors_label(gazetteer, was_shared) {
      now.weakly_honors_label(gazetteer, shared)
    })
}

// The same, and each value that `now` displays is the one that this did, or says all that it did.
pub spec fn Member.is_moved_into(
  self,
  gazetteer: Gazetteer,
  now: Member,
  was_shared: Values,
  shared: Values,
) -> Bool {
  @is_carried_into(gazetteer, now, was_shared, shared) and every field: Field {
    now.displayed(shared).get(field) == @displayed(was_shared).get(field)
      or facts.covers(
        facts.read(gazetteer, field, now.displayed(shared).get(field)),
        facts.read(gazetteer, field, @displayed(was_shared).get(field)),
      )
  }
}
