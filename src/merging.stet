// Merges two events that are one outing.
part of grouping

// Returns the group with `other`'s specimens moved into it, or fails with a Conflict.
pub fn Group.merged_with(self, gazetteer: Gazetteer, other: Group) -> Compatible {
  shared = Values {
    collector: merged_value(:collector, @shared, other.shared),
    place: merged_value(:place, @shared, other.shared),
    date: merged_value(:date, @shared, other.shared),
  }

  // `check` isn't enough. It would take a value that contradicts what a specimen joined with as a
  // curator's correction, and a merge corrects nothing.
  for field in [Field.date, :place] {
    known = [Known { source: :event, text: shared.get(field) }]
      + @known_of_specimens(gazetteer, field)
      + other.known_of_specimens(gazetteer, field)
    if find_conflict(gazetteer, field, known) is some(conflict) { fail conflict }
  }

  disputed = Group { shared, members: @members }.disputed_collectors(
    other.members.map(member => member.leaving(other.shared))
  )
  staying = map_alike(@members, member => member.with_label_of(gazetteer, member, @shared, shared))
  moved =
    map_alike(other.members, member => member.moved(gazetteer, other.shared, shared, disputed))
  check(gazetteer, Group { shared, members: staying + moved })
}

// The members of both as they are, in the order that a merge leaves them in.
pub fn Group.beside(self, other: Group) -> Group {
  Group { shared: @shared, members: @members + other.members }
}

fn merged_value(field: Field, kept: Values, other: Values) -> Text? {
  is_taken = not facts.is_given(field, kept.get(field)) and facts.is_given(field, other.get(field))
  if is_taken { other.get(field) } else { kept.get(field) }
}

fn Group.known_of_specimens(self, gazetteer: Gazetteer, field: Field) -> List<Known> {
  @known(gazetteer, field).filter(known => known.source is not :event)
}

// Most members differ only in their ids, so each kind is changed just once. The database ends a
// transaction that computes for 3 s between two statements.
fn map_alike(members: [Member], change: fn(Member) -> Member) -> List<Member> {
  var kinds = Map<Member, Member>(), changed = List<Member>()
  for member in members {
    kind = Member { ..member, id: 0 }
    if not kinds.has(kind) { kinds[kind] = change(kind) }
    changed.push(Member { ..(kinds.get(kind) else panic("it was just added")), id: member.id })
  }

  changed
}

fn Member.leaving(self, shared: Values) -> Newcomer {
  Newcomer { id: @id, own: @displayed(shared), label: @label }
}

// It keeps its exceptions, and joins with the other values that it displayed.
fn Member.moved(
  self,
  gazetteer: Gazetteer,
  was_shared: Values,
  shared: Values,
  disputed: Set<Text>,
) -> Member {
  joined = @leaving(was_shared).member(gazetteer, shared, disputed)
  own = Values {
    collector: @joins_with(gazetteer, :collector, was_shared.collector),
    place: @joins_with(gazetteer, :place, was_shared.place),
    date: @joins_with(gazetteer, :date, was_shared.date),
  }

  Member { ..self, own, exceptions: @exceptions.over(joined.exceptions) }.with_label_of(
    gazetteer, self, was_shared, shared,
  )
}

// Returns a moved member's `own` value. That's the shared one that it leaves, unless what it had
// joined with says more. An exception is never taken, since removing one has to withdraw it.
fn Member.joins_with(self, gazetteer: Gazetteer, field: Field, was_shared: Text?) -> Text? {
  own = @own.get(field)
  if @exceptions.get(field) is not none or own == was_shared { return own }
  if facts.read(gazetteer, field, own) is :collector(team)
      and facts.read(gazetteer, field, was_shared) is :collector(shown)
      and team.spells_out(shown) {
    return own
  }

  labels.left_by(gazetteer, field, was_shared, own) else was_shared
}

// Returns this member of the merged event, with what was known from its label when it was `was`.
fn Member.with_label_of(
  self,
  gazetteer: Gazetteer,
  was: Member,
  was_shared: Values,
  shared: Values,
) -> Member {
  (before, shown) = (was.displayed(was_shared), @displayed(shared))
  var label = was.label
  if shown.date != before.date or @own.date != was.own.date {
    label = label.carried_over(gazetteer, :date, @own.date, shown.date)
  }

  if shown.place != before.place or @own.place != was.own.place {
    label = label.carried_over(gazetteer, :place, @own.place, shown.place)
  }

  Member { ..self, label }
}
