// Corrects an event's shared values, or one specimen's exceptions.
part of grouping

// Returns the group with its shared values corrected, or fails with a Conflict.
pub fn Group.with_shared(self, gazetteer: Gazetteer, shared: Values) -> Compatible {
  claim if succeeds { identical(result.gazetteer, gazetteer) }

  claim if succeeds {
    result.group.shared == shared
      and result.group.members.size == @members.size
      and every at, member in @members {
        result.group.members[at].id == member.id
          and result.group.members[at].exceptions == member.exceptions
          and result.group.members[at].label.written == member.label.written
      }
  }

  // Nothing else about a member changes, except with a date or a place that it displays.
  claim if succeeds {
    every at, member in @members {
      every field: Field {
        if member.displayed(shared).get(field) == member.displayed(@shared).get(field) {
          result.group.members[at].has_history_of(member, field)
        }
      }
    }
  }

  claim if succeeds {
    every at, member in @members {
      if member.displayed(shared).date == member.displayed(@shared).date
          and member.displayed(shared).place == member.displayed(@shared).place {
        result.group.members[at] == member
      }
    }
  }

  claim if succeeds {
    every at, member in @members {
      member.is_overruled_fairly(gazetteer, result.group.members[at], @shared, shared)
        and is_kept_or_forgotten(member.own, result.group.members[at].own)
        and if member.fully_honors_label(gazetteer, @shared) {
          result.group.members[at].fully_honors_label(gazetteer, shared)
        }
    }
  }

  claim if succeeds {
    every at, member in @members {
      if member.weakly_honors_label(gazetteer, @shared) {
        result.group.members[at].weakly_honors_label(gazetteer, shared)
      }
    }
  }

  check(gazetteer, Group {
    shared,
    members: @members.map(
      member => member.corrected(gazetteer, @shared, shared, member.exceptions)
    ),
  })
}

// Returns the group with one member's exceptions replaced, or fails with a Conflict.
pub fn Group.with_exceptions(
  self,
  gazetteer: Gazetteer,
  id: Int,
  exceptions: Values,
) -> Compatible {
  claim if succeeds { identical(result.gazetteer, gazetteer) }

  // The shared values and the other members are left alone.
  claim if succeeds {
    result.group.shared == @shared
      and result.group.members.size == @members.size
      and every at, member in @members { member.id == id or result.group.members[at] == member }
  }

  claim if succeeds {
    every at, member in @members {
      if member.id == id {
        result.group.members[at].id == id
          and result.group.members[at].exceptions == exceptions
          and result.group.members[at].label.written == member.label.written
          and every field: Field {
            if exceptions.get(field) == member.exceptions.get(field) {
              result.group.members[at].has_history_of(member, field)
            }
          }
      }
    }
  }

  claim if succeeds {
    every at, member in @members {
      (member.id != id
          or member.is_overruled_fairly(gazetteer, result.group.members[at], @shared, @shared))
        and is_kept_or_forgotten(member.own, result.group.members[at].own)
        and if member.fully_honors_label(gazetteer, @shared) {
          result.group.members[at].fully_honors_label(gazetteer, @shared)
        }
    }
  }

  claim if succeeds {
    every at, member in @members {
      if member.weakly_honors_label(gazetteer, @shared) {
        result.group.members[at].weakly_honors_label(gazetteer, @shared)
      }
    }
  }

  members = @members.map(member => if member.id == id {
    member.corrected(gazetteer, @shared, @shared, exceptions)
  } else {
    member
  })

  check(gazetteer, Group { shared: @shared, members })
}

// Whether both displayed the same before they joined, and the same is known from their labels.
spec fn Member.has_history_of(self, other: Member, field: Field) -> Bool {
  @own.get(field) == other.own.get(field)
    and @label.known.get(field) == other.label.known.get(field)
}

// Returns the member once its exceptions, or the shared values, have been corrected to these.
fn Member.corrected(
  self,
  gazetteer: Gazetteer,
  was_shared: Values,
  shared: Values,
  exceptions: Values,
) -> Member {
  claim result.id == @id and result.exceptions == exceptions
  claim @is_overruled_fairly(gazetteer, result, was_shared, shared)
    and is_kept_or_forgotten(@own, result.own)
  claim if @fully_honors_label(gazetteer, was_shared) {
    result.fully_honors_label(gazetteer, shared)
  }

  claim if @weakly_honors_label(gazetteer, was_shared) {
    result.weakly_honors_label(gazetteer, shared)
  }

  claim result.label.written == @label.written and result.has_history_of(self, :collector)
  claim every field: Field {
    if exceptions.get(field) == @exceptions.get(field)
        and result.displayed(shared).get(field) == @displayed(was_shared).get(field) {
      result.has_history_of(self, field)
    }
  }

  (before, shown) = (@displayed(was_shared), exceptions.over(shared))
  var member = Member { ..self, exceptions }
  if shown.date != before.date or exceptions.date != @exceptions.date {
    member.correct(gazetteer, :date, before.date, shown.date)
  }

  if shown.place != before.place or exceptions.place != @exceptions.place {
    member.correct(gazetteer, :place, before.place, shown.place)
  }

  member
}

fn Member.correct(edit self, gazetteer: Gazetteer, field: Field, before: Text?, shown: Text?) {
  claim @label.is_fully_honored_in(gazetteer, field, @own.get(field), shown)
  claim labels.is_overruled_fairly(
    gazetteer,
    field,
    old @label.written.get(field),
    old @label.known.get(field),
    old @own.get(field),
    before,
    shown,
    @label.known.get(field),
  )
  claim is_kept_or_forgotten(old @own, @own)
  claim @id == old @id and @exceptions == old @exceptions and @label.written == old @label.written
  claim every other: Field { other == field or @has_history_of(old self, other) }

  @label = @label.corrected(gazetteer, field, @own.get(field), before, shown)
  if @own_is_replaced(gazetteer, field, shown) { @own = @own.with_value(field, none) }
}

// Whether a correction has ended the member's own value for good. Either that was the label's, and
// something fuller has taken its place, or it overruled the label, and has been withdrawn.
fn Member.own_is_replaced(self, gazetteer: Gazetteer, field: Field, shown: Text?) -> Bool {
  (own, written, known) = (@own.get(field), @label.written.get(field), @label.known.get(field))
  if known is none { return false }
  if own == written { return known != written }
  not agree(gazetteer, field, own, written) and not agree(gazetteer, field, shown, own)
}

// Whether a correction that made this into `now` has to save what's known about it. A label that
// was completed might not be worked out again from a different displayed value.
pub fn Member.needs_saving(self, now: Member, was_shared: Values, shared: Values) -> Bool {
  now.own != @own or now.label != @label or [Field.place, :date].any(field => {
    known = @label.known.get(field)
    known is not none
      and known != @label.written.get(field)
      and now.displayed(shared).get(field) != @displayed(was_shared).get(field)
  })
}

// Whether a correction that made this into `now` overruled just what it contradicted.
pub spec fn Member.is_overruled_fairly(
  self,
  gazetteer: Gazetteer,
  now: Member,
  was_shared: Values,
  shared: Values,
) -> Bool {
  @label.is_overruled_fairly(
    gazetteer,
    now.label,
    @own,
    @displayed(was_shared),
    now.displayed(shared),
  )
}

// What a specimen displayed before it joined may be forgotten, but it never becomes something else.
pub spec fn is_kept_or_forgotten(own: Values, now: Values) -> Bool {
  (now.date is none or now.date == own.date) and (now.place is none or now.place == own.place)
}
