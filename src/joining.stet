// Adds specimens to an event, each with exceptions for what the shared values don't say.
part of grouping

import ./collectors

// Returns the group with these specimens added, or fails with a Conflict.
pub fn Group.joined_by(self, gazetteer: Gazetteer, newcomers: [Newcomer]) -> Compatible {
  claim if succeeds { identical(result.gazetteer, gazetteer) }

  // Whatever the shared values are, they don't bridge two specimens that conflict.
  claim if succeeds {
    every a in newcomers {
      every b in newcomers { agree_on_date_and_place(gazetteer, a.own, b.own) }
    }
  }

  claim if succeeds {
    every a in newcomers {
      every b in @members {
        agree_on_date_and_place(gazetteer, a.own, b.displayed(@shared))
      }
    }
  }

  // Joining never overrules a label.
  claim if succeeds {
    every new in newcomers {
      result.group.members.any(member => member.id == new.id and member.label == new.label)
    }
  }

  claim if succeeds {
    every member in @members { result.group.members.has(member) }
  }

  // The newcomers are added at the end, and nothing else changes.
  claim if succeeds {
    result.group.shared == @shared
      and result.group.members.size == @members.size + newcomers.size
      and result.group.members[..@members.size] == @members
  }

  claim if succeeds {
    every at, new in newcomers {
      new.became(gazetteer, result.group.members[@members.size + at], @shared)
    }
  }

  disputed = @disputed_collectors(newcomers)
  added = newcomers.map(new => new.member(gazetteer, @shared, disputed))
  checked = check(gazetteer, Group { shared: @shared, members: @members + added })
  prove every at, new in newcomers {
    checked.group.members[@members.size + at] == new.member(gazetteer, @shared, disputed)
  }

  checked
}

// Returns the newcomers' collectors that spell out a word of the shared one, and conflict with
// another specimen's. "J. Smith" can stand for John, but not if it might as well be Jane.
fn Group.disputed_collectors(self, newcomers: [Newcomer]) -> Set<Text> {
  shared = collectors.read(@shared.collector else return Set()) else return Set()
  joining = Set.of(newcomers.filter_map(new => new.own.collector))
  var names = copy joining
  names.extend(@members.filter_map(member => member.own.collector))
  names.extend(@members.filter_map(member => member.displayed(@shared).collector))
  teams = names.filter_map(name => collectors.read(name))
  joining.filter(name => {
    collectors.read(name) is some(team)
      and team.spells_out(shared)
      and teams.any(other => not collectors.compatible(team, other))
  })
}

// Joining changes neither what it said before nor its label, and contradicts neither.
pub spec fn Newcomer.became(self, gazetteer: Gazetteer, member: Member, shared: Values) -> Bool {
  member.id == @id
    and member.own == @own
    and member.label == @label
    and agree_on_date_and_place(gazetteer, member.displayed(shared), @own)
    and agree_on_date_and_place(gazetteer, @label.known, member.displayed(shared))
    and (if @label.is_fully_honored_by(gazetteer, @own, @own) {
      member.fully_honors_label(gazetteer, shared)
    })
    and (if @label.is_weakly_honored_by(gazetteer, @own, @own) {
      member.weakly_honors_label(gazetteer, shared)
    })
}

// Whatever the specimen says that the shared values don't becomes an exception, and so does a
// collector that's `disputed`.
fn Newcomer.member(self, gazetteer: Gazetteer, shared: Values, disputed: Set<Text>) -> Member {
  claim result.own == @own and agree_on_date_and_place(gazetteer, result.displayed(shared), @own)
  claim if @label.is_fully_honored_by(gazetteer, @own, @own) {
    result.fully_honors_label(gazetteer, shared)
  }

  claim if @label.is_weakly_honored_by(gazetteer, @own, @own) {
    result.weakly_honors_label(gazetteer, shared)
  }

  is_disputed = @own.collector is some(name) and disputed.has(name)
  exceptions = Values {
    collector: if is_disputed {
      @own.collector
    } else {
      exception(gazetteer, :collector, shared.collector, @own.collector)
    },
    place: exception(gazetteer, :place, shared.place, @own.place),
    date: exception(gazetteer, :date, shared.date, @own.date),
  }

  Member { id: @id, own: @own, label: @label, exceptions }
}

fn exception(gazetteer: Gazetteer, field: Field, shared: Text?, own: Text?) -> Text? {
  if facts.covers(facts.read(gazetteer, field, shared), facts.read(gazetteer, field, own)) {
    none
  } else {
    own
  }
}
