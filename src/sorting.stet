// Sorts the wordings of loose specimens into clusters.
//
// A wording ends up either in one cluster, or *uncertain*, which means that it fits several and is
// in none. Being *ambiguous* is settled beforehand, in ambiguity.stet: the wordings and events that
// it fits spell out one of its abbreviations in conflicting ways. It often ends up uncertain, but
// those others may not come to be two clusters that it fits.
//
// A sorting begins with a cluster for each event, and has three passes:
// 1. A round of all the wordings that aren't held back.
// 2. A round of those that are, which are ambiguous. In its usual turn "J. Smith" would draw in
//    John or Jane, whichever came first, so it waits until both have their clusters.
// 3. Each ambiguous wording that fits a second cluster is given up as uncertain. A round only gives
//    one up to a cluster that was founded later and says more, and rule 14 asks for more than that.
//
// A round places its wordings, most detailed first, and then gives up any that a cluster which it
// founded could complete.
//
// Only sorting shows whether an ambiguous wording is uncertain, so the first try holds back all of
// them. One that turns out not to be has missed its turn to found a cluster, so the sorting is then
// done again, holding back just the others.
part of proposals

data Sorting { clusters: List<Cluster>, uncertain: List<Wording> = [] }

fn sort_out(gazetteer: Gazetteer, loose: [Newcomer], events: Map<Int, Group>) -> Sorting {
  claim result.is_made_of(gazetteer, loose, events)
  claim every id: Int { result.times_listed(id) <= times_given(loose, id) }

  start = Sorting {
    clusters: events.filter_map((id, group) => Cluster.for_event(gazetteer, id, group)),
  }

  var wordings = most_detailed_first(gazetteer, loose)
  clusters.mark_ambiguous(edit wordings, start.clusters)
  prove every wording in wordings { is_from(gazetteer, wording, loose) }
  start.with_wordings(wordings)
}

// Precise wordings found the clusters, so that a vague one meets all of those that it could fit.
fn most_detailed_first(gazetteer: Gazetteer, loose: [Newcomer]) -> List<Wording> {
  claim every wording in result { is_from(gazetteer, wording, loose) }
  claim every id: Int { times_listed(result, id) <= times_given(loose, id) }

  wordings = wordings_of(gazetteer, loose)
    .filter(wording => wording.says_enough() and wording.agrees_with_labels())
  prove every wording in wordings { is_from(gazetteer, wording, loose) }
  wordings.reversed().sorted_by(wording => wording.detail()).reversed()
}

fn wordings_of(gazetteer: Gazetteer, loose: [Newcomer]) -> List<Wording> {
  claim every wording in result { stands_for_each(gazetteer, wording, loose) }
  claim every id: Int { times_listed(result, id) == times_given(loose, id) }

  var ids = Map<(Values, Values), List<Int>>()
  for at, each in loose {
    invariant every id: Int {
      ids.values().sum(listed => listed.count_of(id)) == times_given(loose[..at], id)
    }

    invariant every key, listed in ids {
      every id in listed {
        any new in loose {
          new.id == id and key == (new.own, new.label.known.over(new.own))
        }
      }
    }

    ids.get_or_insert((each.own, each.label.known.over(each.own)), []).push(each.id)
  }

  ids.map(((values, labeled), specimen_ids) => Wording(gazetteer, values, labeled, specimen_ids))
}

// Sorts them in one try or two.
fn Sorting.with_wordings(self, wordings: [Wording]) -> Sorting {
  proved require @is_empty()
  claim result.is_drawn_from(self, wordings)
  claim every id: Int { result.times_listed(id) == times_listed(wordings, id) }

  var sorting = copy self
  sorting.place_all(wordings, is_held_back: wording => wording.is_ambiguous)
  rightly_held =
    Set.of(sorting.uncertain.filter(each => each.is_ambiguous).map(each => each.specimen_ids))
  if rightly_held.size < wordings.count(each => each.is_ambiguous) {
    sorting = self
    sorting.place_all(wordings, is_held_back: wording => rightly_held.has(wording.specimen_ids))
  }

  sorting
}

// The three passes.
fn Sorting.place_all(edit self, wordings: [Wording], is_held_back: fn(Wording) -> Bool) {
  proved require @is_empty()
  claim @is_drawn_from(old self, wordings)
  claim every id: Int { @times_listed(id) == times_listed(wordings, id) }

  @place_round(wordings, is_due: wording => not is_held_back(wording))
  prove @is_drawn_from(old self, wordings)
  prove every id: Int { (old self).times_listed(id) == 0 }
  prove every id: Int {
    @times_listed(id) == times_listed(wordings.filter(wording => not is_held_back(wording)), id)
  }

  @place_round(wordings, is_due: is_held_back)
  prove @is_drawn_from(old self, wordings)
  proof each_is_in_one_round(wordings, is_held_back)
  prove every id: Int { @times_listed(id) == times_listed(wordings, id) }
  @give_up_ambiguous()
}

fn Sorting.place_round(edit self, wordings: [Wording], is_due: fn(Wording) -> Bool) {
  claim @has_only_added(old self, wordings.filter(is_due))

  first_new = @clusters.size
  for at, wording in wordings {
    invariant @has_only_added(old self, wordings[..at].filter(is_due))

    if is_due(wording) { @place(wording) }
  }

  // A wording with a precise date and a vague place is placed before one that's the other way
  // around, so a second cluster that it fits may have been founded since.
  @give_up((wording, all, at) => {
    all[max(first_new, at + 1)..].any(newer => newer.could_complete(wording))
  })
}

// Puts the wording in the one cluster that it fits, or in a new one. If it fits two, it's
// uncertain.
fn Sorting.place(edit self, wording: Wording) {
  claim every id: Int {
    @times_listed(id) == (old self).times_listed(id) + wording.specimen_ids.count_of(id)
  }

  var fitting: Int? = none
  for at, cluster in @clusters {
    if not cluster.fits(wording) { continue }
    if fitting is not none { return @uncertain.push(wording) }
    fitting = at
  }

  if fitting is some(at) {
    @clusters[at].add(wording)
  } else {
    @clusters.push(Cluster.founded_by(wording))
  }
}

// Once one wording has left a cluster, another may fit that. So this goes on until none leaves.
fn Sorting.give_up_ambiguous(edit self) {
  claim @only_gave_up(old self)

  loop {
    count = @uncertain.size
    @give_up((wording, all, at) => {
      wording.is_ambiguous
        and (all[..at].any(other => other.fits(wording))
          or all[at + 1..].any(other => other.fits(wording)))
    })

    if @uncertain.size == count { return }
  }
}

// Goes through the clusters in order, and takes out each wording that has a rival cluster, as
// uncertain. `has_rival` is given all the clusters, and the position of the wording's own.
fn Sorting.give_up(edit self, has_rival: fn(Wording, [Cluster], Int) -> Bool) {
  claim @only_gave_up(old self)

  for at in 0..@clusters.size {
    leaving = @clusters[at].wordings.filter(wording => has_rival(wording, @clusters, at))
    if not leaving.is_empty() { @uncertain.append(@clusters[at].take_out(leaving)) }
  }
}
