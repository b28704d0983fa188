// Finds the groups of specimens that appear to come from one collecting event. Proposals aren't
// stored. They're worked out from the catalog as it is, so they can't go stale.
part proofs/proposals

import ./clusters { Cluster, Wording, times_listed }
import ./consensus
import ./gazetteer { Gazetteer }
import ./grouping { Group, Newcomer }
import ./specimen { Values }

pub data Proposal {
  position: Int,  // The lowest id among its specimens and its event's, which no other proposal has.
  event_id: Int?,  // The event that the specimens would join, unless they'd make a new one.
  shared: Values,
  wordings: List<Wording>,
  uncertain: List<Wording>,  // Each of these fits, but it fits another group too.
}

pub data Wanted {
  after: Int = 0,
  limit: Int,
  // Whether to include a group that only amounts to something with its uncertain specimens.
  includes_uncertain: Bool = false,
}

pub spec fn lists(wordings: [Wording], id: Int) -> Bool {
  wordings.any(wording => wording.specimen_ids.has(id))
}

// Rule 2. It holds of an uncertain specimen too, if that's added to the others by itself.
pub spec fn Proposal.has_no_conflict(
  self,
  gazetteer: Gazetteer,
  loose: [Newcomer],
  events: Map<Int, Group>,
) -> Bool {
  opaque
  every a in loose {
    if lists(@wordings, a.id) or lists(@uncertain, a.id) {
      (every b in loose {
        if lists(@wordings, b.id) { a.has_no_conflict_with(gazetteer, b) }
      })
        and if @event_id is some(id) {
          events.get(id) is some(group) and a.fits_event(gazetteer, group)
        }
    }
  }
}

pub spec fn have_their_own_ids(loose: [Newcomer]) -> Bool {
  opaque
  every a in loose {
    every b in loose { a.id != b.id or a == b }
  }
}

pub spec fn times_given(loose: [Newcomer], id: Int) -> Int { loose.count(new => new.id == id) }

pub spec fn times_proposed(proposals: [Proposal], id: Int) -> Int {
  proposals.sum(proposal => times_listed(proposal.wordings, id))
}

// Returns proposals in order of position. Each of `events` has at least one member.
pub fn propose(
  gazetteer: Gazetteer,
  loose: [Newcomer],
  events: Map<Int, Group>,
  wanted: Wanted,
) -> List<Proposal> {
  claim if have_their_own_ids(loose) {
    every proposal in result { proposal.has_no_conflict(gazetteer, loose, events) }
  }

  // A specimen that's given once is in at most one proposal, and just once. If it's uncertain in
  // any, it's in none.
  claim every id: Int { times_proposed(result, id) <= times_given(loose, id) }
  claim every id: Int {
    every proposal in result {
      times_proposed(result, id) + times_listed(proposal.uncertain, id) <= times_given(loose, id)
    }
  }

  sorting = sort_out(gazetteer, loose, events)
  var found = List<Proposal>()
  ordered = in_order(sorting.clusters, events)
  for at, (position, cluster) in ordered {
    invariant every id: Int {
      times_proposed(found, id) <= times_ordered(ordered[..at], id)
    }

    invariant every id: Int {
      every proposal in found {
        times_listed(proposal.uncertain, id) <= times_listed(sorting.uncertain, id)
      }
    }

    if found.size >= wanted.limit { break }

    // An event can take one more specimen, but it takes two to suggest a new one.
    specimens = cluster.wordings.flat_map(wording => wording.specimen_ids.map(_ => wording.values))
    is_enough = specimens.size >= if cluster.event_id is none { 2 } else { 1 }
    if position <= wanted.after or not (is_enough or wanted.includes_uncertain) { continue }

    uncertain = sorting.uncertain.filter(wording => cluster.fits(wording))
    if not is_enough and uncertain.is_empty() { continue }

    shared = if cluster.event_id is some(id) {
      event(events, id).shared
    } else {
      consensus.shared_values(gazetteer, specimens)
    }

    proposal = Proposal {
      position,
      event_id: cluster.event_id,
      shared,
      wordings: cluster.wordings,
      uncertain,
    }

    proof if have_their_own_ids(loose) {
      cluster_has_no_conflict(gazetteer, proposal, cluster, loose, events)
    }

    found.push(proposal)
  }

  found
}

fn event(events: Map<Int, Group>, id: Int) -> read Group {
  events.get(id) else panic("the cluster was made for it")
}

fn in_order(clusters: [Cluster], events: Map<Int, Group>) -> List<(Int, Cluster)> {
  claim every each in result { clusters.has(each.1) }
  claim every id: Int { times_ordered(result, id) <= times_clustered(clusters, id) }

  positioned = clusters.filter_map(cluster => {
    var ids = cluster.wordings.flat_map(wording => wording.specimen_ids)
    if cluster.event_id is some(id) {
      ids.append(event(events, id).members.map(member => member.id))
    }

    (try ids.min(), cluster)
  })

  positioned.sorted_by(((position, _)) => position)
}

data Sorting { clusters: List<Cluster>, uncertain: List<Wording> = [] }

fn sort_out(gazetteer: Gazetteer, loose: [Newcomer], events: Map<Int, Group>) -> Sorting {
  claim result.is_made_of(gazetteer, loose, events)
  claim every id: Int { result.times_listed(id) <= times_given(loose, id) }

  start = Sorting {
    clusters: events.filter_map((id, group) => Cluster.for_event(gazetteer, id, group)),
  }

  var wordings = most_detailed_first(gazetteer, loose)
  clusters.mark_ambiguous(edit wordings, start.clusters)
  prove every wording in wordings { is_from(gazetteer, wording, loose) }
  start.with_wordings(wordings)
}

// An ambiguous wording would draw in whichever spelling came first, so it waits until the groups
// are there. One that isn't uncertain after all has its usual turn, in a second sorting.
fn Sorting.with_wordings(self, wordings: [Wording]) -> Sorting {
  proved require @is_empty()
  claim result.is_drawn_from(self, wordings)
  claim every id: Int { result.times_listed(id) == times_listed(wordings, id) }

  var sorting = copy self
  sorting.place_all(wordings, wording => wording.is_ambiguous)
  torn = Set.of(sorting.uncertain.filter(each => each.is_ambiguous).map(each => each.specimen_ids))
  if torn.size < wordings.count(each => each.is_ambiguous) {
    sorting = self
    sorting.place_all(wordings, wording => torn.has(wording.specimen_ids))
  }

  sorting
}

fn Sorting.place_all(edit self, wordings: [Wording], waits: fn(Wording) -> Bool) {
  proved require @is_empty()
  claim @is_drawn_from(old self, wordings)
  claim every id: Int { @times_listed(id) == times_listed(wordings, id) }

  var waiting = List<Wording>()
  for wording in wordings {
    invariant @is_drawn_from(old self, wordings) and every each in waiting { wordings.has(each) }

    if waits(wording) { waiting.push(wording) } else { @place(wording) }
  }

  @reconsider(first_new: 0)
  first_new = @clusters.size
  for at, wording in waiting {
    invariant @is_drawn_from(old self, wordings)
    invariant every id: Int {
      @times_listed(id) + times_listed(waiting, id)
        == times_listed(wordings, id) + times_listed(waiting[..at], id)
    }

    @place(wording)
  }

  @reconsider(first_new)
  @give_up_ambiguous()
}

// Precise wordings found the clusters, so that a vague one meets all of those that it could fit.
fn most_detailed_first(gazetteer: Gazetteer, loose: [Newcomer]) -> List<Wording> {
  claim every wording in result { is_from(gazetteer, wording, loose) }
  claim every id: Int { times_listed(result, id) <= times_given(loose, id) }

  wordings = wordings_of(gazetteer, loose)
    .filter(wording => wording.says_enough() and wording.agrees_with_labels())
  prove every wording in wordings { is_from(gazetteer, wording, loose) }
  wordings.reversed().sorted_by(wording => wording.detail()).reversed()
}

fn wordings_of(gazetteer: Gazetteer, loose: [Newcomer]) -> List<Wording> {
  claim every wording in result { stands_for_each(gazetteer, wording, loose) }
  claim every id: Int { times_listed(result, id) == times_given(loose, id) }

  var ids = Map<(Values, Values), List<Int>>()
  for at, each in loose {
    invariant every id: Int {
      ids.values().sum(listed => listed.count_of(id)) == times_given(loose[..at], id)
    }

    invariant every key, listed in ids {
      every id in listed {
        any new in loose {
          new.id == id and key == (new.own, new.label.known.over(new.own))
        }
      }
    }

    ids.get_or_insert((each.own, each.label.known.over(each.own)), []).push(each.id)
  }

  ids.map(((values, labeled), specimen_ids) => Wording(gazetteer, values, labeled, specimen_ids))
}

fn Sorting.place(edit self, wording: Wording) {
  claim every id: Int {
    @times_listed(id) == (old self).times_listed(id) + wording.specimen_ids.count_of(id)
  }

  var fitting: Int? = none
  for at, cluster in @clusters {
    if not cluster.fits(wording) { continue }
    if fitting is not none { return @uncertain.push(wording) }
    fitting = at
  }

  if fitting is some(at) {
    @clusters[at].add(wording)
  } else {
    @clusters.push(Cluster.founded_by(wording))
  }
}

// A wording with a precise date and a vague place is placed before one that's the other way around,
// so a second cluster that it fits may have been founded since. Those before `first_new` have
// already been looked at.
fn Sorting.reconsider(edit self, first_new: Size) {
  claim @only_gave_up(old self)

  for at in 0..@clusters.size {
    passed_over = max(first_new - at - 1, 0)
    given_up = @clusters[at].give_up_to(@clusters[at + 1..][passed_over..])
    @uncertain.append(given_up)
  }
}

// Leaves no ambiguous wording in a cluster if it fits another. Once one has left a cluster, the
// next may fit that.
fn Sorting.give_up_ambiguous(edit self) {
  claim @only_gave_up(old self)

  loop {
    count = @uncertain.size
    for at in 0..@clusters.size {
      given_up = @clusters[at].give_up_ambiguous(@clusters[..at], @clusters[at + 1..])
      @uncertain.append(given_up)
    }

    if @uncertain.size == count { return }
  }
}
