// Finds the groups of specimens that appear to come from one collecting event. Proposals aren't
// stored. They're worked out from the catalog as it is, so they can't go stale.
part sorting, proofs/proposals

import ./clusters { Cluster, Wording, times_listed }
import ./consensus
import ./gazetteer { Gazetteer }
import ./grouping { Group, Newcomer }
import ./specimen { Values }

pub data Proposal {
  position: Int,  // The lowest id among its specimens and its event's, which no other proposal has.
  event_id: Int?,  // The event that the specimens would join, unless they'd make a new one.
  shared: Values,
  wordings: List<Wording>,
  uncertain: List<Wording>,  // Each of these fits, but it fits another group too.
}

pub data Wanted {
  after: Int = 0,
  limit: Int,
  // Whether to include a group that only amounts to something with its uncertain specimens.
  includes_uncertain: Bool = false,
}

pub spec fn lists(wordings: [Wording], id: Int) -> Bool {
  wordings.any(wording => wording.specimen_ids.has(id))
}

// Rule 2. It holds of an uncertain specimen too, if that's added to the others by itself.
pub spec fn Proposal.has_no_conflict(
  self,
  gazetteer: Gazetteer,
  loose: [Newcomer],
  events: Map<Int, Group>,
) -> Bool {
  opaque
  every a in loose {
    if lists(@wordings, a.id) or lists(@uncertain, a.id) {
      (every b in loose {
        if lists(@wordings, b.id) { a.has_no_conflict_with(gazetteer, b) }
      })
        and if @event_id is some(id) {
          events.get(id) is some(group) and a.fits_event(gazetteer, group)
        }
    }
  }
}

pub spec fn have_their_own_ids(loose: [Newcomer]) -> Bool {
  opaque
  every a in loose {
    every b in loose { a.id != b.id or a == b }
  }
}

pub spec fn times_given(loose: [Newcomer], id: Int) -> Int { loose.count(new => new.id == id) }

pub spec fn times_proposed(proposals: [Proposal], id: Int) -> Int {
  proposals.sum(proposal => times_listed(proposal.wordings, id))
}

// Returns proposals in order of position. Each of `events` has at least one member.
pub fn propose(
  gazetteer: Gazetteer,
  loose: [Newcomer],
  events: Map<Int, Group>,
  wanted: Wanted,
) -> List<Proposal> {
  claim if have_their_own_ids(loose) {
    every proposal in result { proposal.has_no_conflict(gazetteer, loose, events) }
  }

  // A specimen that's given once is in at most one proposal, and just once. If it's uncertain in
  // any, it's in none.
  claim every id: Int { times_proposed(result, id) <= times_given(loose, id) }
  claim every id: Int {
    every proposal in result {
      times_proposed(result, id) + times_listed(proposal.uncertain, id) <= times_given(loose, id)
    }
  }

  sorting = sort_out(gazetteer, loose, events)
  var found = List<Proposal>()
  ordered = in_order(sorting.clusters, events)
  for at, (position, cluster) in ordered {
    invariant every id: Int {
      times_proposed(found, id) <= times_ordered(ordered[..at], id)
    }

    invariant every id: Int {
      every proposal in found {
        times_listed(proposal.uncertain, id) <= times_listed(sorting.uncertain, id)
      }
    }

    if found.size >= wanted.limit { break }

    // An event can take one more specimen, but it takes two to suggest a new one.
    specimens = cluster.wordings.flat_map(wording => wording.specimen_ids.map(_ => wording.values))
    is_enough = specimens.size >= if cluster.event_id is none { 2 } else { 1 }
    if position <= wanted.after or not (is_enough or wanted.includes_uncertain) { continue }

    uncertain = sorting.uncertain.filter(wording => cluster.fits(wording))
    if not is_enough and uncertain.is_empty() { continue }

    shared = if cluster.event_id is some(id) {
      event(events, id).shared
    } else {
      consensus.shared_values(gazetteer, specimens)
    }

    proposal = Proposal {
      position,
      event_id: cluster.event_id,
      shared,
      wordings: cluster.wordings,
      uncertain,
    }

    proof if have_their_own_ids(loose) {
      cluster_has_no_conflict(gazetteer, proposal, cluster, loose, events)
    }

    found.push(proposal)
  }

  found
}

fn event(events: Map<Int, Group>, id: Int) -> read Group {
  events.get(id) else panic("the cluster was made for it")
}

fn in_order(clusters: [Cluster], events: Map<Int, Group>) -> List<(Int, read Cluster)> {
  claim every each in result { clusters.has(each.1) }
  claim every id: Int { times_ordered(result, id) <= times_clustered(clusters, id) }

  positioned: List<(Int, read Cluster)> = clusters.filter_map(cluster => {
    var ids = cluster.wordings.flat_map(wording => wording.specimen_ids)
    if cluster.event_id is some(id) {
      ids.append(event(events, id).members.map(member => member.id))
    }

    (try ids.min(), cluster)
  })

  positioned.sorted_by(((position, _)) => position)
}
