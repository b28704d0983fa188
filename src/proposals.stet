// Finds the groups of specimens that appear to come from one collecting event. Proposals aren't
// stored. They're worked out from the catalog as it is, so they can't go stale.
import ./clusters { Cluster, Wording }
import ./consensus
import ./grouping { Group, Newcomer }
import ./specimen { Values }

pub data Proposal {
  position: Int,  // The lowest id among its specimens and its event's, which no other proposal has.
  event_id: Int?,  // The event that the specimens would join, unless they'd make a new one.
  shared: Values,
  wordings: List<Wording>,
  uncertain: List<Wording>,  // Each of these fits, but it fits another group too.
}

pub data Wanted {
  after: Int = 0,
  limit: Int,
  // Whether to include a group that only amounts to something with its uncertain specimens.
  includes_uncertain: Bool = false,
}

// Returns proposals in order of position. Each of `events` has at least one member.
pub fn propose(loose: [Newcomer], events: Map<Int, Group>, wanted: Wanted) -> List<Proposal> {
  sorting = sort_out(loose, events)
  var found = List<Proposal>()
  for (position, cluster) in in_order(sorting.clusters, events) {
    if found.size >= wanted.limit { break }

    // An event can take one more specimen, but it takes two to suggest a new one.
    specimens = cluster.wordings.flat_map(wording => wording.specimen_ids.map(_ => wording.values))
    is_enough = specimens.size >= if cluster.event_id is none { 2 } else { 1 }
    if position <= wanted.after or not (is_enough or wanted.includes_uncertain) { continue }

    uncertain = sorting.uncertain.filter(wording => cluster.fits(wording))
    if not is_enough and uncertain.is_empty() { continue }

    shared = if cluster.event_id is some(id) {
      event(events, id).shared
    } else {
      consensus.shared_values(specimens)
    }

    found.push(Proposal {
      position,
      event_id: cluster.event_id,
      shared,
      wordings: cluster.wordings,
      uncertain,
    })
  }

  found
}

fn event(events: Map<Int, Group>, id: Int) -> read Group {
  events.get(id) else panic("the cluster was made for it")
}

fn in_order(clusters: [Cluster], events: Map<Int, Group>) -> List<(Int, Cluster)> {
  positioned = clusters.filter_map(cluster => {
    var ids = cluster.wordings.flat_map(wording => wording.specimen_ids)
    if cluster.event_id is some(id) {
      ids.append(event(events, id).members.map(member => member.id))
    }

    (try ids.min(), cluster)
  })

  positioned.sorted_by(((position, _)) => position)
}

data Sorting { clusters: List<Cluster>, uncertain: List<Wording> = [] }

fn sort_out(loose: [Newcomer], events: Map<Int, Group>) -> Sorting {
  var sorting = Sorting { clusters: events.filter_map((id, group) => Cluster.for_event(id, group)) }
  for wording in most_detailed_first(loose) { sorting.place(wording) }
  for at in 0..sorting.clusters.size { sorting.reconsider(at) }
  sorting
}

// Precise wordings found the clusters, so that a vague one meets all of those that it could fit.
fn most_detailed_first(loose: [Newcomer]) -> List<Wording> {
  var ids = Map<(Values, Values), List<Int>>()
  for each in loose {
    ids.get_or_insert((each.own, each.label.known.over(each.own)), []).push(each.id)
  }

  wordings = ids
    .map(((values, labeled), specimen_ids) => Wording(values, labeled, specimen_ids))
    .filter(wording => wording.says_enough())
  wordings.reversed().sorted_by(wording => wording.detail()).reversed()
}

fn Sorting.place(edit self, wording: Wording) {
  var fitting: Int? = none
  for at, cluster in @clusters {
    if not cluster.fits(wording) { continue }
    if fitting is not none { return @uncertain.push(wording) }
    fitting = at
  }

  if fitting is some(at) {
    @clusters[at].add(wording)
  } else {
    @clusters.push(Cluster.founded_by(wording))
  }
}

// A wording with a precise date and a vague place is placed before one that's the other way around,
// so a second cluster that it fits may have been founded since.
fn Sorting.reconsider(edit self, at: Int) {
  for wording in copy @clusters[at].wordings {
    if @clusters[at + 1..].any(later => later.could_complete(wording)) {
      @clusters[at].remove(wording)
      @uncertain.push(wording)
    }
  }
}
