// The terms and lemmas that prove the claims of `propose`.
part of proposals

spec fn times_ordered(ordered: [(Int, read Cluster)], id: Int) -> Int {
  ordered.sum(each => times_listed(each.1.wordings, id))
}

spec fn times_clustered(clusters: [Cluster], id: Int) -> Int {
  clusters.sum(cluster => times_listed(cluster.wordings, id))
}

spec fn Sorting.times_listed(self, id: Int) -> Int {
  times_clustered(@clusters, id) + times_listed(@uncertain, id)
}

// Whether it only has its events so far.
spec fn Sorting.is_empty(self) -> Bool {
  @uncertain.is_empty() and every cluster in @clusters { cluster.wordings.is_empty() }
}

// Whether it only has those wordings, and the events of `start`.
spec fn Sorting.is_drawn_from(self, start: Sorting, wordings: [Wording]) -> Bool {
  (every wording in @uncertain { wordings.has(wording) }) and every cluster in @clusters {
    (cluster.event_id is none or any first in start.clusters { cluster.has_event_of(first) })
      and every wording in cluster.wordings { wordings.has(wording) }
  }
}

// Whether it's `was` with these wordings too, though any wording may have become uncertain.
spec fn Sorting.has_only_added(self, was: Sorting, added: [Wording]) -> Bool {
  (every id: Int {
    @times_listed(id) == was.times_listed(id) + times_listed(added, id)
  })
    and (every wording in @uncertain { added.has(wording) or was.has(wording) })
    and every cluster in @clusters {
      (cluster.event_id is none or any first in was.clusters { cluster.has_event_of(first) })
        and every wording in cluster.wordings { added.has(wording) or was.has(wording) }
    }
}

spec fn Sorting.has(self, wording: Wording) -> Bool {
  @uncertain.has(wording) or any cluster in @clusters { cluster.wordings.has(wording) }
}

proof fn each_is_in_one_round(wordings: [Wording], is_held_back: fn(Wording) -> Bool) {
  claim every id: Int {
    times_listed(wordings.filter(wording => not is_held_back(wording)), id)
        + times_listed(wordings.filter(is_held_back), id)
      == times_listed(wordings, id)
  }

  if not wordings.is_empty() {
    each_is_in_one_round(wordings[..wordings.size - 1], is_held_back)
  }
}

// Whether it's `was`, but for wordings that have left their clusters to be uncertain.
spec fn Sorting.only_gave_up(self, was: Sorting) -> Bool {
  (every id: Int { @times_listed(id) == was.times_listed(id) })
    and @clusters.size == was.clusters.size
    and (every at, cluster in @clusters {
      cluster.has_event_of(was.clusters[at])
        and every wording in cluster.wordings { was.clusters[at].wordings.has(wording) }
    })
    and every wording in @uncertain {
      was.uncertain.has(wording) or any cluster in was.clusters { cluster.wordings.has(wording) }
    }
}

spec fn is_from(gazetteer: Gazetteer, wording: Wording, loose: [Newcomer]) -> Bool {
  wording.agrees_with_labels() and stands_for_each(gazetteer, wording, loose)
}

spec fn stands_for_each(gazetteer: Gazetteer, wording: Wording, loose: [Newcomer]) -> Bool {
  opaque
  every id in wording.specimen_ids {
    any new in loose { new.id == id and wording.stands_for(gazetteer, new) }
  }
}

spec fn is_made_of(
  gazetteer: Gazetteer,
  cluster: Cluster,
  loose: [Newcomer],
  events: Map<Int, Group>,
) -> Bool {
  (every wording in cluster.wordings { is_from(gazetteer, wording, loose) })
    and if cluster.event_id is some(id) {
      events.get(id) is some(group) and cluster.is_for(gazetteer, group)
    }
}

spec fn Sorting.is_made_of(
  self,
  gazetteer: Gazetteer,
  loose: [Newcomer],
  events: Map<Int, Group>,
) -> Bool {
  (every cluster in @clusters { is_made_of(gazetteer, cluster, loose, events) })
    and every wording in @uncertain { is_from(gazetteer, wording, loose) }
}

proof fn cluster_has_no_conflict(
  gazetteer: Gazetteer,
  proposal: Proposal,
  cluster: Cluster,
  loose: [Newcomer],
  events: Map<Int, Group>,
) {
  require have_their_own_ids(loose), is_made_of(gazetteer, cluster, loose, events)
  require proposal.event_id == cluster.event_id, proposal.wordings == cluster.wordings
  require every wording in proposal.uncertain {
    is_from(gazetteer, wording, loose) and cluster.fits(wording)
  }

  claim proposal.has_no_conflict(gazetteer, loose, events)

  prove every a in loose {
    if lists(proposal.wordings, a.id) or lists(proposal.uncertain, a.id) {
      (every b in loose {
        if lists(proposal.wordings, b.id) { a.has_no_conflict_with(gazetteer, b) }
      })
        and if proposal.event_id is some(id) {
          events.get(id) is some(group) and a.fits_event(gazetteer, group)
        }
    }
  } by {
    if proposal.wordings.first_where(each => each.specimen_ids.has(a.id)) is some(wording) {
      listed_specimen_fits(gazetteer, a, wording, cluster, loose, events)
    } else if proposal.uncertain.first_where(each => each.specimen_ids.has(a.id)) is some(wording) {
      listed_specimen_fits(gazetteer, a, wording, cluster, loose, events)
    }
  }
}

proof fn listed_specimen_fits(
  gazetteer: Gazetteer,
  a: Newcomer,
  wording: Wording,
  cluster: Cluster,
  loose: [Newcomer],
  events: Map<Int, Group>,
) {
  require have_their_own_ids(loose),
    is_made_of(gazetteer, cluster, loose, events),
    is_from(gazetteer, wording, loose)
  require loose.has(a),
    wording.specimen_ids.has(a.id),
    cluster.wordings.has(wording) or cluster.fits(wording)
  claim every b in loose {
    if lists(cluster.wordings, b.id) { a.has_no_conflict_with(gazetteer, b) }
  }

  claim if cluster.event_id is some(id) {
    events.get(id) is some(group) and a.fits_event(gazetteer, group)
  }

  // Ids are unique, so the specimen that the wording lists is `a` itself.
  stands_for_those_listed(gazetteer, wording, a, loose)
  if cluster.event_id is some(id) and events.get(id) is some(group) {
    clusters.specimen_fits_event(gazetteer, cluster, group, wording, a)
  }

  prove every b in loose {
    if lists(cluster.wordings, b.id) { a.has_no_conflict_with(gazetteer, b) }
  } by {
    if cluster.wordings.first_where(each => each.specimen_ids.has(b.id)) is some(other) {
      stands_for_those_listed(gazetteer, other, b, loose)
      clusters.specimens_agree(gazetteer, cluster, wording, other, a, b)
    }
  }
}

proof fn stands_for_those_listed(
  gazetteer: Gazetteer,
  wording: Wording,
  new: Newcomer,
  loose: [Newcomer],
) {
  require have_their_own_ids(loose),
    is_from(gazetteer, wording, loose),
    loose.has(new),
    wording.specimen_ids.has(new.id)
  claim wording.stands_for(gazetteer, new) and wording.agrees_with_labels()
}
