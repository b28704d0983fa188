// The route that lists proposed groups.
import json { Json }
import server/db { Page }
import server/http
import server/verbs { Verbs }
import ./access { Curator }
import ./clusters { Wording }
import ./gazetteer { Gazetteer }
import ./gazetteer_store
import ./grouping { Group, Member, Newcomer }
import ./proposals { Proposal }
import ./specimen { Specimen, Values }
import ./specimen_store

pub fn add_routes(edit router: http.Router<Text>) {
  // This reads the whole catalog.
  router.with(http.Options { time_limit: 60s, cpu: 10s, memory: 1 << 30 }, group => {
    group.read("GET /proposals", list_proposals)
  })
}

type Limit = Int where 1 <= it <= 100

data Search is http.Query { after: Int = 0, limit: Limit = 100, uncertain: Bool = false }

data WordingView { collector: Text?, place: Text?, date: Text?, specimen_ids: List<Int> }

data ProposalView {
  event_id: Int?,
  shared: Values,
  specimen_ids: List<Int>,
  wordings: List<WordingView>,
  uncertain: List<WordingView>,
}

WordingView is Json { writes_null = true }
ProposalView is Json { writes_null = true }

// Wordings that differ only in their labels are shown as one.
fn wording_views(wordings: [Wording]) -> List<WordingView> {
  var ids = Map<Values, List<Int>>()
  for wording in wordings {
    ids.get_or_insert(wording.values, []).extend(wording.specimen_ids)
  }

  ids.map((values, specimen_ids) => {
    Values { collector, place, date } = values
    WordingView { collector, place, date, specimen_ids: specimen_ids.sorted() }
  })
}

fn view_of(proposal: Proposal) -> ProposalView {
  // A reply names just the event and the specimens that were proposed.
  claim result.event_id == proposal.event_id
  claim is_permutation(
    result.specimen_ids,
    proposal.wordings.flat_map(wording => wording.specimen_ids),
  )

  ProposalView {
    event_id: proposal.event_id,
    shared: proposal.shared,
    specimen_ids: proposal.wordings.flat_map(wording => wording.specimen_ids).sorted(),
    wordings: wording_views(proposal.wordings),
    uncertain: wording_views(proposal.uncertain),
  }
}

fn list_proposals(_: Curator, request: http.Request, search: Search) -> Page<ProposalView> {
  (entries, specimens) =
    db.snapshot(tx => (gazetteer_store.entries(edit tx), specimen_store.all_but_detached(edit tx)))
  request.compute(() => page_of(Gazetteer(entries), specimens, search))
}

fn page_of(gazetteer: Gazetteer, specimens: [Specimen], search: Search) -> Page<ProposalView> {
  (loose, events) = grouping.by_event(gazetteer, specimens)

  // Asking for one more shows whether there's another page.
  wanted = proposals.Wanted {
    after: search.after,
    limit: search.limit + 1,
    includes_uncertain: search.uncertain,
  }

  found = proposals.propose(gazetteer, loose, events, wanted)
  Page {
    items: found.first_items(search.limit).map(view_of),
    next: if found.size > search.limit { "{found[search.limit - 1].position}" } else { none },
  }
}
