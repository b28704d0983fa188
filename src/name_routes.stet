// The routes for the shared records of collectors and places.
import error
import json { Json }
import server/db { Page, Tx }
import server/http
import server/row_ids { Id }
import server/verbs { Verbs }
import ./access { Collectors, Curator, Places, Reader }
import ./event_store
import ./gazetteer_store
import ./name_store { Record }
import ./wire { Name, Paging }

pub fn add_routes(edit router: http.Router<Text>) {
  router.query("GET /collectors", list_collectors)
  router.query("GET /collectors/:id", show_collector)
  router.change("PATCH /collectors/:id", correct_collector)
  router.query("GET /places", list_places)
  router.query("GET /places/:id", show_place)
  router.with(wire.compares_places, group => group.change("PATCH /places/:id", correct_place))
}

data Search is http.Query { name: Text? = none }

// Correcting a collector never overrules a label, so `overrule` makes no difference there.
data Correction is Json { name: Name, merge: Bool = false, overrule: Bool = false }

data CollectorView is Json { id: Id<Collectors>, name: Text }

fn collector_view(record: Record) -> CollectorView {
  CollectorView { id: Id<Collectors>(record.id), name: record.name }
}

fn list_collectors(_: Reader, edit tx: Tx, search: Search, paging: Paging) -> Page<CollectorView> {
  page = name_store.page_of(edit tx, access.collectors(), search.name, paging.page())
  Page { items: page.items.map(collector_view), next: page.next }
}

fn show_collector(_: Reader, edit tx: Tx, id: Int) -> CollectorView {
  collector_view(error.found(tx.find<Record>(access.collectors(), id)))
}

fn correct_collector(curator: Curator, edit tx: Tx, id: Int, new: Correction) -> CollectorView {
  collector = error.found(tx.find<Record>(access.collectors(), id))
  collector_view(event_store.rename_collector(edit tx, curator, collector, new.name, new.merge))
}

data PlaceView is Json { id: Id<Places>, name: Text }

fn place_view(record: Record) -> PlaceView {
  PlaceView { id: Id<Places>(record.id), name: record.name }
}

fn list_places(_: Reader, edit tx: Tx, search: Search, paging: Paging) -> Page<PlaceView> {
  page = name_store.page_of(edit tx, access.places(), search.name, paging.page())
  Page { items: page.items.map(place_view), next: page.next }
}

fn show_place(_: Reader, edit tx: Tx, id: Int) -> PlaceView {
  place_view(error.found(tx.find<Record>(access.places(), id)))
}

fn correct_place(curator: Curator, edit tx: Tx, id: Int, new: Correction) -> PlaceView {
  place = error.found(tx.find<Record>(access.places(), id))
  gazetteer = gazetteer_store.load(edit tx)
  place_view(
    wire.refusing_conflicts(
      () => event_store.rename_place(
        edit tx,
        curator,
        gazetteer,
        place,
        new.name,
        new.merge,
        new.overrule,
      )
    )
  )
}
