// The routes for the gazetteer.
import error
import json { Json }
import server/db { Page, Tx }
import server/http { Created }
import server/verbs { Verbs }
import ./access { Curator, Reader }
import ./facts
import ./gazetteer { Entry }
import ./gazetteer_store { Record }
import ./revision { EventConflict }
import ./wire { Name, Paging }

pub fn add_routes(edit router: http.Router<Text>) {
  router.query("GET /gazetteer", list_entries)

  router.with(revises_catalog, group => {
    group.change("POST /gazetteer/:id/withdraw", withdraw_entry)

    // This has room for 5,000 of the longest entries, however their texts are escaped.
    group.with(http.Options { max_body: 64 << 20 }, large => {
      large.change("POST /gazetteer", add_entries)
    })
  })
}

// A change to the gazetteer reads the whole catalog.
const revises_catalog = http.Options { time_limit: 60s, cpu: 60s, memory: 1 << 30 }

data Search is http.Query { name: Text? = none }

data EntryView { id: Int, place: Text, within: Text?, same_as: Text? }
EntryView is Json { writes_null = true }

fn view_of(record: Record) -> EntryView {
  Entry { place, relation, other } = record.entry
  match relation {
    :within => EntryView { id: record.id, place, within: other, same_as: none }
    :same_as => EntryView { id: record.id, place, within: none, same_as: other }
  }
}

fn list_entries(_: Reader, edit tx: Tx, search: Search, paging: Paging) -> Page<EntryView> {
  page = gazetteer_store.page_of(edit tx, search.name, paging.page())
  Page { items: page.items.map(view_of), next: page.next }
}

type PlaceName = Name where facts.is_given(:place, it), "must name a place"

data NewEntry { place: PlaceName, within: PlaceName? = none, same_as: PlaceName? = none }
  where (within is none) != (same_as is none), "must have either within or same_as"

fn NewEntry.entry(self) -> Entry {
  if @within is some(other) { return Entry { place: @place, relation: :within, other } }
  Entry { place: @place, relation: :same_as, other: @same_as else panic("it has one of the two") }
}

type Batch = List<NewEntry> where 1 <= it.size <= 5_000, "must have 1 to 5,000 entries"

data NewEntries is Json { entries: Batch }
data Added is Json { entry_ids: List<Int> }

fn add_entries(curator: Curator, edit tx: Tx, sent: NewEntries) -> Created<Added> {
  entries = sent.entries.map(new => new.entry())
  entry_ids = gazetteer_store.add(edit tx, curator, entries) catch EventConflict(e) {
    fail refusal(e)
  }

  Created(Added { entry_ids })
}

data Withdrawal is Json { overrule: Bool = false }
data Withdrawn is Json { id: Int }

// The body may be left out.
fn withdraw_entry(
  curator: Curator,
  edit tx: Tx,
  id: Int,
  body: http.Body,
  sent: http.Later<Withdrawal>,
) -> Withdrawn {
  may_overrule = not body.bytes.is_empty() and sent.read().overrule
  gazetteer_store.withdraw(edit tx, curator, id, may_overrule) catch EventConflict(e) {
    fail refusal(e)
  }

  Withdrawn { id }
}

fn refusal(e: EventConflict) -> error.Error {
  (first, second) = (wire.described(e.conflict.first), wire.described(e.conflict.second))
  error.conflict(
    "in event {e.event_id}, the place of {first} would conflict with that of {second}",
    code: "incompatible",
  )
}
