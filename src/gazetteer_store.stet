// Loads and saves the gazetteer's entries. Each change to them is checked against the whole
// catalog.
import sql { Row }
import server/db { Page, Tx }
import ./access { Curator }
import ./gazetteer { Entry, Gazetteer }
import ./overruling { Overruled }
import ./revision
import ./specimen_store { Alike }

pub data Record { id: Int, entry: Entry }
pub Record is Row

fn records(edit tx: Tx) -> List<Record> {
  tx.all<Record>("select * from {access.entries()} order by id")
}

pub fn entries(edit tx: Tx) -> List<Entry> { records(edit tx).map(record => record.entry) }

// A change that compares places loads this in its own transaction, so that it can't commit
// alongside a change to the gazetteer that it didn't see.
pub fn load(edit tx: Tx) -> Gazetteer { Gazetteer(entries(edit tx)) }

// With a `part`, only those that have it in either text, in any case.
pub fn page_of(edit tx: Tx, part: Str?, wanted: db.PageRequest) -> Page<Record> {
  var rows = access.entries()
  if part is some(text) {
    pattern = "%{db.escape_like(text)}%"
    rows = rows.where("place ilike {pattern} or other ilike {pattern}")
  }

  tx.page<Record>(rows, "id", wanted)
}

// Returns the entries' ids, in order. One that's already there keeps its id. Fails with an
// EventConflict.
pub fn add(edit tx: Tx, curator: Curator, sent: [Entry]) -> List<Int> {
  before = entries(edit tx)
  var seen = Set.of(before)
  new = sent.filter(entry => seen.add(entry))
  _ = tx.insert_all(access.entries_for(curator), new)
  ids = Map.of(records(edit tx), record => (record.entry, record.id))
  revise_catalog(edit tx, curator, before, may_overrule: false)
  sent.map(entry => ids.get(entry) else panic("it was just added"))
}

// Fails with 404 if there's no such entry, or with an EventConflict.
pub fn withdraw(edit tx: Tx, curator: Curator, id: Int, may_overrule: Bool) {
  before = entries(edit tx)
  tx.must_change("delete from {access.entries_for(curator)} where id = {id}")
  revise_catalog(edit tx, curator, before, may_overrule)
}

// Call this once the entries have been changed from `before`, which failing rolls back.
fn revise_catalog(edit tx: Tx, curator: Curator, before: [Entry], may_overrule: Bool) {
  (was, now) = (Gazetteer(before), load(edit tx))
  var overruled = List<Overruled>()
  for batch in in_batches(specimen_store.alike_in_place(edit tx)) {
    // One specimen stands for all that are like it.
    alike = Map.of(batch, each => (each.ids[0], each.ids))
    specimens = specimen_store.find_specimens(edit tx, alike.keys())
    revised = revision.revise(was, now, specimens)
    for at, each in revised {
      ids = alike.get(each.id) else panic("it was asked for")
      if each != specimens[at] {
        specimen_store.save_known_place(edit tx, curator, ids, each.last_known.place)
      }

      if overruling.by_revision(was, now, specimens[at], each) is some(label) {
        overruled.append(ids.map(specimen_id => Overruled { ..label, specimen_id }))
      }
    }
  }

  overruling.check(overruled.sorted_by(label => label.specimen_id), may_overrule)
}

// The database ends a transaction that computes for 3 s between two statements.
const batch_size = 200

// An event is never split between two batches.
fn in_batches(listed: [Alike]) -> List<List<Alike>> {
  var batches = List<List<Alike>>(), batch = List<Alike>()
  for each in listed {
    is_apart = each.event_id is none or each.event_id != batch.last()?.event_id
    if batch.size >= batch_size and is_apart { batches.push(replace(edit batch, [])) }
    batch.push(each)
  }

  batches + [batch]
}
