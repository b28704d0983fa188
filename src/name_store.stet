// Loads and saves the shared records of collectors and places, each of which is just a name.
import error
import sql { Row }
import server/db { Page, Tx }
import server/row

pub data Record { id: Int, name: Text }
pub Record is Row

// With a `part`, only those whose name has it, in any case.
pub fn page_of<T: sql.Named>(
  edit tx: Tx,
  records: sql.Rows<T>,
  part: Str?,
  wanted: db.PageRequest,
) -> Page<Record> {
  var rows = records
  if part is some(text) {
    rows = rows.where("name ilike '%' || {db.escape_like(text)} || '%'")
  }

  tx.page<Record>(rows, "id", wanted)
}

// Returns the id of the record with exactly this name, which is added if there's none.
pub fn id_for<T: sql.Named>(edit tx: Tx, records: sql.Writable<T, sql.Everyone>, name: Str) -> Int {
  tx.one<Int>("select id from {records} where name = {name}") else row.required(
    tx.execute_one<Int>("insert into {records} (name) values ({name}) returning id")
  )
}

// Returns the record that then has the name. If another one already does, this fails, unless
// `may_merge` is set. Then `move_events` is given that one's id, and `record` is deleted.
pub fn rename<T: sql.Named>(
  edit tx: Tx,
  records: sql.Writable<T, sql.Everyone>,
  record: Record,
  name: Str,
  may_merge: Bool,
  move_events: fn(edit Tx, Int),
) -> Record {
  other = tx.one<Record>("select * from {records} where name = {name} and id <> {record.id}") else {
    tx.must_change("update {records} set name = {name} where id = {record.id}")
    return Record { id: record.id, name }
  }

  if not may_merge {
    fail error.conflict(
      "record {other.id} has that name, so set merge if they're the same",
      code: "name_taken",
    )
  }

  move_events(edit tx, other.id)
  tx.delete(records, record)
  other
}
