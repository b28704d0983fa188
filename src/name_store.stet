// Loads and saves the shared records of collectors and places, each of which is just a name.
import sql
import server/db { Tx }
import server/row

// Returns the id of the record with exactly this name, which is added if there's none.
pub fn id_for<T: sql.Named>(edit tx: Tx, records: sql.Writable<T, sql.Everyone>, name: Str) -> Int {
  tx.one<Int>("select id from {records} where name = {name}") else row.required(
    tx.execute_one<Int>("insert into {records} (name) values ({name}) returning id")
  )
}
