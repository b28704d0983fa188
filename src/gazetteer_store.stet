// Loads and saves the gazetteer's entries.
import server/db { Tx }
import ./access
import ./gazetteer { Entry, Gazetteer }

pub fn entries(edit tx: Tx) -> List<Entry> {
  tx.all<Entry>("select * from {access.entries()} order by id")
}

// A change that compares places loads this in its own transaction, so that it can't commit
// alongside a change to the gazetteer that it didn't see.
pub fn load(edit tx: Tx) -> Gazetteer { Gazetteer(entries(edit tx)) }
