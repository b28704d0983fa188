// Gazetteers for tests.
import ./gazetteer { Entry, Gazetteer, Relation }

pub fn no_entries() -> Gazetteer { Gazetteer([]) }

// Reads entries such as "Oregon < USA | Ceylon = Sri Lanka".
pub fn entries_of(written: Str) -> List<Entry> {
  written.split('|').filter(each => not each.is_blank()).map(each => {
    (mark, relation) = if each.has('<') { ("<", Relation.within) } else { ("=", Relation.same_as) }
    (place, other) = each.cut_text(mark)
    Entry { place: place.trim(), relation, other: (other else panic("it has a mark")).trim() }
  })
}
