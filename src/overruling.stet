// Rule 9. Finds the labels that a change overrules, and refuses it unless the curator meant that.
import error
import ./facts { Field }
import ./gazetteer { Gazetteer }
import ./grouping { Group }
import ./labels { Label }
import ./specimen { Specimen }

// One specimen's label. If both of its values are overruled, this has the first.
pub data Overruled { specimen_id: Int, field: Field, text: Text }

fn between(specimen_id: Int, was: Label, now: Label) -> Overruled? {
  claim (result is none) == was.is_kept_in(now)

  field =
    try [Field.place, :date].first_where(each => now.known.get(each) is none and was.counts(each))
  Overruled { specimen_id, field, text: was.written.get(field) else panic("it counted") }
}

pub fn in_specimen(gazetteer: Gazetteer, was: Specimen, now: Specimen) -> List<Overruled> {
  claim result.is_empty() == was.read_label(gazetteer).is_kept_in(now.read_label(gazetteer))

  [between(was.id, was.read_label(gazetteer), now.read_label(gazetteer)) else return []]
}

// `revised` is the specimen once the gazetteer has changed from `was` to `now`.
pub fn by_revision(
  was: Gazetteer,
  now: Gazetteer,
  found: Specimen,
  revised: Specimen,
) -> Overruled? {
  claim (result is none) == found.read_label(was).is_kept_in(revised.read_label(now))

  between(found.id, found.read_label(was), revised.read_label(now))
}

pub fn in_event(was: Group, now: Group) -> List<Overruled> {
  proved require now.members.size >= was.members.size
  claim result.is_empty()
    == every at, member in was.members { member.label.is_kept_in(now.members[at].label) }

  var found = List<Overruled>()
  for at, member in was.members {
    if between(member.id, member.label, now.members[at].label) is some(each) { found.push(each) }
  }

  found
}

// Call this after a change's last write, which failing rolls back. Any other refusal has to come
// first, and some are the database's.
pub fn check(overruled: [Overruled], may_overrule: Bool) {
  claim succeeds == (may_overrule or overruled.is_empty())

  if may_overrule { return }
  first = overruled.first() else return
  labels = if overruled.size == 1 {
    "label of 1 specimen"
  } else {
    "labels of {overruled.size} specimens"
  }

  fail error.with_sentence(
    error.conflict("this would overrule a label", code: "overrules_label"),
    `this would overrule the {labels}, so set overrule if that's meant: the {field} of specimen {id} is labeled "{text}"`,
    [
      ("labels", labels),
      ("field", "{first.field}"),
      ("id", "{first.specimen_id}"),
      ("text", first.text),  // This is filled in last, since it may have braces of its own.
    ],
  )
}
