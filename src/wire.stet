// What several routes have in common: shapes of JSON, limits and refusals.
import error
import json { Json }
import unicode
import server/db { Page }
import server/http
import server/owned
import server/row_ids { Id }
import ./access { Specimens }
import ./conflicts { Conflict, Source }
import ./dates
import ./facts { Field }
import ./specimen { Specimen, Values }

pub const max_characters = 500

// Something that a curator types.
pub type Name = Text
  where is_name(it, max_characters), "must be 1 to 500 characters, with no space at either end"

pub fn is_name(text: Str, most: Int) -> Bool {
  1 <= text.char_count() <= most and unicode.trim(text) == text
}

// A PATCH's body. A value that's left out stays as it is, and a null removes it.
pub data Changes {
  collector: Name?? = none,
  place: Name?? = none,
  date: Name?? = none,
  overrule: Bool = false,
}

pub Changes is Json

pub fn Changes.applied_to(self, values: Values) -> Values {
  Values {
    collector: if @collector is some(new) { new } else { values.collector },
    place: if @place is some(new) { new } else { values.place },
    date: if @date is some(new) { new } else { values.date },
  }
}

// Reads a list's `after` and `limit` from the query string.
pub type Paging = owned.Wanted<500>

pub data SpecimenView {
  id: Id<Specimens>,
  department: Text,
  catalog_number: Text,
  taxon: Text?,
  collector: Text?,
  place: Text?,
  date: Text?,
  date_read_as: List<Text>,
  event_id: Int?,
  exceptions: List<Field>,
  is_detached: Bool,
  label: Values,
}

pub SpecimenView is Json { writes_null = true }
pub SpecimenView is row_ids.Searchable { skip label }

pub fn view_of(specimen: Specimen) -> SpecimenView {
  Values { collector, place, date } = specimen.displayed()
  SpecimenView {
    id: Id<Specimens>(specimen.id),
    department: specimen.department,
    catalog_number: specimen.catalog_number,
    taxon: specimen.taxon,
    collector,
    place,
    date_read_as: date_read_as(date),
    date,
    event_id: specimen.membership?.event_id,
    exceptions: Field.all.filter(field => specimen.membership?.exceptions.get(field) is not none),
    is_detached: specimen.is_detached,
    label: specimen.label,
  }
}

pub fn views_of(page: Page<Specimen>) -> Page<SpecimenView> {
  Page { items: page.items.map(view_of), next: page.next }
}

pub fn date_read_as(text: Str?) -> List<Text> {
  date = dates.read(text else return []) else return []
  date.iso()
}

// A label may say anything. But if a curator types a date that can't be read, it's probably a slip,
// unless it's a wording that's already there.
pub fn check_typed_date(typed: Text?, already_there: [Text?]) {
  if typed is some(text) and dates.read(text) is some(:unread(_)) and not already_there.has(typed) {
    fail error.with_field(error.bad_request("can't be read as a date"), "date")
  }
}

// The limits of a route that compares places. It reads the whole gazetteer, and a group may have
// thousands of specimens.
pub const compares_places = http.Options { max_body: 2 << 20, cpu: 10s, memory: 1 << 30 }

// Runs `check`, and turns a conflict into a 409 that says which specimens to look at.
pub fn refusing_conflicts<T: Owned>(check: fn() -> T fails Conflict | error.Error) -> T {
  check() catch Conflict(e) {
    fail error.conflict(
      "the {e.field} of {described(e.first)} conflicts with that of {described(e.second)}",
      code: "incompatible",
    )
  }
}

pub fn described(source: Source) -> error.Sentence {
  match source {
    :event => "the event"
    :specimen(id) => "specimen {id}"
  }
}

data Refusal is Json { error: Text, code: Text }

// As `http.json_errors`, but this fills in the message that quotes a label, which isn't logged.
pub fn json_errors(request: http.Request, e: error.Error) -> http.Response {
  if e.client_code() != "overrules_label" { return http.json_errors(request, e) }
  (sentence, values) = e.sentence() else panic("`overruling.check` gives it one")
  var message = sentence
  for (name, value) in values { message = message.replace("\{{name}}", value) }
  http.json(e.status, json.encode(Refusal { error: message, code: e.client_code() }))
}
