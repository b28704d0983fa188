# From Labels to Collecting Trips

A natural history museum has thousands of specimens, and each one's label repeats its collector, place and date as plain text. This HTTP service finds the labels that appear to come from one outing, allowing for abbreviations and partial dates. A curator accepts them as a group, and can then correct their collector, place or date once for all of them. A researcher can list everything that was gathered on the outing, across departments. The data is kept in Postgres, and a label's text is never altered.

These words are used throughout:
- An **event** is one outing, with one place, and one date or range of dates. A longer trip is found by listing its collector's events.
- A **shared value** is an event's collector, place or date. The event's specimens **display** it, whatever their labels' wording is.
- An **exception** is a value that one specimen displays in place of the shared one, such as a second collector whom only its label names.
- Two values **fit**, or are compatible, if both could be true of one outing, as "June 1923" and "12.vi.1923" could. Otherwise they **conflict**. The dates and places in an event all have to fit one another, though its collectors may differ.
- A **proposal** is a group that the service suggests. A label is **uncertain** if it fits more than one group. It's then in none of them, and is listed beside each for the curator to decide.

## Running it
With Postgres 14 or later installed, this serves http://127.0.0.1:8080 on a development database:

    export ADMIN_TOKEN=$(openssl rand -hex 16)
    stet run

`stet release` builds it into out/. That build needs `DATABASE_URL` and `ADMIN_TOKEN`, and also reads `HOST`, `PORT` and `HOSTS`.

The examples below start from an empty database, and run in order. Their replies are laid out for reading, and `…` marks what's left out. In a second shell with the same `ADMIN_TOKEN`, first define this:

    api() { curl -s -X "$1" "127.0.0.1:8080$2" -H "Authorization: Bearer $ADMIN_TOKEN" --json "${3:-}"; echo; }

## From labels to an outing
**1. Import the labels.** The reply gives the new specimens' ids.

    api POST /imports '{"specimens": [
      {"department": "Botany", "catalog_number": "B-1", "taxon": "Lupinus latifolius",
       "label": {"collector": "John Smith", "place": "Mount Hood, Oregon", "date": "12 June 1923"}},
      {"department": "Entomology", "catalog_number": "E-7",
       "label": {"collector": "leg. J. Smith", "place": "Mt. Hood, Ore.", "date": "12.vi.1923"}},
      {"department": "Birds", "catalog_number": "A-3",
       "label": {"collector": "Smith & Jones", "place": "Mt. Hood", "date": "1923"}},
      {"department": "Botany", "catalog_number": "B-2",
       "label": {"collector": "John Smith", "place": "Mount Hood, Oregon", "date": "4 July 1923"}},
      {"department": "Entomology", "catalog_number": "E-8",
       "label": {"collector": "J. Smith", "place": "Mt. Hood, Ore.", "date": "4.vii.1923"}}]}'

```json
{"specimen_ids": [1, 2, 3, 4, 5]}
```

**2. See the proposals.** There's one for 12 June and one for 4 July, each with the shared values that it would have. Specimen 3 only says "1923", so it's uncertain in both.

    api GET /proposals

```json
{"items": [
  {"event_id": null,
   "shared": {"collector": "John Smith", "place": "Mount Hood, Oregon", "date": "12.vi.1923"},
   "specimen_ids": [1, 2], "wordings": […],
   "uncertain": [{"collector": "Smith & Jones", "place": "Mt. Hood", "date": "1923", "specimen_ids": [3]}]},
  {"event_id": null, "shared": {…, "date": "4.vii.1923"},
   "specimen_ids": [4, 5], "wordings": […],
   "uncertain": [{…, "specimen_ids": [3]}]}]}
```

`wordings` lists the different ways that the group's specimens put it. A proposal that has an `event_id` would join that event, and is accepted by `POST /events/:id/specimens`.

**3. Accept one.** Suppose that the field notes put specimen 3 on the June outing, so the curator includes it. The reply is the new event, and `date_read_as` shows how its date was understood.

    api POST /events '{"specimen_ids": [1, 2, 3]}'

```json
{"id": 1, "collector_id": 1, "collector": "John Smith", "place_id": 1, "place": "Mount Hood, Oregon",
 "date": "12.vi.1923", "date_read_as": ["1923-06-12"],
 "specimen_count": 3, "departments": ["Birds", "Botany", "Entomology"]}
```

**4. Correct it.** The first request renames the collector in every event that has him. The second changes the place of just this event.

    api PATCH /collectors/1 '{"name": "John A. Smith"}'
    api PATCH /events/1 '{"place": "Timberline, Mount Hood, Oregon"}'

**5. List the outing.** Each specimen displays the corrected values, and still has its label. Specimen 3 keeps its two collectors as an exception.

    api GET /events/1/specimens

```json
{"items": [
  {"id": 1, "department": "Botany", …},
  {"id": 2, "department": "Entomology", …,
   "collector": "John A. Smith", "place": "Timberline, Mount Hood, Oregon", "date": "12.vi.1923", …,
   "exceptions": [], …,
   "label": {"collector": "leg. J. Smith", "place": "Mt. Hood, Ore.", "date": "12.vi.1923"}},
  {"id": 3, "department": "Birds", …,
   "collector": "Smith & Jones", "place": "Timberline, Mount Hood, Oregon", "date": "12.vi.1923", …,
   "exceptions": ["collector"], …}]}
```

### Limits of proposals
- Accepting a proposal can choose another of its wordings than it showed, such as "Oregon, Salem" for "Salem, Oregon", or "12-13 June 1923" for "13-14 June 1923". To be sure of a value, send it with the `specimen_ids`.
- An uncertain label can drop out of every list. "Salem" in "June 1923" is uncertain between 12 and 13 June, but is listed with neither once each of those groups also has a label that only says "Oregon".
- A collector's number keeps an outing's specimens apart, so "J. Smith 1234" isn't proposed with "J. Smith 1235".
- A vague event or group takes one of two labels that conflict. If an event has "J. Smith", and there are labels for both John and Jane, the fuller one is proposed for it, or else the first that was cataloged. Once it's added, it displays "J. Smith". The order can likewise decide which of them joins a group of plain "Smith", and a label "J. Smith" that then fits just one group follows whoever is in it.

## Detaching a specimen, and overruling a label
If specimen 3 turns out not to belong, detach it. It keeps all that it displayed, and isn't proposed again until one of its values is changed. A curator can still group it by hand.

    api POST /specimens/3/detach

A label's date and place still **count** after they're corrected, so making a value vaguer doesn't let a conflicting specimen join it. A correction that contradicts the label **overrules** it, and it then stops counting. A `PATCH` to a specimen, an event or a place needs the flag `"overrule": true` to do that. So the first of these gets 409, and the second succeeds:

    api PATCH /specimens/3 '{"date": "1924"}'
    api PATCH /specimens/3 '{"date": "1924", "overrule": true}'

```json
{"error": "this would overrule the label of 1 specimen, so set overrule if that's meant: the date of specimen 3 is labeled \"1923\"",
 "code": "overrules_label"}
```

Any other refusal comes before that one. No flag is needed to correct a collector, to complete a value, to make one vaguer so that it still fits the label, or to change a value whose label is already overruled. Once a label counts again, it takes the flag to overrule it again.

### Limits of corrections
- The texts can't always tell a vaguer value from a contradiction. Correcting "summer 1923" to "1923" needs the flag, and so does "Salem, Oregon" to "Oregon, USA", unless the gazetteer (below) puts Oregon within the USA. The specimen can then be grouped with any from 1923, or from Oregon.
- Moving a comma needs no flag, so "West Virginia" can be corrected to "West, Virginia", and then grouped with "Virginia".

## Merging events
Here the July outing is accepted twice, as events 2 and 3. The merge moves event 3's specimens into event 2, and event 3 is gone.

    api POST /events '{"specimen_ids": [4]}'
    api POST /events '{"specimen_ids": [5]}'
    api POST /events/2/merge '{"event_id": 3}'

```json
{"id": 2, …, "date": "4 July 1923", …, "specimen_count": 2, "departments": ["Botany", "Entomology"]}
```

Event 2 keeps its collector, place and date, and takes event 3's for any that it doesn't know. A moved specimen keeps its exceptions, and whatever else it displayed that the shared values don't say becomes one.

A merge gets 409 if two dates or places would conflict, even ones that only a label still says. It never overrules a label, so first add an entry to the gazetteer, or correct or detach the specimen that the message names. For example, July can't be merged into June:

    api POST /events/1/merge '{"event_id": 2}'

```json
{"error": "the date of the event conflicts with that of specimen 4", "code": "incompatible"}
```

### Limits of merging
- A merge goes by what a specimen displayed, and doesn't check a collector against the label. So John Smith's specimen that displayed "J. Smith" can come to display "Jane Smith".
- A moved specimen leaves its collector's record. After an event of "Kimm" is merged into one of "Lee", correcting "Kimm" to "Kim" doesn't reach its specimens.
- A moved specimen can keep a date that nothing shows. One that's labeled "1923" and displayed "12 June 1923" keeps out a label of 13 June, even after the merged event is corrected to "1923".

## The gazetteer
"Salem, Marion Co., Oregon" and "USA: Ore., Salem" each have a part that the other lacks, so they conflict. In the gazetteer, curators can say where a place lies, and what else it's called:

    api POST /gazetteer '{"entries": [
      {"place": "Oregon", "within": "USA"},
      {"place": "Salem, Oregon", "within": "Marion Co."},
      {"place": "Ceylon", "same_as": "Sri Lanka"}]}'

```json
{"entry_ids": [1, 2, 3]}
```

A place that has or implies every part of an entry's `place` **implies** the parts of its `within`, and `same_as` works both ways. The first Salem now implies "USA", so it says all that the second does, and the two can be grouped. Lying in one region isn't enough, so Salem and Bend still conflict. Implied parts are never displayed, but they can be searched for. The first of these lists events 1 and 2, and the second withdraws the entry for Ceylon:

    api GET '/events?within=USA'
    api POST /gazetteer/3/withdraw

Adding or withdrawing gets 409 `incompatible` if it would put two places of an event in conflict. The message names the event and a specimen, which you can detach or correct first. A withdrawal that would overrule a label needs the flag, as a correction does.

Write an entry's `place` in full. It applies to the same words, and to their abbreviations in the built-in glossary, so one for "Oregon" applies to "OR". It doesn't apply to "Ore." until you add "Ore." same as "Oregon". One for "Mt. Hood" doesn't apply to "Mount Hood", nor one for "USA" to "United States".

With "Western Australia" same as "WA", a label's "WA" fits that name, and "Washington" still conflicts with it.

### Limits of the gazetteer
- **Entries are trusted.** "Salem" within "Oregon" applies to every Salem, even "Salem, Massachusetts". "Salem, Oregon" within "Marion Co." is the safer form.
- A label's own "WA" fits both of its names, and brings in the entries of both. So "Perth, WA" is listed within Washington too.
- So does a "WA" in an entry's `within`, so write that in full as well. With "Seattle" within "WA", and "WA" same as "Western Australia", Seattle is in Western Australia.
- An entry for "WA" applies to every name that's entered as the same as it.
- An abbreviation that comes by `same_as` matches just that abbreviation, even if the glossary gives it only one meaning. With "Leningrad" same as "St. Petersburg", it takes another entry to fit "Saint Petersburg".
- Any text of up to three letters counts as an abbreviation, so "Tokyo" and "Yedo" aren't joined by each being the same as "Edo". NOTES.md says when a longer one counts.

## Routes
Every route but `GET /healthz` takes a bearer token. A researcher reads, a curator also writes and sees proposals, and an admin also manages accounts. `ADMIN_TOKEN` is the first admin's token.

| Route | What it does |
|-|-|
| `POST /accounts` | Adds an account with a `name` and a `role`: `researcher`, `curator` or `admin` |
| `POST /accounts/:id/token` | Gives the account a new token, and ends its last one |
| `POST /specimens` | Catalogs one specimen, written as in an import |
| `POST /imports` | Catalogs up to 5,000 `specimens` in up to 16 MiB, all or none |
| `GET /specimens`, `/specimens/:id` | Shows displayed values, `exceptions` and the `label`. Filters: `department`, `catalog_number` |
| `PATCH /specimens/:id` | Corrects its `collector`, `place` or `date`. In an event that makes an exception, and a null removes one |
| `POST /specimens/:id/detach` | Takes it out of its event, or out of the proposals |
| `GET /proposals` | Lists groups. `?uncertain=true` adds those that would only be proposed with their uncertain labels |
| `POST /events` | Accepts any `specimen_ids` as an event, even just one. A `collector`, `place` or `date` replaces the proposed one |
| `POST /events/:id/specimens` | Adds `specimen_ids` to an event |
| `POST /events/:id/merge` | Moves all the specimens of the event `event_id` into this one, and removes that event |
| `PATCH /events/:id` | Corrects this event's `collector`, `place` or `date`. A null makes it unknown |
| `GET /events`, `/events/:id` | Shows events. Filters: `collector_id`, `place_id`, and `within` a place |
| `GET /events/:id/specimens` | Lists everything gathered on that outing. Filter: `department` |
| `GET /collectors`, `/places`, and each with `/:id` | Shows shared records. Filter: `name`, or part of one |
| `PATCH /collectors/:id`, `/places/:id` | Corrects the `name` for all of its events. If another record has that name, `"merge": true` joins the two |
| `POST /gazetteer` | Adds 1 to 5,000 `entries`, all or none, and gives their `entry_ids`. Each has a `place`, and either `within` or `same_as` |
| `GET /gazetteer` | Lists the entries. Filter: `name`, which is part of either text |
| `POST /gazetteer/:id/withdraw` | Removes an entry. It needs no body, unless that's `{"overrule": true}` |

A list has `items`, and if there are more, a `next` to pass as `after`. It also takes a `limit`, which for proposals is 1 to 100. A 409's `code` is `incompatible`, `already_grouped`, `number_taken`, `name_taken` or `overrules_label`. A write that's repeated with the same `idempotency-key` header is done once.

### Limits of lists
- A list ignores a filter that it doesn't have, so `GET /specimens?collector=Lee` lists every specimen.
- `within` goes by any part of a place, so "Oregon, Ohio" is listed within Oregon.

## Limits of reading
NOTES.md says how labels are read and compared. Some texts are misread, so look out for these before you accept a proposal.

Places:
- Only an "of" tells a direction from part of a name. "N Bend" is taken as the town of North Bend, and conflicts with "N of Bend" even if that's what it meant. After any number in the same part the "of" is ignored, so "5 mi north of Bend" fits "5 mi North Bend", and "Hwy 101 North Bend" fits "Hwy 101 north of Bend".
- "5 mi N. E. Portland" and "5 mi north East Portland" are taken as northeast of Portland, and never as north of East Portland. An "of" keeps the two directions apart.
- A comma between a digit and exactly three more always separates thousands, so "1,500" is 1500, and never one and a half.
- A final full stop shortens any word of up to four letters, so "Peru." fits "Perugia".
- "<", ">" and "?" are ignored, so ">2000 m" fits "<2000 m".
- "1⁄2" with the fraction slash fits "1-2", and "north-northeast" doesn't fit "NNE".

Dates:
- "12 June 19--" is taken for a year that ends in 19, and "12.--.1923" for December.
- "1911-12" is taken for December 1911, and "6-7.1923" and "1923-06/08" each for one day.
- "1923 [1932]" is taken for ten years.
- A date with a time, such as "1923-06-12 00:00:00", can't be read.

Collectors:
- A name that looks like a title or ends with a number can be taken for someone else. "J. Coll" fits "A. Jones", "DR Smith" fits "John Smith", and "Jones 12" fits "J. Smith 12".
- A final full stop shortens a name too, so "Lee." fits "Leeson".

## Speed
Proposals are worked out from the whole catalog on each request, and the time grows with the square of the number of different labels. In a build, 20,000 ungrouped specimens take 1 to 2 s. But 100,000 with about 50,000 different labels have taken from 25 s to 57 s, which is close to the timeout of 60 s. Past that the reply is 504, with no proposals. `stet run` can be many times slower.

With 5,000 entries, proposals take 1 to 1.8 times as long. It can be over twice if places lie more than about 12 regions deep. Each request that compares places reads the whole gazetteer, which takes about 10 ms at that size. Changing it checks the whole catalog, in under 1 s for 100,000 specimens in 2,000 events.

Merging two events of 2,500 specimens takes about 0.2 s, or 1 to 2 s with the longest labels. Two of 50,000 take about 4 s. Every two different wordings are compared, so an event with thousands of them for its place can be too slow to accept or merge.

## What's proved, and what's only tested
`stet prove` checks the proofs, and `stet test --scripts` runs the tests. The numbers below are those of the rules in NOTES.md.

The proofs have three gaps. They take as given whether two texts fit, and whether one says all that the other does, so a misread label gets past them, and an abbreviation counts as saying all that its word does. They say what holds if a request succeeds, and not that a good one is accepted. And they stop at the database, so they're about the specimens and events as those were loaded.

**Proved:**
- **Events (2, 12).** Accepting, adding to, correcting or merging an event drops no specimen. It leaves no two dates or places in conflict, whether they're displayed or still count from a label. Specimens that come together already displayed dates and places that fit, so a vague shared value hides no conflict.
- **Exceptions (3, 4).** A specimen in an event displays its exception, or else the shared value. Correcting or merging an event keeps its specimens' exceptions. Detaching a specimen keeps what it displays.
- **Proposals (2),** given that ids are unique. No specimen is proposed twice, or proposed while it's uncertain or in an event. A proposed or uncertain specimen's date and place fit those of the proposal's specimens, and those of the event that it would join.
- **The gazetteer (2, 11).** A change puts no two places of an event newly in conflict, and doesn't change any specimen's displayed values, exceptions or event.
- **Labels (7, 9),** after any series of steps, as src/series.stet takes a specimen through them. No step without the flag overrules a label, and for corrections and changes to the gazetteer that rule is checked on every call. A label that isn't contradicted still counts, or else a text that says all that it does. If the gazetteer stays the same, two specimens whose labels conflict are never grouped while each displays its label's exact text or something vaguer.
- **Overruling (8).** If a specimen displayed the exact text that counts for its label or something vaguer, a correction with the flag that contradicts both that text and the label overrules it. In an event this is proved only up to the point of saving.
- No text makes reading a label panic.

"Exact text or something vaguer" leaves out another wording of the same value, such as "12.vi.1923" for "12 June 1923". In an event, the specimen must also have joined with its label's exact text or something vaguer.

**Enforced:** the database refuses to alter or delete a label (1), or to put a specimen in two events (5). The compiler refuses a statement that writes to the catalog or the gazetteer without a curator (6).

**Only tested:**
- How names, places and dates are read and compared, which parts a place implies, and that two names which share an abbreviation stay apart (13).
- Which groups are proposed, with which shared values, that their collectors fit, and that accepting one succeeds. That includes which labels are uncertain, in any order of cataloging (14).
- Which values become exceptions, and what counts from a label that was reworded or abbreviated.
- That a good request isn't refused, which refusal a bad one gets, and that it changes nothing (10).
- That the routes load and save what the proofs assume. So it's only tested that a merge saves every specimen (12), that a corrected record shows on all of its specimens (4), and that correcting a place or the gazetteer checks every event.
- Lists and their pages, simultaneous requests, and who may call each route.
