# From Labels to Collecting Trips

A specimen catalog, as an HTTP service on Postgres. It proposes groups of specimens whose labels appear to come from one collecting event, allowing for abbreviations and partial dates. A curator accepts a group, which creates shared collector, place and event records that are corrected in one place. Each specimen keeps its exceptions and its label's wording, and researchers can list an outing across departments.

## Running it
With Postgres 14 or later installed, this serves http://127.0.0.1:8080 on a development database:

    export ADMIN_TOKEN=$(openssl rand -hex 16)
    stet run

`stet release` builds it into out/. That build needs `DATABASE_URL` and `ADMIN_TOKEN`, and also reads `HOST`, `PORT` and `HOSTS`.

In a shell with the same `ADMIN_TOKEN`:

    api() { curl -s -X "$1" "127.0.0.1:8080$2" -H "Authorization: Bearer $ADMIN_TOKEN" --json "${3:-}"; echo; }

    api POST /imports '{"specimens": [
      {"department": "Botany", "catalog_number": "B-1", "taxon": "Lupinus latifolius",
       "label": {"collector": "John Smith", "place": "Mount Hood, Oregon", "date": "June 1923"}},
      {"department": "Entomology", "catalog_number": "E-7",
       "label": {"collector": "leg. J. Smith", "place": "Mt. Hood, Ore.", "date": "12.vi.1923"}},
      {"department": "Birds", "catalog_number": "A-3",
       "label": {"collector": "Smith & Jones", "place": "Mt. Hood", "date": "1923"}}]}'
    api GET /proposals
    api POST /events '{"specimen_ids": [1, 2, 3]}'
    api PATCH /collectors/1 '{"name": "John A. Smith"}'
    api POST /specimens/3/detach
    api PATCH /specimens/3 '{"date": "1924", "overrule": true}'
    api GET /events/1/specimens

## Routes
Every route but `GET /healthz` takes a bearer token. A researcher reads, a curator also writes and sees proposals, and an admin also manages accounts.

| Route | What it does |
|-|-|
| `POST /accounts` | Adds an account with a `name` and a `role`: `researcher`, `curator` or `admin` |
| `POST /accounts/:id/token` | Gives the account a new token, and ends its last one |
| `POST /specimens` | Catalogs a specimen, as in the example |
| `POST /imports` | Catalogs up to 5,000 `specimens` in up to 16 MiB, all or none |
| `GET /specimens`, `/specimens/:id` | Shows displayed values, `exceptions` and the `label`. Filters: `department`, `catalog_number` |
| `PATCH /specimens/:id` | Corrects its `collector`, `place` or `date`. In an event that makes an exception, and a null removes one |
| `POST /specimens/:id/detach` | Takes it out of its event, or out of the proposals |
| `GET /proposals` | Lists groups. One with an `event_id` would join that event. `uncertain` has the labels that fit another group too |
| `POST /events` | Accepts any `specimen_ids` as an event. A `collector`, `place` or `date` replaces the proposed one |
| `POST /events/:id/specimens` | Adds `specimen_ids` to an event |
| `POST /events/:id/merge` | Moves all the specimens of the event `event_id` into this one, and removes that event |
| `PATCH /events/:id` | Corrects this event's `collector`, `place` or `date`. A null makes it unknown |
| `GET /events`, `/events/:id` | Shows events. Filters: `collector_id`, `place_id`, and `within` a place |
| `GET /events/:id/specimens` | Lists everything gathered on that outing. Filter: `department` |
| `GET /collectors`, `/places`, and each with `/:id` | Shows shared records. Filter: `name`, or part of one |
| `PATCH /collectors/:id`, `/places/:id` | Corrects the `name` for all of its events. If another record has that name, `"merge": true` joins the two |
| `POST /gazetteer` | Adds 1 to 5,000 `entries`, all or none, and gives their `entry_ids`. Each has a `place`, and either `within` or `same_as` |
| `GET /gazetteer` | Lists the entries. Filter: `name`, which is part of either text |
| `POST /gazetteer/:id/withdraw` | Removes an entry. It needs no body, unless that's `{"overrule": true}` |

A list has `items`, and a `next` to pass as `after`. It also takes a `limit`. It ignores a filter that it doesn't have, so `GET /specimens?collector=Lee` lists every specimen. A 409's `code` is `incompatible`, `already_grouped`, `number_taken`, `name_taken` or `overrules_label`. A write that's repeated with the same `idempotency-key` header is done once. NOTES.md says how labels are read and compared, and when one still counts after a correction.

### Overruling a label
A label's date and place still count after they're corrected, unless the correction contradicts them. A `PATCH` to a specimen, an event or a place that would do that needs `"overrule": true` in its body. Without it the reply is 409 `overrules_label`, which says how many specimens' labels are at stake and quotes one, and nothing changes. Any other refusal comes first.

The texts can't always tell a vaguer value from a contradiction, so correcting "summer 1923" to "1923" needs the flag too, and so does "Salem, Oregon" to "Oregon, USA", unless an entry puts Oregon within the USA. The specimen can then be grouped with any from 1923, or from Oregon.

No flag is needed to correct a collector, to complete a value, to make one vaguer so that it still fits the label, or to change a value whose label is already overruled. Once a label counts again, it takes the flag to overrule it again.

### Merging events
If one outing was accepted twice, this moves event 7's specimens into event 1, and event 7 is gone:

    api POST /events/1/merge '{"event_id": 7}'

Event 1 keeps its collector, place and date, and takes event 7's for any that it doesn't know. A moved specimen keeps its exceptions, and whatever else it displayed that the shared values don't say becomes one.

A merge gets 409 `incompatible` if two known dates or places would conflict, even ones that only a label still says. It never overrules a label, so first add an entry to the gazetteer, or correct or detach the specimen that the message names.

### The gazetteer
"Salem, Marion Co., Oregon" and "USA: Ore., Salem" each have a part that the other lacks, so they conflict. Curators can say where a place lies, and what else it's called:

    api POST /gazetteer '{"entries": [
      {"place": "Oregon", "within": "USA"},
      {"place": "Salem, Oregon", "within": "Marion Co."},
      {"place": "Ceylon", "same_as": "Sri Lanka"}]}'
    api GET '/events?within=USA'
    api POST /gazetteer/3/withdraw

The first label now implies "USA", so it says all that the second does, and the two can be grouped. Lying in one region isn't enough, so Salem and Bend still conflict. Implied parts are never displayed.

**Entries are trusted.** "Salem" within "Oregon" applies to every Salem, even "Salem, Massachusetts". "Salem, Oregon" within "Marion Co." is the safer form.

Write an entry's `place` in full. It applies to the same words and to the glossary's abbreviations of them, so one for "Oregon" applies to "OR". It doesn't apply to "Ore." until you add "Ore." same as "Oregon", and one for "Mt. Hood" doesn't apply to "Mount Hood", nor one for "USA" to "United States".

With "Western Australia" same as "WA", a label's "WA" fits it, and "Washington" still conflicts with it. That has limits:
- A label's own "WA" fits both, and brings in the entries of both. So "Perth, WA" is listed within Washington too.
- So does the "WA" in "Perth" within "WA", so write a `within` in full as well. And an entry for "WA" applies to every name that's entered as the same as it.
- The abbreviation is never spelled out, even if it has just one meaning. With "Leningrad" same as "St. Petersburg", it takes another entry to fit "Saint Petersburg".
- Any text of up to three letters counts as an abbreviation, so "Tokyo" and "Yedo" aren't joined by each being the same as "Edo". A longer one only counts if its letters come from the name.

Adding or withdrawing gets 409 `incompatible` if it would put two known places of an event in conflict. The message names the event and a specimen, which you can detach or correct first. A withdrawal that would overrule a label needs the flag, as a correction does.

### Limits of reading
"5 mi N. E. Portland" is taken as northeast of Portland, and never as north of East Portland. So is "5 mi north East Portland". An "of" keeps the two apart.

A text can't always say whether a direction is part of a name, so only an "of" decides. "N Bend" is taken as the town of North Bend, and conflicts with "N of Bend" even if that's what it meant. After any number in the same part, the "of" is ignored. So "5 mi north of Bend" fits "5 mi North Bend", and "Hwy 101 North Bend" fits "Hwy 101 north of Bend".

In a place, "1,500" is always 1500, and never one and a half.

Reviews found these too, and REVIEWS.md has an input for each. Look out for them before you accept a proposal:
- A final full stop shortens a word of up to four letters, so "Peru." fits "Perugia", and "Lee." fits "Leeson".
- In a place, "<", ">" and "?" are ignored, so ">2000 m" fits "<2000 m". "1⁄2" with the fraction slash fits "1-2", and "north-northeast" doesn't fit "NNE".
- Some dates are misread. "12 June 19--" is taken for a year that ends in 19, "12.--.1923" and "1911-12" for December, "6-7.1923" and "1923-06/08" for one day, and "1923 [1932]" for ten years. A date with a time can't be read.
- "J. Coll", "DR Smith" and "Jones 12" can be taken for other people. A collector's number, as in "J. Smith 1234", keeps an outing's specimens from being proposed together.
- Accepting a proposal can choose another of its wordings than it showed, and an uncertain label can drop out of every list.
- A merge goes by what a specimen displayed, so John's that displayed "J. Smith" can come to display "Jane Smith". A moved specimen also leaves its collector's record, and can keep a date known that nothing shows.
- Moving a comma needs no flag, so "West Virginia" can be corrected to "West, Virginia" and grouped with "Virginia".
- `within` goes by any part of a place, so "Oregon, Ohio" is listed within Oregon.

### Speed
Proposals are worked out from the whole catalog on each request, and the time grows with the square of the number of different labels. In a build, 20,000 ungrouped specimens take 1 to 2 s. But 100,000 with about 50,000 different labels have taken from 25 s to 57 s, which is close to the timeout of 60 s. Past that the reply is 504, with no proposals. `stet run` can be many times slower.

With 5,000 entries, proposals take 1 to 1.8 times as long. It can be over twice if places lie more than about 12 regions deep. Each request that compares places reads the whole gazetteer, which takes about 10 ms at that size. Changing it checks the whole catalog, in under 1 s for 100,000 specimens in 2,000 events.

Merging two events of 2,500 specimens takes about 0.2 s, or 1 to 2 s with the longest labels. Two of 50,000 take about 4 s. Every two different wordings are compared, so an event with thousands of them for its place can be too slow to accept or merge.

## What's proved, and what's only tested
The numbers are those of the rules in NOTES.md. The proofs hold under any gazetteer, and they share three gaps:
- They take as given how a text is read, what a place implies, and so whether two texts are compatible or one says all that the other does. An abbreviation counts as saying all that its word does. Two places or dates that are wrongly taken as compatible get past all of them.
- They say what holds if a request succeeds. That a good request isn't refused is only tested.
- They stop at the database, since a proof can't see what a statement does.

**Proved of events (2, 3, 4):**
- Accepting a group, adding to an event or correcting it drops no specimen, and leaves no two dates or places of the event in conflict. That covers what each specimen displays, and what still counts from its label. Collectors may differ.
- The shared values can't hide a conflict. Specimens that join together already had dates and places that were compatible with each other's, and with those that the event's specimens displayed. They were loaded as being in no event.
- Detaching leaves a specimen's displayed values and its label as they were.
- A specimen in an event displays its exception if it has one, and otherwise the shared value.
- Correcting an event leaves its specimens' exceptions and labels' text as they were. It changes nothing else about a specimen whose displayed date and place stay the same.
- Changing one specimen's exceptions leaves the shared values and the other specimens as they were.

**Proved of merging events (2, 13),** for the two events as they were loaded:
- The merged event has no two dates or places in conflict, and has every specimen of both and no other. Each keeps its exceptions, and one that didn't move gains none.
- Each known date or place of a specimen in one event was compatible with those of every specimen in the other.
- The event keeps each shared value that it knew, and takes any other that the other event knew.
- A moved specimen displays all that it did before, though perhaps reworded, abbreviated or with more detail. A collector isn't checked against the label, so John Smith's specimen that displayed "J. Smith" can come to display "Jane Smith".

**Proved of proposals (2),** given that no two specimens have the same id:
- No two specimens of a proposal conflict in date or place, whether that's displayed or known from a label. None of them conflicts with the event that it would join, or with any specimen there. The same holds of each uncertain specimen, taken by itself.
- No specimen is in two proposals or twice in one, and an uncertain one is in none. One that's in an event is never proposed.

**Proved of changing the gazetteer (11, 12),** for the events and specimens that the check is given:
- A change puts no two known places of an event newly in conflict. So an event that had no conflict has none afterwards.
- All that it changes about a specimen is what's known of its label's place.

**Proved of labels' dates and places (7, 9),** after any series of corrections, joinings, detachings, merges and changes to the gazetteer, as src/series.stet takes a specimen through them:
- A step without the flag never overrules a label: if it counted, something is still known from it when the specimen is next loaded. For corrections and changes to the gazetteer, the rule is checked on every call.
- Unless a label is contradicted, either it counts, or a text that says all that it does. It can be contradicted by what the specimen displays, or by the value that the specimen joined its event with, while that's still known.
- While a specimen displays its label's exact text or something vaguer, the label counts as it's written. So two such specimens are never grouped if their labels conflict. This is proved only for a series in which the gazetteer stays the same.
- Being accepted or added to an event doesn't change what's known from a label.
- Detaching a specimen overrules nothing, and nor does correcting just the collector of one that's in no event.

**Proved of overruling (8),** if the specimen displayed the exact text that counts for its label, or something vaguer:
- With the flag, a correction that contradicts both that text and the label overrules the label.
- A correction that only says less than that text doesn't, as when "Salem" became "Salem, Oregon" and then "Oregon".

"Exact text or something vaguer" leaves out another wording of the same value, such as "12.vi.1923" for "12 June 1923", or "Miss." for "Missouri". In an event, the specimen must also have joined with its label's exact text or something vaguer, and after a merge that goes by what it displayed in the other event. Overruling in an event is proved only up to the point of saving.

It's also proved that no text makes reading a label panic.

**Enforced by the database (1, 5):** a label can't be altered or deleted, and a specimen is in at most one event.

**Enforced by the compiler (6):** a statement that writes to the catalog needs a curator, and only event_store.stet can write to events and places. The gazetteer needs a curator too, and only gazetteer_store.stet can write to it.

**Only tested:**
- Reading and comparing names, places and dates. That includes which parts a place implies, which is compared with a plain model, and that a new entry doesn't make two compatible places conflict. It can if an abbreviation could be several implied parts, as NOTES.md says.
- That two names which share an abbreviation stay apart (15). Each way to enter them is tried, for ten kinds of abbreviation.
- That an abbreviated label which fits two conflicting groups is uncertain in both, in any order (16). Generated catalogs are checked against tables of what each text means.
- That a change to the gazetteer checks every event and label, and which refusal it gets. Generated requests, and every series of steps on one specimen with three entries, are compared with a plain model.
- The gazetteer's ids, its list, and `within`.
- That the routes load and save what src/series.stet says. Generated requests compare the two after each step, and check the rules against tables of what each text means.
- What counts as known from a label, and what overrules it, in other cases, as when it's reworded or abbreviated, or the fuller place that it joined is made vaguer. That includes keeping "Missouri" apart from "Mississippi" once it's corrected to "Miss.". Every series of steps on one specimen is tried, with a few dates and places.
- That the flag is asked for only when a label would be overruled, what that refusal says, that any other comes first, and that a refused correction or change to the gazetteer changes nothing (10).
- That a specimen's collector fits the others in its proposal, and those in its event.
- That a specimen which joins an event keeps what the shared values don't say, and its spelled-out collector if another's conflicts with that.
- That anything is proposed at all, which groups are, with which shared values, and that accepting one succeeds. Also a reply's `wordings` and `uncertain` lists, and its pages.
- That a merge is refused only for a conflict, which values become exceptions, and what's known of its specimens afterwards. Generated requests compare its refusals and exceptions with a plain model.
- That a merge saves every specimen, even beside other requests (13), and is done whole or not at all (14).
- That a renamed or merged record shows on all of its specimens, and that correcting a place checks all of its events.
- That an event lists all of its specimens, simultaneous requests, and who may call each route.
