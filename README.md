# From Labels to Collecting Trips

A specimen catalog, as an HTTP service on Postgres. It proposes groups of specimens whose labels appear to come from one collecting event, allowing for abbreviations and partial dates. A curator accepts a group, which creates shared collector, place and event records that are corrected in one place. Each specimen keeps its exceptions and its label's wording, and researchers can list an outing across departments.

## Running it
With Postgres 14 or later installed, this serves http://127.0.0.1:8080 on a development database:

    export ADMIN_TOKEN=$(openssl rand -hex 16)
    stet run

`stet release` builds it into out/. That build needs `DATABASE_URL` and `ADMIN_TOKEN`, and also reads `HOST`, `PORT` and `HOSTS`.

In a shell with the same `ADMIN_TOKEN`:

    api() { curl -s -X "$1" "127.0.0.1:8080$2" -H "Authorization: Bearer $ADMIN_TOKEN" --json "${3:-}"; echo; }

    api POST /imports '{"specimens": [
      {"department": "Botany", "catalog_number": "B-1", "taxon": "Lupinus latifolius",
       "label": {"collector": "John Smith", "place": "Mount Hood, Oregon", "date": "June 1923"}},
      {"department": "Entomology", "catalog_number": "E-7",
       "label": {"collector": "leg. J. Smith", "place": "Mt. Hood, Ore.", "date": "12.vi.1923"}},
      {"department": "Birds", "catalog_number": "A-3",
       "label": {"collector": "Smith & Jones", "place": "Mt. Hood", "date": "1923"}}]}'
    api GET /proposals
    api POST /events '{"specimen_ids": [1, 2, 3]}'
    api PATCH /collectors/1 '{"name": "John A. Smith"}'
    api POST /specimens/3/detach
    api GET /events/1/specimens

## Routes
Every route but `GET /healthz` takes a bearer token. A researcher reads, a curator also writes and sees proposals, and an admin also manages accounts.

| Route | What it does |
|-|-|
| `POST /accounts` | Adds an account with a `name` and a `role`: `researcher`, `curator` or `admin` |
| `POST /accounts/:id/token` | Gives the account a new token, and ends its last one |
| `POST /specimens` | Catalogs a specimen, as in the example |
| `POST /imports` | Catalogs up to 5,000 `specimens` in up to 16 MiB, all or none |
| `GET /specimens`, `/specimens/:id` | Shows displayed values, `exceptions` and the `label`. Filters: `department`, `catalog_number` |
| `PATCH /specimens/:id` | Corrects its `collector`, `place` or `date`. In an event that makes an exception, and a null removes one |
| `POST /specimens/:id/detach` | Takes it out of its event, or out of the proposals |
| `GET /proposals` | Lists groups. One with an `event_id` would join that event. `uncertain` has the labels that fit another group too |
| `POST /events` | Accepts any `specimen_ids` as an event. A `collector`, `place` or `date` replaces the proposed one |
| `POST /events/:id/specimens` | Adds `specimen_ids` to an event |
| `PATCH /events/:id` | Corrects this event's `collector`, `place` or `date`. A null makes it unknown |
| `GET /events`, `/events/:id` | Shows events. Filters: `collector_id`, `place_id` |
| `GET /events/:id/specimens` | Lists everything gathered on that outing. Filter: `department` |
| `GET /collectors`, `/places`, and each with `/:id` | Shows shared records. Filter: `name`, or part of one |
| `PATCH /collectors/:id`, `/places/:id` | Corrects the `name` for all of its events. If another record has that name, `"merge": true` joins the two |

A list has `items`, and a `next` to pass as `after`. It also takes a `limit`. A 409's `code` is `incompatible`, `already_grouped`, `number_taken` or `name_taken`. A write that's repeated with the same `idempotency-key` header is done once. NOTES.md says how labels are read and compared, and when one still counts after a correction.

Proposals are worked out from the whole catalog on each request. That takes about 1 s for 20,000 ungrouped specimens, and about 20 s for 100,000.

## What's proved, and what's only tested
**Proved,** taking as given how a text is read and whether two texts are compatible:
- Every change that passes the group check leaves each two of the event's specimens displaying compatible dates and places. The check runs on every such change, and it passes exactly when all the values that count as known are compatible.
- Specimens that are accepted together were compatible with each other beforehand, and with what the event's specimens displayed, whatever shared values are chosen.
- In a group that passes the check, what counts as known from each label is compatible with that of every other, and with what each specimen displays. Joining doesn't change what counts.
- When a correction leaves a specimen displaying less than its label, without contradicting it, the label's value counts as known. In an event, that's proved for a specimen that joined with its label's value or less.
- Contradicting a label that's displayed as it's written overrules it. In an event, that's proved for a specimen that joined that way.
- No two wordings in a cluster, which is what a proposal is made from, conflict in date or place, whether that's displayed or known from a label.
- Detaching leaves a specimen's displayed values and its label as they were.
- A specimen in an event displays its exception if it has one, and otherwise the shared value. Correcting an event leaves its specimens' exceptions as they were.

**Enforced by the database:** a label can't be altered or deleted, and a specimen is in at most one event.

**Only tested:** reading and comparing names, places and dates; that every correction and proposal goes by those rules for labels; what counts as known from a label in other cases, as when it's completed, abbreviated or restored, or its specimen is loaded or detached; which groups are proposed, and with which shared values; loading and saving, so also that the proved rules survive the trip to the database; that correcting a place checks all of its events; simultaneous requests; and who may call each route.
