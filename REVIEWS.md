# Reviews

## 2027-01-09, at 897452b
Tried on the built server, with Postgres:
- About 100 pairs of odd places, dates and collectors, and entries that use abbreviations.
- 244 random series of 50 requests that accept, add, merge, correct, detach and change the gazetteer. None lost a specimen or left an event in conflict, and no refusal changed what's displayed.
- 60 races of four merges, two additions and a correction. A merge repeated with its key, also after a restart. Each writing route as a stranger and as a researcher. Malformed ids, queries and bodies. All were right.
- Events of 20,000 specimens, 5,000 entries, a place with 5,000 events, and catalogs of up to 100,000.

Each case below starts from an empty catalog and gazetteer. A label is "Lee", "Salem, Oregon", "12 June 1923" unless the case says otherwise.

### Bugs, worst first
1. **A true entry makes two different places, both written in full, into one.**
   - Input: add `{"place": "Western Australia", "same_as": "WA"}`, or the same the other way around. Catalog A with "Albany, Western Australia" and B with "Albany, Washington".
   - Right: they conflict, as they do without the entry. Neither label is abbreviated, and the entry says nothing of Washington. SPEC.md says that a vague name never bridges two conflicting ones.
   - Seen: they're proposed together, and accepting gives 201. B then displays "Albany, Western Australia" with no exception, and keeps that when it's detached. If each has its own event, merging gives 200. `GET /events?within=Washington` lists an event at "Perth, Western Australia", and so does `within=USA` once "Washington" is within "USA".
2. **An entry for an abbreviation of several words applies to the name in full.**
   - Input: add `{"place": "SC", "within": "Brazil"}`, for Santa Catarina, and accept an event at "Charleston, South Carolina".
   - Right: the entry doesn't apply. NOTES.md says that one applies to abbreviations "and never the other way", and "WA" within "Australia" does leave "Washington" alone.
   - Seen: `GET /events?within=Brazil` lists the event, and a label "Brazil" is proposed for it. Likewise with "Baja California" same as "BC", "Victoria, Baja California" is proposed and accepted with "Victoria, British Columbia", and then displays that.
3. **"June 23rd" is taken to fit any day of June 1923.**
   - Input: catalog A with the date "June 23rd", and B with "12 June 1923".
   - Right: they conflict. "June 23" could give a year, but "23rd" is only a day.
   - Seen: A's `date_read_as` has "XX23-06" too. They're proposed together, and accepting gives 201. A then displays "12 June 1923" with no exception, and keeps that when it's detached. Correcting A to "12 June 1923" gives 200 without the flag, against rule 9. "June 12th" and "3 June 1912" are grouped too.
4. **Mr. Smith's specimen becomes Mrs. Smith's.**
   - Input: catalog A with the collector "Mr. Smith", and B with "Mrs. Smith" or "Miss Smith". Accept them.
   - Right: A still displays "Mr. Smith", since whatever a specimen says that the shared values don't becomes its exception.
   - Seen: they're proposed together, and A displays "Mrs. Smith" or "Miss Smith" with no exception. "M. Smith" is also grouped as short for "Mrs. J. Smith", and displays that.
5. **Proposals time out on a catalog of the size that README.md says takes 20 s.**
   - Input: 100,000 ungrouped specimens with about 50,000 different labels. Each has a random collector, a place of three parts and a day from 1880 to 1989, and is on one, two or five specimens.
   - Right: a first page in about 20 s. README.md gives that time by the number of specimens alone.
   - Seen: `GET /proposals` gives 504 after 60 s, so there are no proposals at all. The same mix took 2.7 s at 20,000, and 15 s at 50,000.

### For the owner to decide
Each of these was seen, follows a written rule or a gap that's named, and could hurt a user.
- **A merge can credit John's specimen to Jane.** Event 1 has "Jane Smith", and event 2 has "J. Smith". A label "John Smith" is proposed for event 2, and once added it displays "J. Smith". Merge 2 into 1, and it displays "Jane Smith" with no exception, and keeps that if it's detached. Added straight to event 1, it keeps "John Smith". The ticket goes by what was displayed, but its case 5 keeps the two apart.
- **An entry is trusted even against a label's own words.** With "Salem" within "Oregon", a label "Salem, Oregon" is proposed with "Salem, Massachusetts", and once accepted it displays that. With "Belem" within "PA", for Pará, "Belem" is proposed with "Pennsylvania".
- **A final full stop shortens any word of up to four letters.** "Lima, Peru." is proposed with "Perugia", which then displays "Lima, Peru.". The collector "Lee." comes to display "Leeson".
- **A sign that's ignored can reverse a place.** "Mt. Hood, >2000 m" is proposed with "Mt. Hood, <2000 m", and then displays that.
- **Two ranges are read as something else.** "6-7.1923", for June to July, is read as 6 July or 7 June. "1911-12", for two years, is read as December 1911. Each is proposed with such a day and then displays it, and conflicts with other days of its range.
- **Moving a comma gets around the flag.** "West Virginia" is refused with "Virginia". Correct it to "West, Virginia", with no flag, and the two are accepted.
- **A merge can leave a value known that nothing shows.** Two events each have a label "1923", and are accepted with "12 June 1923". Merge them, and correct the date to "1923". Adding a label "13 June 1923" gets 409, naming the moved specimen, which displays "1923" and is labeled "1923".
- **A moved specimen leaves its collector's record.** Merge an event of "Kimm" into one of "Lee", and correct "Kimm" to "Kim". The specimen still displays "Kimm", and that collector's events no longer include the outing.
- **Some merges are refused that the ticket doesn't refuse,** as the open question in NOTES.md says. That includes merging into an empty event whose date conflicts.
- **An event with thousands of wordings can't be accepted.** 2,500 orderings of one place's seven parts got 500 after 11 s.

## 2027-01-09, at b8c10e0
A second review of the same code, which looked where the one above didn't. Its findings aren't repeated here. Tried on the built server, with Postgres:
- About 160 more pairs of places, dates and collectors, and the example in README.md.
- Proposals for 450 random small catalogs. Their pages agreed with the whole list, and every proposal could be accepted.
- Accounts and their tokens, imports, repeats with a key, the filters and pages of lists, and odd or longest texts in them. All were right.
- Two copies of the server on one database, racing to use one catalog number, collector, place or entry. Also 400 races of accepting against withdrawing an entry, of two conflicting additions, and of adding against correcting a place. Just one of each two succeeded.
- Killing the server, or its connections, during an import, and repeating it. Each was done whole, and once.
- 20,000 events with 100,000 entries, and 20,000 uncertain specimens. No request took over 3 s, but for a change to the gazetteer beside constant accepting, which took 8 s.

I didn't try upgrading an older version's database. The cases start as those above do.

### Bugs, worst first
1. **"North of Bend" is taken to be the town of North Bend.**
   - Input: catalog A with "North Bend, Oregon", and B with "north of Bend, Oregon" or "N of Bend, Oregon".
   - Right: they conflict. One is on the coast, and the other is east of the Cascades. No written rule says that "of" is ignored, and README.md says that it keeps "N. of E. Portland" apart from northeast of Portland.
   - Seen: they're proposed together, and accepting gives 201. B then displays "North Bend, Oregon" with no exception. Merging their events gives 200, and B keeps the wrong place when it's detached. Correcting B to it needs no flag, against rule 9, and an entry for "North Bend, Oregon" applies to B. "East London" and "east of London" are grouped too.
2. **An abbreviated label that fits two groups is given to one of them, with no warning.**
   - Input: catalog two specimens with "John Smith" and "June 1923", two with "Jane Smith" and "June 1923", and then E with "J. Smith" and "12 June 1923".
   - Right: E is in neither proposal, and is `uncertain` in both, as NOTES.md says. That's the answer if its collector is "Smith", or its date is "June 1923".
   - Seen: E is proposed with John's, and nothing is uncertain. Once accepted it displays "John Smith", and keeps that when it's detached. If Jane's were cataloged first, it's hers. Places do the same: "Jackson, Miss." goes to "Jackson, Mississippi" beside a group from "Jackson, Missouri", and "Portland, O." goes to Oregon beside one from Ohio.
3. **A date with a blank in it is read as a different date.**
   - Input: catalog A with "12 June 19--", as on a printed label whose year wasn't filled in, and B with "12 June 1819".
   - Right: they conflict, whether A is read as 12 June in the 1900s or can't be read.
   - Seen: A's `date_read_as` is "XX19-06-12". They're proposed together, and once accepted A displays "12 June 1819" with no exception. A is refused with "12 June 1923", and completing it to that gets `overrules_label`. Likewise "12 June 18.." comes to display "12 June 1918". "12.--.1923", which lacks its month, is read as December, and comes to display "25 Dec 1923".
4. **A specimen is credited to another person, if its collector looks like a title or ends with a number.**
   - Input: catalog A with the collector "J. Coll", and B with "A. Jones". Accept them.
   - Right: they aren't proposed together, since the surnames differ. If they're accepted anyway, A keeps its collector as an exception.
   - Seen: they're proposed together, and A displays "A. Jones" with no exception, and keeps that when it's detached. Likewise "DR Smith", "Smith DR" and "ET Smith" come to display "John Smith", though "JA Smith" fits "J. A. Smith". "Smith, Al" comes to display "John Smith & Jones". With a collector's number, "Jones 12" comes to display "J. Smith 12".
5. **Accepting a proposal can create other shared values than it showed.**
   - Input: catalog A with "Oregon" and "12-13 June 1923", and then B with "13-14 June 1923". Get the proposal, and accept just its `specimen_ids`.
   - Right: the event has the proposal's `shared` values. README.md says that only a value in the request replaces the proposed one.
   - Seen: the proposal's date is "13-14 June 1923", and the event's is "12-13 June 1923". Likewise a proposal's "Salem, Oregon" became "Oregon, Salem", where the first label had that and the date "1923".
6. **Two rules in NOTES.md for reading places each miss a spelling.**
   - Input: "1⁄2 mi N Salem", with the fraction slash U+2044, and "1-2 mi N Salem". Also "5 mi north-northeast of Salem" and "5 mi NNE of Salem".
   - Right: the first two conflict, since a number keeps its fraction's bar. The last two fit, since a compass point's words in full are that direction.
   - Seen: the first two are grouped, and both display "1-2 mi N Salem". The last two get 409, though "north-north-east" fits.

### For the owner to decide
Each of these was seen, and could hurt a user, but no written rule plainly forbids it.
- **Collectors' numbers split an outing.** "J. Smith 1234" isn't proposed with "J. Smith 1235" or "J. Smith", though herbarium labels usually have such a number. Accepted by hand, their shared collector is "J. Smith 1234". Nor is "Smith JA" proposed with "J. Smith".
- **`within` goes by any part of a place.** `within=Oregon` lists "Oregon, Ohio", `within=Nebraska` lists "Recife, NE, Brazil", and `within=Sweden` lists "Salem (S.), Oregon".
- **Two more dates are read as something else.** "1923 [1932]", a transcriber's correction, is read as ten years, and comes to display "4 April 1927". "1923-06/08", which is June to August in ISO 8601, is read as 8 June.
- **A doubt can vanish.** "Salem?, Oregon" comes to display "Salem, Oregon", with no exception.
- **A date with a time can't be read,** so "1923-06-12 00:00:00", as a spreadsheet exports it, conflicts with "1923-06-12". So do "19230612" and "VI-12-23". "0000-00-00" counts as a known date, and conflicts with "1923".
- **An uncertain label can drop out of every list.** Two labels "Salem", "June 1923" are uncertain between a label of 12 June and one of 13 June. Catalog one more for each day, with "Oregon" and no collector. The two are then neither proposed nor uncertain, even with `?uncertain=true`.
