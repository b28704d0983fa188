# Reviews

## 2027-01-09, at 897452b
Tried on the built server, with Postgres:
- About 100 pairs of odd places, dates and collectors, and entries that use abbreviations.
- 244 random series of 50 requests that accept, add, merge, correct, detach and change the gazetteer. None lost a specimen or left an event in conflict, and no refusal changed what's displayed.
- 60 races of four merges, two additions and a correction. A merge repeated with its key, also after a restart. Each writing route as a stranger and as a researcher. Malformed ids, queries and bodies. All were right.
- Events of 20,000 specimens, 5,000 entries, a place with 5,000 events, and catalogs of up to 100,000.

Each case below starts from an empty catalog and gazetteer. A label is "Lee", "Salem, Oregon", "12 June 1923" unless the case says otherwise.

### Bugs, worst first
1. **A true entry makes two different places, both written in full, into one.**
   - Input: add `{"place": "Western Australia", "same_as": "WA"}`, or the same the other way around. Catalog A with "Albany, Western Australia" and B with "Albany, Washington".
   - Right: they conflict, as they do without the entry. Neither label is abbreviated, and the entry says nothing of Washington. SPEC.md says that a vague name never bridges two conflicting ones.
   - Seen: they're proposed together, and accepting gives 201. B then displays "Albany, Western Australia" with no exception, and keeps that when it's detached. If each has its own event, merging gives 200. `GET /events?within=Washington` lists an event at "Perth, Western Australia", and so does `within=USA` once "Washington" is within "USA".
2. **An entry for an abbreviation of several words applies to the name in full.**
   - Input: add `{"place": "SC", "within": "Brazil"}`, for Santa Catarina, and accept an event at "Charleston, South Carolina".
   - Right: the entry doesn't apply. NOTES.md says that one applies to abbreviations "and never the other way", and "WA" within "Australia" does leave "Washington" alone.
   - Seen: `GET /events?within=Brazil` lists the event, and a label "Brazil" is proposed for it. Likewise with "Baja California" same as "BC", "Victoria, Baja California" is proposed and accepted with "Victoria, British Columbia", and then displays that.
3. **"June 23rd" is taken to fit any day of June 1923.**
   - Input: catalog A with the date "June 23rd", and B with "12 June 1923".
   - Right: they conflict. "June 23" could give a year, but "23rd" is only a day.
   - Seen: A's `date_read_as` has "XX23-06" too. They're proposed together, and accepting gives 201. A then displays "12 June 1923" with no exception, and keeps that when it's detached. Correcting A to "12 June 1923" gives 200 without the flag, against rule 9. "June 12th" and "3 June 1912" are grouped too.
4. **Mr. Smith's specimen becomes Mrs. Smith's.**
   - Input: catalog A with the collector "Mr. Smith", and B with "Mrs. Smith" or "Miss Smith". Accept them.
   - Right: A still displays "Mr. Smith", since whatever a specimen says that the shared values don't becomes its exception.
   - Seen: they're proposed together, and A displays "Mrs. Smith" or "Miss Smith" with no exception. "M. Smith" is also grouped as short for "Mrs. J. Smith", and displays that.
5. **Proposals time out on a catalog of the size that README.md says takes 20 s.**
   - Input: 100,000 ungrouped specimens with about 50,000 different labels. Each has a random collector, a place of three parts and a day from 1880 to 1989, and is on one, two or five specimens.
   - Right: a first page in about 20 s. README.md gives that time by the number of specimens alone.
   - Seen: `GET /proposals` gives 504 after 60 s, so there are no proposals at all. The same mix took 2.7 s at 20,000, and 15 s at 50,000.

### For the owner to decide
Each of these was seen, follows a written rule or a gap that's named, and could hurt a user.
- **A merge can credit John's specimen to Jane.** Event 1 has "Jane Smith", and event 2 has "J. Smith". A label "John Smith" is proposed for event 2, and once added it displays "J. Smith". Merge 2 into 1, and it displays "Jane Smith" with no exception, and keeps that if it's detached. Added straight to event 1, it keeps "John Smith". The ticket goes by what was displayed, but its case 5 keeps the two apart.
- **An entry is trusted even against a label's own words.** With "Salem" within "Oregon", a label "Salem, Oregon" is proposed with "Salem, Massachusetts", and once accepted it displays that. With "Belem" within "PA", for Pará, "Belem" is proposed with "Pennsylvania".
- **A final full stop shortens any word of up to four letters.** "Lima, Peru." is proposed with "Perugia", which then displays "Lima, Peru.". The collector "Lee." comes to display "Leeson".
- **A sign that's ignored can reverse a place.** "Mt. Hood, >2000 m" is proposed with "Mt. Hood, <2000 m", and then displays that.
- **Two ranges are read as something else.** "6-7.1923", for June to July, is read as 6 July or 7 June. "1911-12", for two years, is read as December 1911. Each is proposed with such a day and then displays it, and conflicts with other days of its range.
- **Moving a comma gets around the flag.** "West Virginia" is refused with "Virginia". Correct it to "West, Virginia", with no flag, and the two are accepted.
- **A merge can leave a value known that nothing shows.** Two events each have a label "1923", and are accepted with "12 June 1923". Merge them, and correct the date to "1923". Adding a label "13 June 1923" gets 409, naming the moved specimen, which displays "1923" and is labeled "1923".
- **A moved specimen leaves its collector's record.** Merge an event of "Kimm" into one of "Lee", and correct "Kimm" to "Kim". The specimen still displays "Kimm", and that collector's events no longer include the outing.
- **Some merges are refused that the ticket doesn't refuse,** as the open question in NOTES.md says. That includes merging into an empty event whose date conflicts.
- **An event with thousands of wordings can't be accepted.** 2,500 orderings of one place's seven parts got 500 after 11 s.
