# Notes

## Rules that must always hold
1. The text of a label is never altered.
2. Specimens are proposed or grouped together only if every two of their known dates, and every two of their known places, are compatible. A vague label never bridges two conflicting ones, and no series of steps, even simultaneous ones, leaves an event with two that conflict under the gazetteer's entries in force.
3. A detached specimen keeps every value that it displayed just before.
4. A correction to a shared record shows on all of its specimens, and never overwrites a specimen's exception.
5. A specimen belongs to at most one event, and that event lists it whatever its department.
6. Only curators change the catalog or the gazetteer.
7. Specimens whose labels conflict in date or place are never proposed or grouped together because a value was made vaguer or removed, by any series of steps.
8. A curator can overrule any wrong label, by a correction that contradicts it and has the flag `overrule`.
9. No label is overruled unless the request that does it has the flag, by any series of steps. So accepting, adding, detaching, merging events and adding an entry never overrule one.
10. A correction, a merge or a change to the gazetteer is done whole or not at all, so one that's refused changes nothing, in any event.
11. Changing the gazetteer never changes what a specimen displays, its exceptions or its event.
12. A merge of two events loses no specimen. The event that stays lists all that either one listed, even if other requests come at the same time.
13. A `same_as` entry never makes two places in full compatible just because they share an abbreviation.
14. The order of cataloging never decides which of two conflicting groups gets an abbreviated label that fits both.

## Other rules
These are the ones that neither SPEC.md nor README.md gives.

Reading any text:
- Case, accents and most punctuation are ignored. A blank value, or one such as "unknown", "locality not recorded" or the date "s.d.", isn't known, and is compatible with anything.
- A word is abbreviated if it ends with a full stop, or is in a built-in English glossary (Mt, Ck, Wm, US states). A word of over four letters has to leave out at least three, so "Niger." isn't Nigeria.
- A number keeps its sign, its decimal point or comma, and its fraction's bar, so ".5 mi" isn't "5 mi", "4,5" isn't "45", and "1/2 mi" isn't "1-2 mi". It isn't converted, so "1/2" conflicts with "0.5", and "4,5" with "4.5".

Places:
- Two places are compatible if each comma-separated part of one matches a different whole part that the other has or implies, in any order, or if they have the same words, wherever their commas are. A semicolon, a colon, a round bracket or a line break counts as a comma. Without an entry, "Salem" conflicts with "Oregon", even in a group that also has "Salem, Oregon".
- One direction is never short for another, and nor is one Roman numeral below XL, so "So." isn't "SW" and "II." isn't "III".
- Letters with full stops that spell a compass point are that direction, and so are its words in full, so "N.E.", "N. E.", "N.E" and "north-east" all fit "NE". "N E", "N. East" and "N. of E." are two words each, and "N.S.W." is New South Wales.
- "The" is ignored, and so is any "of" that isn't straight after a direction. The number that lets a direction's "of" be left out may be in figures or an English word, but not a Roman numeral.

Dates:
- Two dates are compatible if they could be the same day. A date may lack its day, month, century or year, or be a range. Months are English names, numbers or Roman numerals. "29 Feb" with no year fits any year.
- "1923-06-00" is June 1923, "1923-00-00" is 1923, and "12-14.6.1923" is 12 to 14 June. "00.06.1923", "12-14.6.23" and "6/12-14/1923" can't be read.
- Two dates with only a comma between them are a range if they're consecutive days, months or years, as in "30 June, 1 July 1923". Otherwise the date can't be read.
- 3/4/1923 could be either day, but it conflicts with 4/3/1923. Likewise "June 12" could be a day or a year, but it conflicts with "June 23" and "June 23rd".
- A number with "st", "nd", "rd" or "th" is never a year, so "June 23rd" is only a day, and "12 June 23rd" can't be read.
- A label's date that can't be read, such as "summer 1923", is compatible only with the same words. A curator can't type a new one like that.

Collectors:
- Two collectors are compatible if their surnames, and the given names and any suffix (Jr., Sr., II, III) that both have, could be the same. A label may name only some of a team, and "et al." counts as one more person.
- "Mr.", "Mrs.", "Miss" and "Ms." all conflict with one another, and "Smith" fits any of them, but says less. "John Smith" fits "Mr. Smith", and says all that it does. The other three count as a first given name, so "Mrs. J. Smith" conflicts with "J. Smith", and "Mrs. Smith" with "Mary Smith", which a text can't tell from "John Smith".
- An initial is never short for a title. Besides those four, the titles are "Mme.", "Mlle", "Sir", "Lady" and "Capt." or "Captain", which count as given names, and "Dr.", "Prof." and "Rev.", which are ignored.
- "Mr. & Mrs. J. Smith" is two people, Mr. J. Smith and Mrs. J. Smith.
- Initials that are joined to a name by "&" share its surname, as in "J. & A. Smith". So do initials that begin a list, as in "J., A. & B. Smith". A surname and a comma are taken to come before given names, so "Smith, Jones" is one person.

The gazetteer:
- An entry goes by parts, so one for "Salem, Oregon" doesn't apply to "Salem Oregon", which is one part.
- In an entry, a full stop doesn't make a word short for others, so an implied "Miss." doesn't match "Missouri".
- Of a `same_as` entry's two texts, one of over three letters is short for the other if the other has its letters in order, and it has an abbreviated word or is at most half as long.
- A part that a place already has or implies, even abbreviated, isn't counted twice. So with "N.Y." same as "New York", "Albany, New York" conflicts with "New York, N.Y.". A part that one entry gives twice, as in "New York, New York", does count twice.
- An abbreviation that could be several of the parts that a place has or implies is counted as the first that's found. A new entry can change which that is, and so put two places in conflict. With "Mississippi" same as "New Mexico" and within "MO", "Mt., New Mexico, M." fits "MO, M., MO" until "Montana" is entered as the same as "Missouri".
- Entries are told apart by their exact texts, so "A" same as "B" and "B" same as "A" are two. One that's withdrawn and added again gets a new id.
- A change is checked against the places that are known before it, and those that will be known after it. Two that were already known and in conflict don't block it.
- A new entry can make an overruled label count again. It never replaces a label or a completion that already counts, even if the specimen now says no more than the label.
- Withdrawing an entry overrules a label if the specimen's place then contradicts it. A completion that no longer says all that the label does stops counting, so the label is then either overruled or counts as it's written. Only the first of those needs the flag.

What counts as known:
- A specimen's known date and place are those that it displays, and those that count from its label. In an event, so is what it displayed before it joined, unless that's contradicted.
- A correction that says all that the label does takes its place, so "Salem" completed to "Salem, Oregon" can join "Oregon". A word that it abbreviates is still known as the label spells it, so "Missouri" corrected to "Miss." can't join "Mississippi". So is a name that an entry abbreviates, so "Western Australia" corrected to "WA" can't join "Washington". If "Ore." is corrected to "OR", and that place implies anything, it's known as "OR".
- A fuller value that a specimen gains by joining or by a merge takes its label's place only once it's detached.
- If a completed value is made vaguer, the label counts again. Where that leaves none of the label's parts, as when "Salem" became "Salem, Oregon" and then "Oregon", the completed value counts in its place.
- A label is overruled only while a value that contradicts it is still known. Once that's withdrawn, or made vague enough to fit, the label counts again.
- A label that gives no value, such as "s.d.", has nothing to overrule.
- What an older version saved of a corrected label is read as it was saved, with no "of" and with its acronyms in full. So "north of Bend", corrected then to "N. of Bend, Oregon", is known as North Bend until its place is changed with the flag.
- Older records have no history, so one that displays a value in conflict with its label is taken as overruled, however it came by it.

Proposals:
- Specimens are proposed together if no collector, place or date conflicts, and each shares two of those three with the group's most detailed label, or with its event. Only displayed values count toward the two.
- A specimen that's proposed for an event has to fit its specimens' collectors too, as displayed and as they joined. Those that a curator has grouped despite a conflict are left out of that.
- A label is uncertain if two groups that it fits spell out one of its abbreviations in conflicting ways, however precise its date is. An event counts as a group, and an entry can spell an abbreviation out. Several such labels are each uncertain, even if their own dates conflict.
- A specimen that displays a value in conflict with what counts from its label isn't proposed. Only another program's write, or a version that read labels differently, can leave one so. Changing that value mends it, with the flag if the new one conflicts too. Detaching it doesn't.

Events:
- An exception or a correction that would leave two known dates or places of one event in conflict is refused, even if that's because a label would count again. The curator detaches the specimen or changes its exception first.
- An event can hold a conflict if a new version reads its labels differently. It can then be read, and its specimens detached. Nothing is proposed for it or added to it, and a correction to it, its specimens or its place is refused unless that ends the conflict.
- A shared value is the wording that stands for the largest number of specimens, and among those the most precise date or the fullest spelling. A shared collector or place has as many people or written parts as at least half of the specimens have.
- When a specimen joins, whatever it says that the shared values don't becomes its exception, unless it only spells out one of their words. Otherwise it displays the shared value, even one more precise than its label.
- A joining collector that spells out a word of the shared one is an exception too, if it conflicts with that of another specimen that's joining or already there, as displayed or as it joined. So John and Jane Smith keep their names if they join "J. Smith" together, and only the second does if they join in turn.
- Events whose collector or place has exactly the same name share that record. Namesakes need different names.
- An event with no specimens left stays until it's merged into another, and nothing is proposed for it. A collector or a place with no events stays too.

Merging events:
- A shared value that's a text such as "s.d." isn't known, so the other event's replaces it, if that's known.
- A moved specimen's values that aren't exceptions are treated as when a specimen joins, going by what it displayed in the other event. That also counts as what it displayed before it joined. But what it had joined that event with stays in its place, if that says more and wasn't contradicted, or if the specimen has an exception for that value.
- The merged event's own date and place have to be compatible with all that's known of both events' specimens. So a value of the other event that none of its specimens displays, as when it's empty, only matters if it's taken.

Specimens:
- A catalog number is unique within its department. Specimens are never deleted, and their department, number and taxon can't be changed.
- A department or a catalog number has at most 100 characters, and any other text 500. No text may hold a NUL.
