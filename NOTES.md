# Notes

## Open questions about the spec
- **Does "corrected once" mean in one place, or only one time?** We take it as in one place. A shared record can be corrected again.
- **Must a group stay compatible after it's accepted?** We take it that it must. An exception or a correction that would leave two dates or places of one event in conflict is refused, and the curator detaches the specimen or changes its exception first.
- **May a correction overrule the labels?** We take it that it may, since labels can be wrong. A value that the curator has contradicted no longer counts as known. One that the curator has only made vaguer still does.
- **Is an "outing" one collecting event, or a trip with several stops?** We take it as one event: one place, and one date or range of dates. A longer trip is found by listing its collector's events.
- **Who may read?** The spec doesn't say that the catalog is public, and places can be sensitive, so researchers need a token too.

## Rules that must always hold
1. The text of a label is never altered.
2. Specimens are proposed or grouped together only if every two of their known dates, and every two of their known places, are compatible. A vague label never bridges two conflicting ones.
3. A detached specimen keeps every value that it displayed just before.
4. A correction to a shared record shows on all of its specimens, and never overwrites a specimen's exception.
5. A specimen belongs to at most one event, and that event lists it whatever its department.
6. Only curators change the catalog.
