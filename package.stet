stet 55 sha384:26ddffcae810c9e652173bd82c143449b901fbec22662ef3d37be99e9c436ea6b13803723d2f2c6d0cbd96cded67af8a

// All that this program may access. If its code needs more, stet check says what to add.
limits src/main.stet
  may listen on ($HOST or 127.0.0.1):($PORT or 8080)
  may connect to $DATABASE_URL

  // One file says which rows a statement can reach. Plain SQL can reach any (stet doc POSTGRES).
  only src/access may use server/tables
  nobody may use db.unchecked

  // An event's rows are only written from a group that has been checked. The one exception is that
  // specimen_store takes a specimen out of its event.
  only src/event_store may use src/access.events_for, src/access.places_for
  only src/event_store, src/specimen_store may use src/access.memberships_for, src/access.specimens_for

  // The gazetteer only changes along with a check of every event and label.
  only src/gazetteer_store may use src/access.entries_for
