// The lemmas that take a cluster's claims from its wordings to the specimens that they stand for.
part of clusters

spec fn has_all_known(gazetteer: Gazetteer, found: [Fact], group: Group, field: Field) -> Bool {
  found.has(facts.read(gazetteer, field, group.shared.get(field)))
    and every member in group.members {
      found.has(facts.read(gazetteer, field, member.displayed(group.shared).get(field)))
        and found.has(facts.read(gazetteer, field, member.label.known.get(field)))
        and if member.own_stands(gazetteer, group.shared, field) {
          found.has(facts.read(gazetteer, field, member.own.get(field)))
        }
    }
}

// Whether this has all that's known of the event's dates and places.
pub spec fn Cluster.is_for(self, gazetteer: Gazetteer, group: Group) -> Bool {
  @in_event.is_of(gazetteer, group)
}

pub spec fn Cluster.has_event_of(self, other: Cluster) -> Bool {
  @event_id == other.event_id and identical(@in_event, other.in_event)
}

spec fn EventFacts.is_of(self, gazetteer: Gazetteer, group: Group) -> Bool {
  opaque
  has_all_known(gazetteer, @dates, group, :date)
    and has_all_known(gazetteer, @places, group, :place)
}

proof fn fitting_wordings_agree(a: Wording, b: Wording) {
  require b.fits(a)
  claim have_no_conflict(a, b) and have_no_conflict(b, a)

  order_is_ignored(a.reading, b.reading)
  order_is_ignored(a.reading, b.labeled())
  order_is_ignored(a.labeled(), b.reading)
  order_is_ignored(a.labeled(), b.labeled())
}

proof fn order_is_ignored(a: Reading, b: Reading) {
  claim agree_on_date_and_place(a, b) == agree_on_date_and_place(b, a)

  facts.order_is_ignored(a.date, b.date)
  facts.order_is_ignored(a.place, b.place)
}

// What a cluster has, or would take, fits its event.
pub proof fn specimen_fits_event(
  gazetteer: Gazetteer,
  cluster: Cluster,
  group: Group,
  wording: Wording,
  new: Newcomer,
) {
  require cluster.is_for(gazetteer, group), wording.stands_for(gazetteer, new)
  require cluster.wordings.has(wording) or cluster.fits(wording)
  claim new.fits_event(gazetteer, group)

  prove cluster.in_event.allows(wording)
  prove has_all_known(gazetteer, cluster.in_event.dates, group, :date)
    and has_all_known(gazetteer, cluster.in_event.places, group, :place)

  prove wording.is_read_with(gazetteer) and cluster.in_event.agrees_with(wording.labeled())

  is_allowed(gazetteer, cluster.in_event.dates, group, :date, new.own.date)
  is_allowed(gazetteer, cluster.in_event.dates, group, :date, new.label.known.date)
  is_allowed(gazetteer, cluster.in_event.places, group, :place, new.own.place)
  is_allowed(gazetteer, cluster.in_event.places, group, :place, new.label.known.place)
  fits_if_allowed(gazetteer, group, new)
}

proof fn fits_if_allowed(gazetteer: Gazetteer, group: Group, new: Newcomer) {
  require group.allows(gazetteer, :date, new.own.date)
  require group.allows(gazetteer, :date, new.label.known.date)
  require group.allows(gazetteer, :place, new.own.place)
  require group.allows(gazetteer, :place, new.label.known.place)
  claim new.fits_event(gazetteer, group)
}

proof fn is_allowed(gazetteer: Gazetteer, known: [Fact], group: Group, field: Field, text: Text?) {
  require has_all_known(gazetteer, known, group, field)
  require every fact in known { facts.compatible(fact, facts.read(gazetteer, field, text)) }
  claim group.allows(gazetteer, field, text)
}

// What a cluster has, or would take, doesn't conflict with what it has.
pub proof fn specimens_agree(
  gazetteer: Gazetteer,
  cluster: Cluster,
  first: Wording,
  second: Wording,
  a: Newcomer,
  b: Newcomer,
) {
  require cluster.wordings.has(first) or cluster.fits(first), cluster.wordings.has(second)
  require first.stands_for(gazetteer, a),
    second.stands_for(gazetteer, b),
    first.agrees_with_labels()
  claim a.has_no_conflict_with(gazetteer, b)

  if not cluster.wordings.has(first) { fitting_wordings_agree(second, first) }
  wordings_agree(gazetteer, first, second)
}

proof fn wordings_agree(gazetteer: Gazetteer, a: Wording, b: Wording) {
  require a.is_read_with(gazetteer), b.is_read_with(gazetteer)
  require (a == b and a.agrees_with_labels()) or (have_no_conflict(a, b) and have_no_conflict(b, a))
  claim grouping.agree_on_date_and_place(gazetteer, a.values, b.values)
  claim grouping.agree_on_date_and_place(gazetteer, a.values, b.labeled_values())
  claim grouping.agree_on_date_and_place(gazetteer, a.labeled_values(), b.values)
  claim grouping.agree_on_date_and_place(gazetteer, a.labeled_values(), b.labeled_values())
}
