// A wording is ambiguous if the wordings and events that it fits spell out one of its abbreviations
// in conflicting ways, as John and Jane do "J. Smith". Their order has no bearing on that.
part of clusters

import ./outlines { Index }
import ./words { Sense }

// Whether this is `other`, but for being marked as ambiguous or not.
pub spec fn Wording.is_marking_of(self, other: Wording) -> Bool {
  identical(self, Wording { ..other, is_ambiguous: @is_ambiguous })
}

pub fn mark_ambiguous(edit wordings: List<Wording>, events: [Cluster]) {
  claim wordings.size == (old wordings).size
  claim every at, wording in wordings { wording.is_marking_of((old wordings)[at]) }

  index = Index(wordings.map(wording => wording.outline))
  marks = wordings.map(wording => wording.is_ambiguous_among(wordings, index, events))
  for at, edit wording in wordings { wording.is_ambiguous = marks[at] }
}

fn Wording.is_ambiguous_among(self, wordings: [Wording], index: Index, events: [Cluster]) -> Bool {
  Reading { collector, place, .. } = @reading
  if not collector.is_abbreviated() and not place.is_abbreviated() { return false }
  var of_collector = Senses {}, of_place = Senses {}
  for event in events {
    if not event.fits(self) { continue }
    for known in event.in_event.collectors { of_collector.add(collector, known) }
    for known in event.in_event.places { of_place.add(place, known) }
  }

  // Most of the wordings that it fits repeat a few texts, and each is looked at just once.
  var names = Set<Text?>(), places = Set<Text?>()
  for at in index.near(@outline) {
    if of_collector.has_conflict or of_place.has_conflict { break }
    (other, texts) = (wordings[at], wordings[at].labeled_values())
    if (names.has(texts.collector) and places.has(texts.place)) or not @matches(other) { continue }
    if names.add(texts.collector) { of_collector.add(collector, other.labeled().collector) }
    if places.add(texts.place) { of_place.add(place, other.labeled().place) }
  }

  of_collector.has_conflict or of_place.has_conflict
}

// What others have been found to have in place of one value's abbreviations.
data Senses { found: List<Sense> = [], has_conflict: Bool = false }

fn Senses.add(edit self, short: Fact, other: Fact) {
  for sense in short.senses_in(other) {
    if @found.any(each => each.conflicts_with(sense)) { @has_conflict = true }
    @found.push_unique(sense)
  }
}
