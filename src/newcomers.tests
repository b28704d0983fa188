// Specimens that are in no event, for tests that don't go through the server.
import ./entries { no_entries }
import ./grouping { Group, Newcomer }
import ./labels { Label }
import ./specimen { Values }

// It displays `own`, which is what its label says unless that's given.
pub fn newcomer(id: Int, own: Values, label: Values? = none) -> Newcomer {
  Newcomer { id, own, label: Label(no_entries(), label else own, own, own) }
}

// One for each label. Their ids count from 1.
pub fn numbered(labels: [Values]) -> List<Newcomer> {
  List.filled_by(labels.size, at => newcomer(at + 1, labels[at]))
}

// A new event with these shared values. Fails with a Conflict.
pub fn accepted_as(shared: Values, joining: [Newcomer]) -> Group {
  Group { shared }.joined_by(no_entries(), joining).group
}
