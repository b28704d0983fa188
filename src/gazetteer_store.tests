test "batches keep each event whole, and leave nothing out" {
  sizes = each([0, 0, 0], [1, 1, 450], [199, 2, 0], [200, 200, 1], [450, 1, 1])
  events: [Int?; 3] = [1, 2, none]
  listed =
    [0, 1, 2].flat_map(at => List.filled(sizes[at], Alike { event_id: events[at], ids: [at] }))
  batches = in_batches(listed)
  expect batches.flat_map(batch => batch) == listed
  expect [1, 2].all(id => batches.count(batch => batch.any(each => each.event_id == id)) <= 1)
  expect batches.all(batch => batch.count(each => each.event_id is none) <= batch_size)
}
