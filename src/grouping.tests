test "an even split keeps the items in order, in as few lists as it can" (
  items: List<u8>,
  spare: u8,
) {
  limit = Int(spare) % 5 + 1
  lists = split_evenly(items, limit)
  expect lists.flat_map(list => list) == items
  expect lists.size == items.size.ceil_div(limit)
  expect lists.all(a => a.size <= limit and lists.all(b => a.size <= b.size + 1))
}
