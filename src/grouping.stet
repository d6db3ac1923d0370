// Ways to divide a list that neither lose nor repeat an item.

// Gathers the items that have equal keys, in the order in which the keys first appear.
pub fn by_key<T: Copy, K: Key + Copy>(items: [T], key: fn(T) -> K) -> List<List<T>> {
  items.group_by(key).values()
}

// Splits the items into as few lists as the limit allows, whose sizes differ by one at most.
pub fn split_evenly<T: Copy>(items: [T], limit: Size?) -> List<List<T>> {
  var lists = List<List<T>>(), start = 0
  while start < items.size {
    left = items.size - start
    size = left.ceil_div(left.ceil_div(limit else left))
    lists.push(copy items[start..start + size])
    start += size
  }

  lists
}
