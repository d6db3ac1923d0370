// Ways to divide a list that neither lose nor repeat an item.

pub spec fn count_in<T: Exact>(lists: [List<T>], item: T) -> Int {
  lists.sum(list => list.count_of(item))
}

pub proof fn counts_members<T: Exact>(lists: [List<T>], at: Int, item: T) {
  require 0 <= at < lists.size
  claim count_in(lists, item) >= lists[at].count_of(item)
}

// Gathers the items that have equal keys, in the order in which the keys first appear.
pub fn by_key<T: Copy, K: Key + Copy>(items: [T], key: fn(T) -> K) -> List<List<T>> {
  claim every item: T { count_in(result, item) == items.count_of(item) }
  claim every group in result {
    group.size > 0 and every item in group { key(item) == key(group[0]) }
  }

  claim every at in 0..result.size, earlier in 0..at {
    key(result[earlier][0]) != key(result[at][0])
  }

  var groups = List<List<T>>(), positions = Map<K, Size>()
  for at, next in items {
    invariant every item: T { count_in(groups, item) == items[..at].count_of(item) }
    invariant every group in groups {
      group.size > 0 and every item in group { key(item) == key(group[0]) }
    }

    invariant every known, position in positions {
      position < groups.size and key(groups[position][0]) == known
    }

    invariant every position, group in groups { positions.get(key(group[0])) == position }

    next_key = key(next)
    if positions.get(next_key) is some(position) {
      groups[position].push(next)
    } else {
      positions[next_key] = groups.size
      groups.push([next])
    }
  }

  groups
}

// Splits the items into as few lists as the limit allows, whose sizes differ by one at most.
pub fn split_evenly<T: Copy>(items: [T], limit: Size?) -> List<List<T>> {
  claim identical(result.flat_map(list => list), items)
  claim every item: T { count_in(result, item) == items.count_of(item) }

  var lists = List<List<T>>(), start = 0
  while start < items.size {
    invariant 0 <= start <= items.size

    left = items.size - start
    size = left.ceil_div(left.ceil_div(limit else left))
    lists.push(copy items[start..start + size])
    start += size
  }

  lists
}
