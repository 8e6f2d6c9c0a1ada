// Removes the repeats from a list, and finds what was taken out of one. It also defines the terms
// for claims about a list's order.

// `Set.of` keeps this order too, but its claims don't say so in terms that a proof here can use.
pub fn unique<T: Key + Copy + Owned>(items: [T]) -> List<T> {
  claim result == without_repeats(items)

  var seen = Set<T>()
  seen.reserve(items.size)
  for at, item in items {
    invariant seen.keys() == without_repeats(items[..at])

    seen.add(item)
  }

  seen.into_list()
}

// Returns the items that were taken out of `whole` to leave `part`. Both are in the same order, so
// one pass over them does it. A Set of `part` would do too, but with millions of edges, hashing
// them takes longer than the searches do.
pub fn left_out<T: Equal + Copy + Owned>(part: [T], whole: [T]) -> List<T> {
  proved require keeps_order(part, whole)
  claim result == whole.filter(item => not part.has(item))

  var missing = List<T>(), matched: Size = 0
  for at, item in whole {
    invariant matched == whole[..at].filter(other => part.has(other)).size
    invariant missing == whole[..at].filter(other => not part.has(other))

    if matched < part.size and part[matched] == item { matched += 1 } else { missing.push(item) }
  }

  missing
}

pub spec fn has_no_repeats<T: Equal + Copy>(items: [T]) -> Bool { items.all_distinct(item => item) }

// Each of `items`, in the place where it first appears.
pub spec fn without_repeats<T: Equal + Copy>(items: [T]) -> List<T> {
  claim has_no_repeats(result)
  claim every item: T { result.has(item) == items.has(item) }

  last = items.last() else return []
  earlier = without_repeats(items[..items.size - 1])
  if earlier.has(last) { earlier } else { earlier + [last] }
}

pub proof fn nothing_to_remove<T: Equal + Copy>(items: [T]) {
  require has_no_repeats(items)
  decreases items.size
  claim without_repeats(items) == items

  if items.size > 0 { nothing_to_remove(items[..items.size - 1]) }
}

// Whether `part` is what's left of `whole` when some items are taken out, and none is moved.
pub spec fn keeps_order<T: Equal + Copy>(part: [T], whole: [T]) -> Bool {
  part == whole.filter(item => part.has(item))
}

pub proof fn order_carries_through<T: Equal + Copy>(part: [T], middle: [T], whole: [T]) {
  require keeps_order(part, middle), keeps_order(middle, whole)
  claim keeps_order(part, whole)

  filtering_twice(part, middle, whole)
}

proof fn filtering_twice<T: Equal + Copy>(part: [T], middle: [T], whole: [T]) {
  require every item in part { middle.has(item) }
  decreases whole.size
  claim whole.filter(item => middle.has(item)).filter(item => part.has(item))
    == whole.filter(item => part.has(item))

  if whole.size > 0 { filtering_twice(part, middle, whole[..whole.size - 1]) }
}

// Whether the pairs are sorted by their first number and then their second, and none is repeated.
pub spec fn is_rising(pairs: [(Size, Size)]) -> Bool {
  every later in 0..pairs.size {
    every earlier in 0..later { pairs[earlier] < pairs[later] }
  }
}
