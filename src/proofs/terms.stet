part of terms

// Any terms would be safe. So all that's proved of a layout is that the way to a root ends, and
// that the sums along it don't overflow.

// A Place whose term can't overflow.
spec data ExactPlace { root: Size, term: Int }

spec fn exact(place: Place) -> ExactPlace { ExactPlace { root: place.root, term: place.term } }

// Whether `places` says where each node's parents lead, and what their offsets add up to.
spec fn is_forest(parents: [Size], offsets: [Int], places: [ExactPlace]) -> Bool {
  offsets.size == parents.size and places.size == parents.size and every node, place in places {
    parent = parents[node]
    node <= parent < places.size
      and places[parent].root == place.root
      and places[parent].term + offsets[node] == place.term
      and (parent != node or place == ExactPlace { root: parents[node], term: 0 })
      and place.root < places.size
      and parents[place.root] == place.root
      and -places.size < place.term < places.size
  }
}

// Whether no group spans more terms than it has nodes.
spec fn is_compact(places: [ExactPlace]) -> Bool {
  every one in places {
    every other in places {
      if one.root == other.root { one.term - other.term < group_size(places, one.root) }
    }
  }
}

spec fn group_size(places: [ExactPlace], root: Size) -> Int {
  opaque

  claim 0 <= result <= places.size

  places.count(place => place.root == root)
}

// The places once the group of `root` hangs from `parent`, and `offset` terms after it.
spec fn slid(places: [ExactPlace], root: Size, parent: Size, offset: Int) -> List<ExactPlace> {
  places.map(place => if place.root == root {
    ExactPlace { root: parent, term: place.term + offset }
  } else {
    place
  })
}

proof fn sliding_stays_compact(
  places: [ExactPlace],
  place: ExactPlace,
  anchor: ExactPlace,
  offset: Int,
) {
  require is_compact(places), places.has(place), places.has(anchor), place.root != anchor.root
  require -1 <= place.term + offset - anchor.term <= 1
  claim is_compact(slid(places, place.root, anchor.root, offset))

  sizes_add_up(places, slid(places, place.root, anchor.root, offset), place.root, anchor.root)
}

proof fn sizes_add_up(before: [ExactPlace], after: [ExactPlace], root: Size, parent: Size) {
  require before.size == after.size, root != parent
  require every node, place in before {
    after[node].root == if place.root == root { parent } else { place.root }
  }

  decreases before.size
  claim group_size(after, parent) == group_size(before, parent) + group_size(before, root)
  claim every other: Size {
    other == root or group_size(after, other) >= group_size(before, other)
  }

  if before.size > 0 {
    sizes_add_up(before[..before.size - 1], after[..after.size - 1], root, parent)
  }
}
