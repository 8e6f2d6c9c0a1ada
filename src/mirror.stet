// Ties the caller's edges to their numbered copy, so that what's proved of one holds for the other.
// Nothing here is compiled.
//
// An importer's prover repeats these proofs for its own type of node, so they spell out more steps
// than the types here need.

import ./adjacency { are_below }
import ./reach {
  Walk, implies, is_needed, is_path, is_subset, no_path_is_shorter, reaches, without,
}
import ./retiring { avoiding, has_detour, is_bridging, is_detour }

// Whether `numbers` gives each node's position in `nodes`, and nothing else.
pub spec fn is_numbering<N: Key + Copy>(nodes: [N], numbers: Map<N, Size>) -> Bool {
  numbers.size == nodes.size
    and (every at, node in nodes { numbers.has(node) and numbers[node] == at })
    and every node, number in numbers { number < nodes.size and nodes[number] == node }
}

pub spec fn are_known<N: Key + Copy>(numbers: Map<N, Size>, edges: [(N, N)]) -> Bool {
  every edge in edges { numbers.has(edge.0) and numbers.has(edge.1) }
}

// The 0 only gives the term a value for every node. No claim relies on it.
spec fn number_of<N: Key + Copy>(numbers: Map<N, Size>, node: N) -> Size {
  numbers.get(node) else 0
}

pub spec fn pair_of<N: Key + Copy>(numbers: Map<N, Size>, edge: (N, N)) -> (Size, Size) {
  (number_of(numbers, edge.0), number_of(numbers, edge.1))
}

// Whether `pairs` has the numbers of `edges`, and nothing else.
pub spec fn mirrors<N: Key + Copy>(
  numbers: Map<N, Size>,
  edges: [(N, N)],
  pairs: [(Size, Size)],
) -> Bool {
  are_known(numbers, edges)
    and (every edge in edges { pairs.has(pair_of(numbers, edge)) })
    and every pair in pairs {
      any edge in edges { pair_of(numbers, edge) == pair }
    }
}

// Whether each node's links are those of `edges` that start there, in the same order.
pub spec fn is_in_order<N: Key + Copy>(
  numbers: Map<N, Size>,
  edges: [(N, N)],
  links: [List<Size>],
) -> Bool {
  every from, targets in links { targets == targets_of(numbers, edges, from) }
}

spec fn targets_of<N: Key + Copy>(numbers: Map<N, Size>, edges: [(N, N)], from: Int) -> List<Size> {
  last = edges.last() else return []
  earlier = targets_of(numbers, edges[..edges.size - 1], from)
  if number_of(numbers, last.0) == from { earlier + [number_of(numbers, last.1)] } else { earlier }
}

// Whether `names` has the node for each number of `path`.
spec fn is_named<N: Key + Copy>(nodes: [N], path: [Size], names: [N]) -> Bool {
  names.size == path.size
    and every at, number in path { number < nodes.size and names[at] == nodes[number] }
}

// The node for each number of `path`. No claim relies on what it is for an unknown number.
pub spec fn names_of<N: Key + Copy>(nodes: [N], path: [Size]) -> List<N> {
  opaque

  claim if are_below(path, nodes.size) { is_named(nodes, path, result) }

  if are_below(path, nodes.size) { path.map(number => nodes[number]) } else { [] }
}

pub proof fn ends_are_nodes<N: Key + Copy>(nodes: [N], numbers: Map<N, Size>, edges: [(N, N)]) {
  require is_numbering(nodes, numbers), are_known(numbers, edges)
  claim every edge in edges { nodes.has(edge.0) and nodes.has(edge.1) }
}

pub proof fn edge_carries_over<N: Key + Copy>(
  nodes: [N],
  numbers: Map<N, Size>,
  edges: [(N, N)],
  pairs: [(Size, Size)],
  edge: (N, N),
) {
  require is_numbering(nodes, numbers), mirrors(numbers, edges, pairs)
  require numbers.has(edge.0), numbers.has(edge.1)
  claim edges.has(edge) == pairs.has(pair_of(numbers, edge))

  prove every other in edges {
    (pair_of(numbers, other) == pair_of(numbers, edge)) == (other == edge)
  }
}

proof fn path_is_known<N: Key + Copy>(
  nodes: [N],
  numbers: Map<N, Size>,
  edges: [(N, N)],
  pairs: [(Size, Size)],
  path: [Size],
) {
  require is_numbering(nodes, numbers), mirrors(numbers, edges, pairs)
  require path.size >= 2, is_path(pairs, path, path[0], path[path.size - 1])
  claim every number in path { number < nodes.size }

  prove every step in 1..path.size { path[step - 1] < nodes.size and path[step] < nodes.size } by {
    prove pairs.has((path[step - 1], path[step]))
  }
}

proof fn path_carries_over<N: Key + Copy>(
  nodes: [N],
  numbers: Map<N, Size>,
  edges: [(N, N)],
  pairs: [(Size, Size)],
  path: [Size],
  names: [N],
) {
  require is_numbering(nodes, numbers), mirrors(numbers, edges, pairs), is_named(nodes, path, names)
  require path.size >= 2, is_path(pairs, path, path[0], path[path.size - 1])
  claim is_path(edges, names, names[0], names[names.size - 1])

  prove every step in 1..path.size { edges.has((names[step - 1], names[step])) } by {
    prove pairs.has((path[step - 1], path[step]))
  }
}

pub proof fn reach_carries_over<N: Key + Copy>(
  nodes: [N],
  numbers: Map<N, Size>,
  edges: [(N, N)],
  pairs: [(Size, Size)],
) {
  require is_numbering(nodes, numbers), mirrors(numbers, edges, pairs)
  claim every from: N, to: N {
    reaches(edges, from, to)
      == (numbers.has(from) and numbers.has(to) and reaches(pairs, numbers[from], numbers[to]))
  } by {
    if reaches(edges, from, to) {
      numbers_reach(numbers, edges, pairs, from, to)
    } else if numbers.has(from) and numbers.has(to) and reaches(pairs, numbers[from], numbers[to]) {
      names_reach(nodes, numbers, edges, pairs, from, to)
    }
  }
}

proof fn numbers_reach<N: Key + Copy>(
  numbers: Map<N, Size>,
  edges: [(N, N)],
  pairs: [(Size, Size)],
  from: N,
  to: N,
) {
  require mirrors(numbers, edges, pairs), reaches(edges, from, to)
  claim numbers.has(from) and numbers.has(to) and reaches(pairs, numbers[from], numbers[to])

  prove every walk: Walk<N> {
    if is_path(edges, walk.nodes, from, to) {
      numbers.has(from) and numbers.has(to) and reaches(pairs, numbers[from], numbers[to])
    }
  } by {
    path = walk.nodes.map(node => number_of(numbers, node))
    numbers_are_path(numbers, edges, pairs, walk.nodes, path, from, to)
    reach.path_reaches(pairs, path, numbers[from], numbers[to])
  }
}

proof fn numbers_are_path<N: Key + Copy>(
  numbers: Map<N, Size>,
  edges: [(N, N)],
  pairs: [(Size, Size)],
  names: [N],
  path: [Size],
  from: N,
  to: N,
) {
  require mirrors(numbers, edges, pairs), is_path(edges, names, from, to)
  require path == names.map(node => number_of(numbers, node))
  claim numbers.has(from) and numbers.has(to) and is_path(pairs, path, numbers[from], numbers[to])

  prove edges.has((names[0], names[1]))
    and edges.has((names[names.size - 2], names[names.size - 1]))
  prove every step in 1..path.size { pairs.has((path[step - 1], path[step])) } by {
    prove edges.has((names[step - 1], names[step]))
  }
}

// A shorter path between two nodes would be a shorter one between their numbers too.
proof fn shortness_carries_over<N: Key + Copy>(
  numbers: Map<N, Size>,
  edges: [(N, N)],
  pairs: [(Size, Size)],
  from: N,
  to: N,
  size: Int,
) {
  require mirrors(numbers, edges, pairs), numbers.has(from), numbers.has(to)
  require no_path_is_shorter(pairs, numbers[from], numbers[to], size)
  claim no_path_is_shorter(edges, from, to, size)

  prove every walk: Walk<N> {
    if is_path(edges, walk.nodes, from, to) { walk.nodes.size >= size }
  } by {
    path = walk.nodes.map(node => number_of(numbers, node))
    numbers_are_path(numbers, edges, pairs, walk.nodes, path, from, to)
    reach.walk_is_no_shorter(pairs, Walk { nodes: path }, numbers[from], numbers[to], size)
  }
}

pub proof fn shortest_path_carries_over<N: Key + Copy>(
  nodes: [N],
  numbers: Map<N, Size>,
  edges: [(N, N)],
  pairs: [(Size, Size)],
  path: [Size],
  from: N,
  to: N,
) {
  require is_numbering(nodes, numbers), mirrors(numbers, edges, pairs)
  require numbers.has(from), numbers.has(to)
  require reach.is_shortest_path(pairs, path, numbers[from], numbers[to])
  claim are_below(path, nodes.size)
  claim reach.is_shortest_path(edges, names_of(nodes, path), from, to)

  path_is_known(nodes, numbers, edges, pairs, path)
  path_carries_over(nodes, numbers, edges, pairs, path, names_of(nodes, path))
  shortness_carries_over(numbers, edges, pairs, from, to, path.size)
}

proof fn names_reach<N: Key + Copy>(
  nodes: [N],
  numbers: Map<N, Size>,
  edges: [(N, N)],
  pairs: [(Size, Size)],
  from: N,
  to: N,
) {
  require is_numbering(nodes, numbers), mirrors(numbers, edges, pairs)
  require numbers.has(from), numbers.has(to), reaches(pairs, numbers[from], numbers[to])
  claim reaches(edges, from, to)

  prove every walk: Walk<Size> {
    if is_path(pairs, walk.nodes, numbers[from], numbers[to]) { reaches(edges, from, to) }
  } by {
    path = walk.nodes
    names = path.map(number => if number < nodes.size { nodes[number] } else { from })
    path_is_known(nodes, numbers, edges, pairs, path)
    path_carries_over(nodes, numbers, edges, pairs, path, names)
    reach.path_reaches(edges, names, from, to)
  }
}

proof fn need_carries_over<N: Key + Copy>(
  nodes: [N],
  numbers: Map<N, Size>,
  edges: [(N, N)],
  pairs: [(Size, Size)],
  edge: (N, N),
) {
  require is_numbering(nodes, numbers), mirrors(numbers, edges, pairs), edges.has(edge)
  claim is_needed(edges, edge) == is_needed(pairs, pair_of(numbers, edge))

  pair = pair_of(numbers, edge)
  prove every other in edges { (pair_of(numbers, other) == pair) == (other == edge) }
  reach_carries_over(nodes, numbers, without(edges, edge), without(pairs, pair))
}

pub proof fn reduction_carries_over<N: Key + Copy>(
  nodes: [N],
  numbers: Map<N, Size>,
  edges: [(N, N)],
  pairs: [(Size, Size)],
  kept: [(N, N)],
  kept_pairs: [(Size, Size)],
) {
  require is_numbering(nodes, numbers), mirrors(numbers, edges, pairs)
  require is_subset(kept_pairs, pairs), implies(kept_pairs, pairs)
  require every edge: (N, N) {
    kept.has(edge) == (edges.has(edge) and kept_pairs.has(pair_of(numbers, edge)))
  }

  claim mirrors(numbers, kept, kept_pairs) and reach.same_reachability(kept, edges)
  claim every edge in kept {
    is_needed(kept, edge) == is_needed(kept_pairs, pair_of(numbers, edge))
  } by {
    need_carries_over(nodes, numbers, kept, kept_pairs, edge)
  }

  prove mirrors(numbers, kept, kept_pairs)

  reach_carries_over(nodes, numbers, kept, kept_pairs)
  reach.implied_reaches(kept, edges)
  reach.subset_reaches(kept, edges)
}

// Whether `marked` has the numbers of the `retired` nodes, and of no other node.
pub spec fn mirrors_nodes<N: Key + Copy>(
  numbers: Map<N, Size>,
  retired: [N],
  marked: [Size],
) -> Bool {
  every node: N {
    if numbers.has(node) { marked.has(numbers[node]) == retired.has(node) }
  }
}

// Whether `pairs` has the numbers of each of `edges`, in the same place.
pub spec fn is_numbered<N: Key + Copy>(
  numbers: Map<N, Size>,
  edges: [(N, N)],
  pairs: [(Size, Size)],
) -> Bool {
  are_known(numbers, edges)
    and pairs.size == edges.size
    and every at, edge in edges { pairs[at] == pair_of(numbers, edge) }
}

proof fn numbers_are_detour<N: Key + Copy>(
  numbers: Map<N, Size>,
  edges: [(N, N)],
  pairs: [(Size, Size)],
  retired: [N],
  marked: [Size],
  names: [N],
  path: [Size],
  from: N,
  to: N,
) {
  require mirrors(numbers, edges, pairs), mirrors_nodes(numbers, retired, marked)
  require is_detour(edges, retired, names, from, to)
  require path == names.map(node => number_of(numbers, node))
  claim numbers.has(from) and numbers.has(to)
  claim is_detour(pairs, marked, path, numbers[from], numbers[to])

  numbers_are_path(numbers, edges, pairs, names, path, from, to)
  prove every step in 1..path.size - 1 { marked.has(path[step]) } by {
    prove edges.has((names[step - 1], names[step]))
    prove numbers.has(names[step]) and retired.has(names[step])
  }
}

proof fn names_are_detour<N: Key + Copy>(
  nodes: [N],
  numbers: Map<N, Size>,
  edges: [(N, N)],
  pairs: [(Size, Size)],
  retired: [N],
  marked: [Size],
  path: [Size],
  names: [N],
  from: N,
  to: N,
) {
  require is_numbering(nodes, numbers), mirrors(numbers, edges, pairs), is_named(nodes, path, names)
  require mirrors_nodes(numbers, retired, marked), numbers.has(from), numbers.has(to)
  require is_detour(pairs, marked, path, numbers[from], numbers[to])
  claim is_detour(edges, retired, names, from, to)

  path_carries_over(nodes, numbers, edges, pairs, path, names)
  prove every step in 1..path.size - 1 { retired.has(names[step]) } by {
    prove numbers.has(names[step]) and numbers[names[step]] == path[step]
  }
}

pub proof fn detour_carries_over<N: Key + Copy>(
  nodes: [N],
  numbers: Map<N, Size>,
  edges: [(N, N)],
  pairs: [(Size, Size)],
  retired: [N],
  marked: [Size],
  from: N,
  to: N,
) {
  require is_numbering(nodes, numbers), mirrors(numbers, edges, pairs)
  require mirrors_nodes(numbers, retired, marked), numbers.has(from), numbers.has(to)
  claim has_detour(edges, retired, from, to)
    == has_detour(pairs, marked, numbers[from], numbers[to])

  (source, goal) = (numbers[from], numbers[to])
  prove every walk: Walk<N> {
    if is_detour(edges, retired, walk.nodes, from, to) { has_detour(pairs, marked, source, goal) }
  } by {
    path = walk.nodes.map(node => number_of(numbers, node))
    numbers_are_detour(numbers, edges, pairs, retired, marked, walk.nodes, path, from, to)
    retiring.walk_is_detour(pairs, marked, Walk { nodes: path }, source, goal)
  }

  prove every walk: Walk<Size> {
    if is_detour(pairs, marked, walk.nodes, source, goal) { has_detour(edges, retired, from, to) }
  } by {
    path = walk.nodes
    names = path.map(number => if number < nodes.size { nodes[number] } else { from })
    path_is_known(nodes, numbers, edges, pairs, path)
    names_are_detour(nodes, numbers, edges, pairs, retired, marked, path, names, from, to)
    retiring.walk_is_detour(edges, retired, Walk { nodes: names }, from, to)
  }
}

pub proof fn bridging_carries_over<N: Key + Copy>(
  nodes: [N],
  numbers: Map<N, Size>,
  edges: [(N, N)],
  pairs: [(Size, Size)],
  retired: [N],
  marked: [Size],
  bridges: [(N, N)],
  bridge_pairs: [(Size, Size)],
) {
  require is_numbering(nodes, numbers), mirrors(numbers, edges, pairs)
  require mirrors_nodes(numbers, retired, marked), is_numbered(numbers, bridges, bridge_pairs)
  require is_bridging(bridge_pairs, pairs, marked)
  claim is_bridging(bridges, edges, retired)

  joined = avoiding(edges, retired) + bridges
  joined_pairs = avoiding(pairs, marked) + bridge_pairs
  joining_carries_over(numbers, edges, pairs, retired, marked, bridges, bridge_pairs)
  prove retiring.same_among_remaining(joined, edges, retired) by {
    reach_carries_over(nodes, numbers, edges, pairs)
    reach_carries_over(nodes, numbers, joined, joined_pairs)
  }

  prove every bridge in bridges {
    retiring.is_bridge(edges, retired, bridge) and is_needed(joined, bridge)
  } by {
    prove bridge_pairs.has(pair_of(numbers, bridge))
    detour_carries_over(nodes, numbers, edges, pairs, retired, marked, bridge.0, bridge.1)
    need_carries_over(nodes, numbers, joined, joined_pairs, bridge)
  }
}

proof fn joining_carries_over<N: Key + Copy>(
  numbers: Map<N, Size>,
  edges: [(N, N)],
  pairs: [(Size, Size)],
  retired: [N],
  marked: [Size],
  bridges: [(N, N)],
  bridge_pairs: [(Size, Size)],
) {
  require mirrors(numbers, edges, pairs)
  require mirrors_nodes(numbers, retired, marked), is_numbered(numbers, bridges, bridge_pairs)
  claim mirrors(numbers, avoiding(edges, retired) + bridges, avoiding(pairs, marked) + bridge_pairs)

  prove mirrors(numbers, bridges, bridge_pairs)
  prove mirrors(numbers, avoiding(edges, retired), avoiding(pairs, marked))
}

// A shorter detour between two nodes would be a shorter one between their numbers too.
pub proof fn shortest_detour_carries_over<N: Key + Copy>(
  nodes: [N],
  numbers: Map<N, Size>,
  edges: [(N, N)],
  pairs: [(Size, Size)],
  retired: [N],
  marked: [Size],
  path: [Size],
  from: N,
  to: N,
) {
  require is_numbering(nodes, numbers), mirrors(numbers, edges, pairs)
  require mirrors_nodes(numbers, retired, marked), numbers.has(from), numbers.has(to)
  require retiring.is_shortest_detour(pairs, marked, path, numbers[from], numbers[to])
  claim are_below(path, nodes.size)
  claim retiring.is_shortest_detour(edges, retired, names_of(nodes, path), from, to)

  names = names_of(nodes, path)
  path_is_known(nodes, numbers, edges, pairs, path)
  names_are_detour(nodes, numbers, edges, pairs, retired, marked, path, names, from, to)
  prove every walk: Walk<N> {
    if is_detour(edges, retired, walk.nodes, from, to) { walk.nodes.size >= path.size }
  } by {
    other = walk.nodes.map(node => number_of(numbers, node))
    numbers_are_detour(numbers, edges, pairs, retired, marked, walk.nodes, other, from, to)
    retiring.detour_is_no_shorter(
      pairs,
      marked,
      Walk { nodes: other },
      numbers[from],
      numbers[to],
      path.size,
    )
  }
}
