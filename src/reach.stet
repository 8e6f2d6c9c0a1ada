// What it means for one node to reach another, and the lemmas that follow. The claims are written
// in these terms. Nothing here is compiled.
//
// An importer's prover repeats these proofs for its own type of node, so they spell out more steps
// than the types here need.

// Whether `path` leads from `from` to `to`, along one or more of `edges`.
pub spec fn is_path<N: Equal + Copy>(edges: [(N, N)], path: [N], from: N, to: N) -> Bool {
  path.size >= 2
    and path[0] == from
    and path[path.size - 1] == to
    and every step in 1..path.size { edges.has((path[step - 1], path[step])) }
}

// Unlike a List in code, this can be any length.
pub spec data Walk<N: Equal + Copy> { nodes: List<N> }

pub spec fn reaches<N: Equal + Copy>(edges: [(N, N)], from: N, to: N) -> Bool {
  opaque

  any walk: Walk<N> { is_path(edges, walk.nodes, from, to) }
}

// Whether `path` leads from `from` to `to`, and no other path does so in fewer edges.
pub spec fn is_shortest_path<N: Equal + Copy>(edges: [(N, N)], path: [N], from: N, to: N) -> Bool {
  is_path(edges, path, from, to) and no_path_is_shorter(edges, from, to, path.size)
}

// Whether every path from `from` to `to` lists at least `size` nodes.
pub spec fn no_path_is_shorter<N: Equal + Copy>(
  edges: [(N, N)],
  from: N,
  to: N,
  size: Int,
) -> Bool {
  opaque

  every walk: Walk<N> {
    if is_path(edges, walk.nodes, from, to) { walk.nodes.size >= size }
  }
}

pub spec fn same_reachability<N: Equal + Copy>(edges: [(N, N)], others: [(N, N)]) -> Bool {
  every from: N, to: N { reaches(edges, from, to) == reaches(others, from, to) }
}

// Whether `edges` has a path for each of `others`.
pub spec fn implies<N: Equal + Copy>(edges: [(N, N)], others: [(N, N)]) -> Bool {
  every other in others { reaches(edges, other.0, other.1) }
}

// Whether `edge` is the first of `others` for which `edges` has no path.
pub spec fn is_first_unimplied<N: Equal + Copy>(
  edges: [(N, N)],
  others: [(N, N)],
  edge: (N, N),
) -> Bool {
  others.first_where(other => not reaches(edges, other.0, other.1)) == edge
}

pub spec fn is_subset<T: Equal + Copy>(items: [T], others: [T]) -> Bool {
  every item in items { others.has(item) }
}

pub spec fn without<N: Equal + Copy>(edges: [(N, N)], removed: (N, N)) -> List<(N, N)> {
  opaque

  claim every edge: (N, N) { result.has(edge) == (edges.has(edge) and edge != removed) }

  edges.filter(edge => edge != removed)
}

// Those of `edges` that aren't `unwanted`, in their order.
pub spec fn apart_from<N: Equal + Copy>(edges: [(N, N)], unwanted: [(N, N)]) -> List<(N, N)> {
  opaque

  claim every edge: (N, N) {
    result.has(edge) == (edges.has(edge) and not unwanted.has(edge))
  }

  edges.filter(edge => not unwanted.has(edge))
}

// Whether `edge` is the only way from its start to its end.
pub spec fn is_needed<N: Equal + Copy>(edges: [(N, N)], edge: (N, N)) -> Bool {
  not reaches(without(edges, edge), edge.0, edge.1)
}

pub proof fn path_reaches<N: Equal + Copy>(edges: [(N, N)], path: [N], from: N, to: N) {
  require is_path(edges, path, from, to)
  claim reaches(edges, from, to)

  walk_reaches(edges, Walk { nodes: path }, from, to)
}

proof fn walk_reaches<N: Equal + Copy>(edges: [(N, N)], walk: Walk<N>, from: N, to: N) {
  require is_path(edges, walk.nodes, from, to)
  claim reaches(edges, from, to)
}

pub proof fn walk_is_no_shorter<N: Equal + Copy>(
  edges: [(N, N)],
  walk: Walk<N>,
  from: N,
  to: N,
  size: Int,
) {
  require is_path(edges, walk.nodes, from, to), no_path_is_shorter(edges, from, to, size)
  claim walk.nodes.size >= size
}

pub proof fn edge_reaches<N: Equal + Copy>(edges: [(N, N)], from: N, to: N) {
  require edges.has((from, to))
  claim reaches(edges, from, to)

  path_reaches(edges, [from, to], from, to)
}

pub proof fn implies_itself<N: Equal + Copy>(edges: [(N, N)]) {
  claim implies(edges, edges)

  prove every edge in edges { reaches(edges, edge.0, edge.1) } by {
    edge_reaches(edges, edge.0, edge.1)
  }
}

pub proof fn reaches_through<N: Equal + Copy>(edges: [(N, N)], from: N, middle: N, to: N) {
  require reaches(edges, from, middle), reaches(edges, middle, to)
  claim reaches(edges, from, to)

  prove every first: Walk<N> {
    if is_path(edges, first.nodes, from, middle) { reaches(edges, from, to) }
  } by {
    prove every second: Walk<N> {
      if is_path(edges, second.nodes, middle, to) { reaches(edges, from, to) }
    } by {
      path_reaches(edges, first.nodes + second.nodes[1..], from, to)
    }
  }
}

// Edges that imply each of a graph's edges imply each of its paths too.
pub proof fn implied_reaches<N: Equal + Copy>(edges: [(N, N)], others: [(N, N)]) {
  require implies(edges, others)
  claim every from: N, to: N {
    if reaches(others, from, to) { reaches(edges, from, to) }
  } by {
    prove every walk: Walk<N> {
      if is_path(others, walk.nodes, from, to) { reaches(edges, from, to) }
    } by {
      implied_steps(edges, others, walk.nodes, from, to, walk.nodes.size - 1)
    }
  }
}

proof fn implied_steps<N: Equal + Copy>(
  edges: [(N, N)],
  others: [(N, N)],
  path: [N],
  from: N,
  to: N,
  steps: Int,
) {
  require implies(edges, others), is_path(others, path, from, to), 1 <= steps < path.size
  decreases steps
  claim reaches(edges, from, path[steps])

  prove others.has((path[steps - 1], path[steps]))

  if steps > 1 {
    implied_steps(edges, others, path, from, to, steps - 1)
    reaches_through(edges, from, path[steps - 1], path[steps])
  }
}

pub proof fn subset_reaches<N: Equal + Copy>(fewer: [(N, N)], edges: [(N, N)]) {
  require is_subset(fewer, edges)
  claim every from: N, to: N {
    if reaches(fewer, from, to) { reaches(edges, from, to) }
  }

  prove every edge in fewer { reaches(edges, edge.0, edge.1) } by {
    edge_reaches(edges, edge.0, edge.1)
  }

  implied_reaches(edges, fewer)
}

// Edges can go together without losing a relation exactly when the others have a path for each.
pub proof fn spared_if_implied<N: Equal + Copy>(edges: [(N, N)], unwanted: [(N, N)]) {
  require is_subset(unwanted, edges)
  claim same_reachability(apart_from(edges, unwanted), edges)
    == implies(apart_from(edges, unwanted), unwanted)

  wanted = apart_from(edges, unwanted)
  implies_itself(edges)
  if implies(wanted, unwanted) {
    implies_itself(wanted)
    implied_reaches(wanted, edges)
    subset_reaches(wanted, edges)
  }
}

pub proof fn stays_needed<N: Equal + Copy>(fewer: [(N, N)], edges: [(N, N)]) {
  require is_subset(fewer, edges)
  claim every edge: (N, N) {
    if is_needed(edges, edge) { is_needed(fewer, edge) }
  } by {
    subset_reaches(without(fewer, edge), without(edges, edge))
  }
}

// If no edge leaves a set of nodes, then no path does.
pub proof fn stays_inside<N: Equal + Copy>(
  edges: [(N, N)],
  is_inside: fn(N) -> Bool,
  from: N,
  to: N,
) {
  require every edge in edges {
    if edge.0 == from or is_inside(edge.0) { is_inside(edge.1) }
  }

  claim if reaches(edges, from, to) { is_inside(to) }

  prove every walk: Walk<N> {
    if is_path(edges, walk.nodes, from, to) { is_inside(to) }
  } by {
    steps_stay_inside(edges, is_inside, walk.nodes, from, to, walk.nodes.size - 1)
  }
}

proof fn steps_stay_inside<N: Equal + Copy>(
  edges: [(N, N)],
  is_inside: fn(N) -> Bool,
  path: [N],
  from: N,
  to: N,
  steps: Int,
) {
  require every edge in edges {
    if edge.0 == from or is_inside(edge.0) { is_inside(edge.1) }
  }

  require is_path(edges, path, from, to), 1 <= steps < path.size
  decreases steps
  claim is_inside(path[steps])

  prove edges.has((path[steps - 1], path[steps]))

  if steps > 1 {
    steps_stay_inside(edges, is_inside, path, from, to, steps - 1)
  }
}

// If the edges from `from` lead to level 0, and no edge climbs more than one level, then a path
// needs another edge for each level that it climbs.
pub proof fn climbs_slowly<N: Equal + Copy>(
  edges: [(N, N)],
  level_of: fn(N) -> Int,
  from: N,
  to: N,
) {
  require every edge in edges { level_of(edge.1) <= level_of(edge.0) + 1 }
  require every edge in edges { edge.0 != from or level_of(edge.1) == 0 }
  claim no_path_is_shorter(edges, from, to, level_of(to) + 2)

  prove every walk: Walk<N> {
    if is_path(edges, walk.nodes, from, to) { walk.nodes.size >= level_of(to) + 2 }
  } by {
    steps_climb_slowly(edges, level_of, walk.nodes, from, to, walk.nodes.size - 1)
  }
}

proof fn steps_climb_slowly<N: Equal + Copy>(
  edges: [(N, N)],
  level_of: fn(N) -> Int,
  path: [N],
  from: N,
  to: N,
  steps: Int,
) {
  require every edge in edges { level_of(edge.1) <= level_of(edge.0) + 1 }
  require every edge in edges { edge.0 != from or level_of(edge.1) == 0 }
  require is_path(edges, path, from, to), 1 <= steps < path.size
  decreases steps
  claim level_of(path[steps]) < steps

  prove edges.has((path[steps - 1], path[steps]))

  if steps > 1 {
    steps_climb_slowly(edges, level_of, path, from, to, steps - 1)
  }
}
