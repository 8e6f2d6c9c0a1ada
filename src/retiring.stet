// What it means to bridge over retired nodes, and the lemmas that follow. The claims about retiring
// are written in these terms. Nothing here is compiled.
//
// An importer's prover repeats these proofs for its own type of node, so they spell out more steps
// than the types here need.

import ./ordering { keeps_order }
import ./reach { Walk, is_needed, is_path, is_subset, reaches }

// Whether `path` leads from `from` to `to`, and all of its inner nodes are retired.
pub spec fn is_detour<N: Equal + Copy>(
  edges: [(N, N)],
  retired: [N],
  path: [N],
  from: N,
  to: N,
) -> Bool {
  is_path(edges, path, from, to) and every step in 1..path.size - 1 { retired.has(path[step]) }
}

pub spec fn has_detour<N: Equal + Copy>(edges: [(N, N)], retired: [N], from: N, to: N) -> Bool {
  opaque

  any walk: Walk<N> { is_detour(edges, retired, walk.nodes, from, to) }
}

// Whether `path` is a detour from `from` to `to`, and no other has fewer edges.
pub spec fn is_shortest_detour<N: Equal + Copy>(
  edges: [(N, N)],
  retired: [N],
  path: [N],
  from: N,
  to: N,
) -> Bool {
  is_detour(edges, retired, path, from, to)
    and no_detour_is_shorter(edges, retired, from, to, path.size)
}

// Whether every detour from `from` to `to` lists at least `size` nodes.
pub spec fn no_detour_is_shorter<N: Equal + Copy>(
  edges: [(N, N)],
  retired: [N],
  from: N,
  to: N,
  size: Int,
) -> Bool {
  opaque

  every walk: Walk<N> {
    if is_detour(edges, retired, walk.nodes, from, to) { walk.nodes.size >= size }
  }
}

// The edges with no retired end, in their order.
pub spec fn avoiding<N: Equal + Copy>(edges: [(N, N)], retired: [N]) -> List<(N, N)> {
  opaque

  claim every edge: (N, N) {
    result.has(edge) == (edges.has(edge) and not retired.has(edge.0) and not retired.has(edge.1))
  }

  edges.filter(edge => not retired.has(edge.0) and not retired.has(edge.1))
}

// Those of `others` that `edges` lacks, in their order.
pub spec fn added_to<N: Equal + Copy>(edges: [(N, N)], others: [(N, N)]) -> List<(N, N)> {
  others.filter(edge => not edges.has(edge))
}

// Whether the remaining nodes reach one another along `edges` just as they do along `others`.
pub spec fn same_among_remaining<N: Equal + Copy>(
  edges: [(N, N)],
  others: [(N, N)],
  retired: [N],
) -> Bool {
  every from: N, to: N {
    retired.has(from) or retired.has(to) or reaches(edges, from, to) == reaches(others, from, to)
  }
}

// Whether `edge` is missing from `edges`, and joins two remaining nodes that a detour joins.
pub spec fn is_bridge<N: Equal + Copy>(edges: [(N, N)], retired: [N], edge: (N, N)) -> Bool {
  not edges.has(edge)
    and not retired.has(edge.0)
    and not retired.has(edge.1)
    and has_detour(edges, retired, edge.0, edge.1)
}

// Whether `bridges`, together with all the edges between remaining nodes, keep those nodes'
// relations, and none of the bridges could be spared.
pub spec fn is_bridging<N: Equal + Copy>(bridges: [(N, N)], edges: [(N, N)], retired: [N]) -> Bool {
  joined = avoiding(edges, retired) + bridges
  same_among_remaining(joined, edges, retired) and every bridge in bridges {
    is_bridge(edges, retired, bridge) and is_needed(joined, bridge)
  }
}

pub proof fn walk_is_detour<N: Equal + Copy>(
  edges: [(N, N)],
  retired: [N],
  walk: Walk<N>,
  from: N,
  to: N,
) {
  require is_detour(edges, retired, walk.nodes, from, to)
  claim has_detour(edges, retired, from, to)
}

pub proof fn detour_is_no_shorter<N: Equal + Copy>(
  edges: [(N, N)],
  retired: [N],
  walk: Walk<N>,
  from: N,
  to: N,
  size: Int,
) {
  require is_detour(edges, retired, walk.nodes, from, to)
  require no_detour_is_shorter(edges, retired, from, to, size)
  claim walk.nodes.size >= size
}

pub proof fn edge_is_detour<N: Equal + Copy>(edges: [(N, N)], retired: [N], from: N, to: N) {
  require edges.has((from, to))
  claim has_detour(edges, retired, from, to)

  walk_is_detour(edges, retired, Walk { nodes: [from, to] }, from, to)
}

pub proof fn detour_extends<N: Equal + Copy>(
  edges: [(N, N)],
  retired: [N],
  from: N,
  middle: N,
  to: N,
) {
  require has_detour(edges, retired, from, middle), retired.has(middle), edges.has((middle, to))
  claim has_detour(edges, retired, from, to)

  prove every walk: Walk<N> {
    if is_detour(edges, retired, walk.nodes, from, middle) { has_detour(edges, retired, from, to) }
  } by {
    walk_is_detour(edges, retired, Walk { nodes: walk.nodes + [to] }, from, to)
  }
}

// Whether `others` has each of `edges` that a detour from `from` could use.
pub spec fn has_detours_of<N: Equal + Copy>(
  others: [(N, N)],
  edges: [(N, N)],
  retired: [N],
  from: N,
) -> Bool {
  every edge in edges {
    if edge.0 == from or retired.has(edge.0) { others.has(edge) }
  }
}

pub proof fn detour_is_path<N: Equal + Copy>(
  edges: [(N, N)],
  retired: [N],
  others: [(N, N)],
  path: [N],
  from: N,
  to: N,
) {
  require is_detour(edges, retired, path, from, to), has_detours_of(others, edges, retired, from)
  claim is_path(others, path, from, to)

  prove every step in 1..path.size { others.has((path[step - 1], path[step])) } by {
    prove edges.has((path[step - 1], path[step]))
    prove step == 1 or retired.has(path[step - 1])
  }
}

pub proof fn detour_reaches<N: Equal + Copy>(
  edges: [(N, N)],
  retired: [N],
  others: [(N, N)],
  from: N,
  to: N,
) {
  require has_detour(edges, retired, from, to), has_detours_of(others, edges, retired, from)
  claim reaches(others, from, to)

  prove every walk: Walk<N> {
    if is_detour(edges, retired, walk.nodes, from, to) { reaches(others, from, to) }
  } by {
    detour_is_path(edges, retired, others, walk.nodes, from, to)
    reach.path_reaches(others, walk.nodes, from, to)
  }
}

// Thinning can't drop a bridge, since even all the other edges together couldn't replace it.
pub proof fn thinning_keeps_bridges<N: Equal + Copy>(
  edges: [(N, N)],
  retired: [N],
  bridges: [(N, N)],
  joined: [(N, N)],
  kept: [(N, N)],
) {
  require is_bridging(bridges, edges, retired), joined == avoiding(edges, retired) + bridges
  require keeps_order(kept, joined), is_subset(kept, joined), reach.same_reachability(kept, joined)
  claim same_among_remaining(kept, edges, retired)
  claim kept == edges.filter(edge => kept.has(edge)) + bridges and added_to(edges, kept) == bridges

  prove every bridge in bridges { kept.has(bridge) } by {
    reach.edge_reaches(joined, bridge.0, bridge.1)
    if not kept.has(bridge) { reach.subset_reaches(kept, reach.without(joined, bridge)) }
  }

  direct = avoiding(edges, retired)
  given = edges.filter(edge => kept.has(edge))
  filter_join(direct, bridges, edge => kept.has(edge))
  filter_all(bridges, edge => kept.has(edge))
  avoiding_changes_nothing(edges, retired, kept)
  prove kept == given + bridges
  added_follow_given(edges, given, bridges)
}

// Without its bridges, a lean graph has some of the edges between remaining nodes, in their order.
pub proof fn kept_are_in_order<N: Equal + Copy>(
  edges: [(N, N)],
  retired: [N],
  lean: [(N, N)],
  kept: [(N, N)],
) {
  require kept == edges.filter(edge => lean.has(edge))
  require every edge in lean { not retired.has(edge.0) and not retired.has(edge.1) }
  claim keeps_order(kept, avoiding(edges, retired))
  claim avoiding(edges, retired).filter(edge => not kept.has(edge))
    == avoiding(edges, retired).filter(edge => not lean.has(edge))

  direct = avoiding(edges, retired)
  prove every edge in direct { kept.has(edge) == lean.has(edge) }
  filter_same(direct, edge => kept.has(edge), edge => lean.has(edge))
  filter_same(direct, edge => not kept.has(edge), edge => not lean.has(edge))
  avoiding_changes_nothing(edges, retired, lean)
}

proof fn avoiding_changes_nothing<N: Equal + Copy>(edges: [(N, N)], retired: [N], kept: [(N, N)]) {
  require every edge in kept { not retired.has(edge.0) and not retired.has(edge.1) }
  decreases edges.size
  claim avoiding(edges, retired).filter(edge => kept.has(edge))
    == edges.filter(edge => kept.has(edge))

  if edges.size > 0 {
    avoiding_changes_nothing(edges[..edges.size - 1], retired, kept)
  }
}

proof fn added_follow_given<N: Equal + Copy>(edges: [(N, N)], given: [(N, N)], added: [(N, N)]) {
  require is_subset(given, edges), every edge in added { not edges.has(edge) }
  claim added_to(edges, given + added) == added

  filter_join(given, added, edge => not edges.has(edge))
  filter_none(given, edge => not edges.has(edge))
  filter_all(added, edge => not edges.has(edge))
}
