// Judges the answers for a large graph by the rules in NOTES.md, without asking the package whether
// they're right. A chart's nodes have to be numbered from 0.

import leangraph { Bridge, Dropped }
import ./charts { Chart }
import ./plain { Edge, PlainGraph }

pub type Fault =
  | wrong_kept_list
  | wrong_dropped_list
  | lost_pin(Edge)
  | spare_edge(Edge)
  | not_a_path(Edge)
  | not_shortest(Edge)
  | wrong_bridge_list
  | lost_relation(Edge)

// Reachability is unchanged if the kept edges come from the input, and each of the others has a
// path.
pub fn check_reduction(chart: Chart, kept: [Edge], dropped: [Dropped<Int>]) fails Fault {
  given = Set.of(chart.edges).keys()
  is_kept = Set.of(kept)
  if kept != given.filter(edge => is_kept.has(edge)) { fail :wrong_kept_list }
  if dropped.map(entry => entry.edge) != given.filter(edge => not is_kept.has(edge)) {
    fail :wrong_dropped_list
  }

  for pin in chart.pinned {
    if not is_kept.has(pin) { fail :lost_pin(pin) }
  }

  var lean = PlainGraph.new(chart.nodes.size, kept)
  for Dropped { edge, path } in dropped { check_path(edit lean, is_kept, edge, path) }

  // Where the shape doesn't say which edges are spare, each is tried by a search. That takes too
  // long on the largest graphs.
  (pins, spare) = (Set.of(chart.pinned), Set.of(chart.spare else []))
  for edge in kept {
    if pins.has(edge) { continue }
    if spare.has(edge)
        or (chart.spare is none and lean.distance(edge.0, edge.1, avoided: edge) is not none) {
      fail :spare_edge(edge)
    }
  }
}

// The result has to be a reduction of the edges between the remaining nodes, with the bridges.
pub fn check_retirement(
  chart: Chart,
  retired: [Int],
  kept: [Edge],
  bridges: [Bridge<Int>],
  dropped: [Dropped<Int>],
) fails Fault {
  var is_retired = List.filled(chart.nodes.size, false)
  for node in retired { is_retired[node] = true }

  given = Set.of(chart.edges)
  added = bridges.map(bridge => bridge.edge)
  if added != Set.of(added).keys().sorted() or added.any(edge => given.has(edge)) {
    fail :wrong_bridge_list
  }

  joined = chart.edges.filter(((from, to)) => not is_retired[from] and not is_retired[to]) + added
  check_reduction(Chart { ..chart, edges: joined }, kept, dropped)

  var input = PlainGraph.new(chart.nodes.size, chart.edges)
  var with_bridges = PlainGraph.new(chart.nodes.size, joined)
  for Bridge { edge, path } in bridges {
    check_steps(given, edge, path)
    if is_retired[edge.0] or path[1..path.size - 1].any(node => not is_retired[node]) {
      fail :not_a_path(edge)
    }

    if input.exits(edge.0, is_retired).get(edge.1) != path.size - 1 { fail :not_shortest(edge) }
    if with_bridges.distance(edge.0, edge.1, avoided: edge) is not none { fail :spare_edge(edge) }
  }

  for from in 0..chart.nodes.size {
    if is_retired[from] { continue }
    for to, _ in input.exits(from, is_retired) {
      if with_bridges.distance(from, to) is none { fail :lost_relation((from, to)) }
    }
  }
}

// Checks that `path` is a shortest one between `ends`, in `graph`, whose edges are `edges`.
pub fn check_path(edit graph: PlainGraph, edges: Set<Edge>, ends: Edge, path: [Int]) fails Fault {
  check_steps(edges, ends, path)
  if graph.distance(ends.0, ends.1) != path.size - 1 { fail :not_shortest(ends) }
}

fn check_steps(edges: Set<Edge>, ends: Edge, path: [Int]) fails Fault {
  if path.first() != ends.0 or path.last() != ends.1 { fail :not_a_path(ends) }
  for step in 1..path.size {
    if not edges.has((path[step - 1], path[step])) { fail :not_a_path(ends) }
  }
}
