import leangraph { Dropped, Graph, UnknownPin }
import /test/support/plain { numbers_below }
import ./model { Node, NodeCount }
import ./spelling { arrows, chart, explained }

fn kept(edges: [(Int, Int)], pinned: [(Int, Int)] = []) -> List<(Int, Int)> {
  Graph<Int>.new(numbers_below(7), edges).reduce(pinned).graph.edges
}

test "a shortcut goes, wherever it's listed" {
  expect kept([(0, 2), (0, 1), (1, 2)]) == [(0, 1), (1, 2)]
  expect kept([(1, 2), (0, 1), (0, 2)]) == [(1, 2), (0, 1)]
}

test "a pinned shortcut stays" {
  expect kept([(0, 1), (1, 2), (0, 2)], [(0, 2), (0, 2)]) == [(0, 1), (1, 2), (0, 2)]
}

test "a pin has to be one of the edges" {
  expect kept([(0, 1), (1, 2)], [(0, 2)]) fails UnknownPin { edge: (0, 2) }
  expect kept([(0, 1)], [(0, 1), (0, 99)]) fails UnknownPin { edge: (0, 99) }
  expect "{UnknownPin { edge: (0, 2) }}" == "the pinned edge from 0 to 2 isn't in the graph"
}

test "of several unknown pins, the failure names the first" {
  graph = Graph<Int>.new([0, 1, 2], [(0, 1), (1, 2)])

  // One joins two of the nodes, one runs against an edge, and one has an unknown node.
  unknown = [(0, 2), (1, 0), (9, 1)]
  first = each(unknown)
  pinned = [(1, 2), first] + unknown.filter(pin => pin != first) + [(0, 1)]
  expect graph.reduce(pinned) fails UnknownPin { edge } and edge == first
  expect graph.thinned(pinned) fails UnknownPin { edge } and edge == first
}

test "of two ways into a loop, just one stays, and a pin decides which" {
  edges = [(0, 1), (0, 2), (1, 2), (2, 1)]
  expect kept(edges) == [(0, 1), (1, 2), (2, 1)]
  expect kept(edges, [(0, 2)]) == [(0, 2), (1, 2), (2, 1)]
}

test "a loop loses its chords" {
  ring = [(0, 1), (1, 2), (2, 3), (3, 0)]
  expect kept(ring + [(0, 2), (2, 0)]) == ring
}

test "an edge from a node to itself goes only if a longer loop replaces it" {
  expect kept([(0, 0), (0, 1)]) == [(0, 0), (0, 1)]
  expect kept([(0, 0), (0, 1), (1, 0)]) == [(0, 1), (1, 0)]
}

test "a pinned edge from a node to itself stays on a longer loop" {
  reduction = chart("AB", "AA AB BA BB").reduce(arrows("AA"))
  expect reduction.graph.edges == arrows("AA AB BA")
  expect reduction.dropped.map(dropped => explained(dropped.edge, dropped.path)) == ["BB by BAB"]
}

test "a replacement path doesn't use another dropped edge" {
  graph = Graph<Text>.new(
    ["a", "b", "c", "d"],
    [("b", "d"), ("a", "d"), ("a", "b"), ("b", "c"), ("c", "d")],
  )
  expect graph.reduce().dropped == [
    Dropped<Text> { edge: ("b", "d"), path: ["b", "c", "d"] },
    Dropped<Text> { edge: ("a", "d"), path: ["a", "b", "c", "d"] },
  ]
}

test "a replacement path takes the shorter of two long ways, whichever is listed first" {
  long_way = List.filled_by(20, at => (at, at + 1))
  short_way = [(0, 21)] + List.filled_by(17, at => (at + 21, at + 22)) + [(38, 20)]
  ways = each(long_way + short_way, short_way + long_way)
  reduction = Graph<Int>.new(numbers_below(39), [(0, 20)] + ways).reduce()
  path = [0] + List.filled_by(18, at => at + 21) + [20]
  expect reduction.dropped == [Dropped<Int> { edge: (0, 20), path }]
}

pub fn expect_rules(
  nodes: [Int],
  edges: [(Int, Int)],
  pinned: [(Int, Int)],
  unwanted: [(Int, Int)] = [],
) {
  graph = Graph<Int>.new(nodes, edges)
  reduction = graph.reduce(pinned, unwanted)
  lean = reduction.graph
  relations = model.relations(edges)

  expect lean.nodes == graph.nodes and lean.edges == graph.thinned(pinned, unwanted).edges
  expect model.relations(lean.edges) == relations
  expect lean.edges == graph.edges.filter(edge => lean.edges.has(edge))
  expect pinned.all(edge => lean.edges.has(edge))
  expect not unwanted.any(edge => lean.edges.has(edge))
  for edge in lean.edges {
    expect pinned.has(edge)
      or model.relations(lean.edges.filter(other => other != edge)) != relations
  }

  distances = model.distances(lean.edges)
  expect reduction.dropped.map(dropped => dropped.edge)
    == graph.edges.filter(edge => not lean.edges.has(edge))
  for Dropped { edge, path } in reduction.dropped {
    expect model.is_path(lean.edges, path, edge.0, edge.1)
    expect path.size - 1 == distances[edge]

    // The rule is just that both paths are shortest. They're also the same one, but only in a graph
    // without a hub, whose edges `reduce` may take in another order than `path` does.
    asked = lean.path(edge.0, edge.1) else []
    expect asked.size == path.size
    expect asked == path or has_hub(lean)
  }
}

// Whether a node has so many edges out that src/hubs.stet may sort them.
fn has_hub(graph: Graph<Int>) -> Bool {
  graph.nodes.any(node => graph.edges.count(edge => edge.0 == node) >= 32)
}

test "the rules hold for an empty graph" { expect_rules([], [], []) }

test "the rules hold for a graph with a hub" {
  fan = List.filled_by(100, at => (1, 102 - at))
  expect_rules(numbers_below(103), [(0, 1)] + fan + [(3, 2), (102, 2), (0, 2)], [])
}

test "the rules hold for random graphs" (free: List<(Node, Node)>, pinned: List<(Node, Node)>) {
  expect_rules(numbers_below(7), model.plain_edges(free), [])
  expect_rules(numbers_below(7), model.plain_edges(free + pinned), model.plain_edges(pinned))
}

test "the rules hold for graphs with long paths" (node_count: NodeCount, seed: u32) {
  sample = model.sample(node_count, seed)
  expect_rules(sample.nodes, sample.edges, sample.pinned)
}

test "the rules hold for every graph of three nodes, with every choice of pins" {
  for edges in model.graphs_of_three() {
    for pinned in model.subsets(edges) { expect_rules([0, 1, 2], edges, pinned) }
  }
}
