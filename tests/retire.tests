// The rules of retiring, judged by the plain model.

import leangraph { Bridge, Dropped, Graph }
import random
import /test/support/plain { numbers_below }
import ./model { Node, NodeCount }

fn expect_rules(nodes: [Int], edges: [(Int, Int)], retired: [Int], pinned: [(Int, Int)]) {
  graph = Graph<Int>.new(nodes, edges)
  retirement = graph.retire(retired, pinned)
  lean = retirement.graph
  direct = model.edges_between_remaining(graph.edges, retired)
  relations = Set.of(model.edges_between_remaining(model.relations(edges).keys(), retired))
  bridges = lean.edges.filter(edge => not edges.has(edge))

  alone = graph.after_retiring(retired, pinned)
  expect alone.nodes == lean.nodes and alone.edges == lean.edges
  expect lean.nodes == nodes.filter(node => not retired.has(node))
  expect model.relations(lean.edges) == relations
  expect lean.edges == direct.filter(edge => lean.edges.has(edge)) + bridges
  places = bridges.map(((from, to)) => (place_of(nodes, from), place_of(nodes, to)))
  expect places == Set.of(places).keys().sorted()
  expect pinned.all(edge => lean.edges.has(edge))
  for edge in lean.edges {
    expect pinned.has(edge) or relations_without(lean.edges, edge) != relations
  }

  expect retirement.bridges.map(bridge => bridge.edge) == bridges
  for Bridge { edge, path } in retirement.bridges {
    expect relations_without(direct + bridges, edge) != relations
    expect model.is_path(edges, path, edge.0, edge.1)
    expect path[1..path.size - 1].all(node => retired.has(node))
    expect model.detour_distance(edges, retired, edge.0, edge.1) == path.size - 1
  }

  distances = model.distances(lean.edges)
  expect retirement.dropped.map(dropped => dropped.edge)
    == direct.filter(edge => not lean.edges.has(edge))
  for Dropped { edge, path } in retirement.dropped {
    expect model.is_path(lean.edges, path, edge.0, edge.1) and path.size - 1 == distances[edge]
  }
}

fn place_of(nodes: [Int], node: Int) -> Int { nodes.find(node) else panic("the node is listed") }

fn relations_without(edges: [(Int, Int)], removed: (Int, Int)) -> Set<(Int, Int)> {
  model.relations(edges.filter(edge => edge != removed))
}

data Request { graph: Graph<Int>, retired: List<Int>, pinned: List<(Int, Int)> }

// Retires a quarter, a half or three quarters of a sample's nodes, and keeps the pins that it can.
fn request(node_count: NodeCount, seed: u32) -> Request {
  sample = model.sample(node_count, seed)
  var rng = random.new(seed +% 1)
  quarters = 1 + rng.below(3)
  retired = sample.nodes.filter(_ => rng.below(4) < quarters)
  pinned = model.edges_between_remaining(sample.pinned, retired)
  Request { graph: Graph<Int>.new(sample.nodes, sample.edges), retired, pinned }
}

test "the rules hold for an empty graph" { expect_rules([], [], [], []) }

test "the rules hold for random graphs" (
  free: List<(Node, Node)>,
  pinned: List<(Node, Node)>,
  is_retired: [Bool; 7],
) {
  nodes = numbers_below(7)
  retired = nodes.filter(node => is_retired[node])
  pins = model.edges_between_remaining(model.plain_edges(pinned), retired)
  expect_rules(nodes, model.plain_edges(free), retired, [])
  expect_rules(nodes, model.plain_edges(free + pinned), retired, pins)
}

test "the rules hold for graphs with long paths" (node_count: NodeCount, seed: u32) {
  Request { graph, retired, pinned } = request(node_count, seed)
  expect_rules(graph.nodes, graph.edges, retired, pinned)
}

test "the rules hold for every graph of three nodes, with every choice of nodes to retire" {
  nodes = [0, 1, 2]
  for edges in model.graphs_of_three() {
    for retired in model.subsets(nodes) { expect_rules(nodes, edges, retired, []) }
  }
}

test "retiring nothing is reducing" (node_count: NodeCount, seed: u32) {
  Request { graph, pinned, .. } = request(node_count, seed)
  (retirement, reduction) = (graph.retire([], pinned), graph.reduce(pinned))
  expect retirement.graph.nodes == graph.nodes and retirement.graph.edges == reduction.graph.edges
  expect retirement.dropped == reduction.dropped and retirement.bridges == []
}

test "repeats and order among the retired nodes or the pins change nothing" (
  node_count: NodeCount,
  seed: u32,
) {
  Request { graph, retired, pinned } = request(node_count, seed)
  first = graph.retire(retired, pinned)
  second = graph.retire(retired.reversed() + retired, pinned.reversed() + pinned)
  expect first.graph.nodes == second.graph.nodes and first.graph.edges == second.graph.edges
  expect first.bridges == second.bridges and first.dropped == second.dropped
}

test "the result answers as a graph that's built from its nodes and edges does" (
  node_count: NodeCount,
  seed: u32,
) {
  Request { graph, retired, pinned } = request(node_count, seed)
  lean = graph.after_retiring(retired, pinned)
  loaded = Graph<Int>.new(lean.nodes, lean.edges)

  expect lean.is_equivalent_to(loaded) and lean.reduce().dropped == loaded.reduce().dropped
  for from in graph.nodes {
    for to in graph.nodes { expect lean.path(from, to) == loaded.path(from, to) }
  }

  more = lean.nodes.first_items(lean.nodes.size / 2)
  expect lean.after_retiring(more).edges == loaded.after_retiring(more).edges
  expect lean.after_retiring(more).is_equivalent_to(graph.after_retiring(retired + more))
}
