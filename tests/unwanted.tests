// The rules for unwanted edges, judged by the plain model.

import leangraph { Graph, NeededUnwanted }
import random
import /test/support/plain { numbers_below }
import ./model { Node, NodeCount, Sample }
import ./reduce

fn expect_rules(sample: Sample, unwanted: [(Int, Int)]) {
  graph = Graph<Int>.new(sample.nodes, sample.edges)
  wanted = sample.edges.filter(edge => not unwanted.has(edge))
  relations = model.relations(wanted)
  if unwanted.first_where(edge => not relations.has(edge)) is some(first) {
    expect graph.reduce(sample.pinned, unwanted) fails NeededUnwanted { edge } and edge == first
    expect graph.thinned(sample.pinned, unwanted) fails NeededUnwanted { edge } and edge == first
    return
  }

  reduce.expect_rules(sample.nodes, sample.edges, sample.pinned, unwanted)
  never_drawn = Graph<Int>.new(sample.nodes, wanted)
  expect graph.thinned(sample.pinned, unwanted).edges == never_drawn.thinned(sample.pinned).edges
}

// About a third of the unpinned edges, in any order.
fn some_edges(sample: Sample, seed: u32) -> List<(Int, Int)> {
  var rng = random.new(seed +% 1)
  var edges = sample.edges.filter(edge => not sample.pinned.has(edge) and rng.below(3) == 0)
  rng.shuffle(edit edges)
  edges
}

// Those of `edges` that can go together, so that reducing succeeds.
fn sparable(sample: Sample, edges: [(Int, Int)]) -> List<(Int, Int)> {
  relations = model.relations(sample.edges.filter(edge => not edges.has(edge)))
  edges.filter(edge => relations.has(edge))
}

test "the rules hold for random graphs" (
  edges: List<(Node, Node)>,
  pins: List<(Node, Node)>,
  seed: u32,
) {
  pinned = model.plain_edges(pins)
  sample = Sample { nodes: numbers_below(7), edges: model.plain_edges(edges + pins), pinned }
  unwanted = some_edges(sample, seed)
  expect_rules(sample, unwanted)
  expect_rules(sample, sparable(sample, unwanted))
}

test "the rules hold for graphs with long paths" (node_count: NodeCount, seed: u32) {
  sample = model.sample(node_count, seed)
  unwanted = some_edges(sample, seed)
  expect_rules(sample, unwanted)
  expect_rules(sample, sparable(sample, unwanted))
}

test "the rules hold for every graph of three nodes, with every choice of unwanted edges" {
  for edges in model.graphs_of_three() {
    sample = Sample { nodes: [0, 1, 2], edges, pinned: [] }
    for unwanted in model.subsets(edges) { expect_rules(sample, unwanted) }
  }
}

test "repeats and order among the unwanted edges change nothing" (
  node_count: NodeCount,
  seed: u32,
) {
  sample = model.sample(node_count, seed)
  graph = Graph<Int>.new(sample.nodes, sample.edges)
  unwanted = sparable(sample, some_edges(sample, seed))
  first = graph.reduce(sample.pinned, unwanted)
  second = graph.reduce(sample.pinned, unwanted.reversed() + unwanted)
  expect first.graph.edges == second.graph.edges and first.dropped == second.dropped
}
