// A graph's answers follow from its nodes and edges, however it was made.

import leangraph { Graph }
import ./model { NodeCount }

// Two ways of the same length lead from 0 to 3, and so does a shortcut.
fn diamond() -> Graph<Int> {
  Graph<Int>.new([0, 1, 2, 3], [(0, 1), (0, 2), (1, 3), (2, 3), (0, 3)])
}

// What a user would get by saving a graph and loading it again.
fn reloaded(graph: Graph<Int>) -> Graph<Int> { Graph<Int>.new(graph.nodes, graph.edges) }

test "a lean graph gives the same path after it's saved and loaded" {
  lean = diamond().thinned()
  expect lean.path(0, 3) == reloaded(lean).path(0, 3)
}

test "the order of the pins doesn't change a replacement path" {
  expect diamond().reduce([(0, 1), (0, 2)]).dropped == diamond().reduce([(0, 2), (0, 1)]).dropped
}

test "pins that were lifted don't decide which way into a loop stays" {
  graph = Graph<Int>.new([0, 1, 2], [(0, 1), (0, 2), (1, 2), (2, 1)])
  unchanged = graph.thinned([(0, 2), (0, 1)])
  expect unchanged.edges == graph.edges
  expect unchanged.thinned().edges == graph.thinned().edges
}

test "a lean graph answers as one that's built from its nodes and edges does" (
  node_count: NodeCount,
  seed: u32,
) {
  sample = model.sample(node_count, seed)
  lean = Graph<Int>.new(sample.nodes, sample.edges).thinned(sample.pinned)
  loaded = reloaded(lean)

  expect lean.reduce().dropped == loaded.reduce().dropped
  for from in lean.nodes {
    for to in lean.nodes { expect lean.path(from, to) == loaded.path(from, to) }
  }
}

test "the order of the pins changes nothing" (node_count: NodeCount, seed: u32) {
  sample = model.sample(node_count, seed)
  graph = Graph<Int>.new(sample.nodes, sample.edges)
  expect graph.reduce(sample.pinned).dropped == graph.reduce(sample.pinned.reversed()).dropped
}
