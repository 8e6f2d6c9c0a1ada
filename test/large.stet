// Reduces large graphs of several shapes, checks the answers and prints how long each took.

import leangraph { Graph }
import random

data WrongAnswer { shape: Text }

// Each node points to the next `reach` nodes.
fn chain(node_count: Size, reach: Size) -> List<(Int, Int)> {
  var edges = List<(Int, Int)>()
  for from in 0..node_count {
    for to in from + 1..min(from + 1 + reach, node_count) { edges.push((from, to)) }
  }

  edges
}

// Each cell points right, down and diagonally.
fn grid(side: Size) -> List<(Int, Int)> {
  var edges = List<(Int, Int)>()
  for cell in 0..side * side {
    has_right = cell % side < side - 1
    has_below = cell / side < side - 1
    if has_right and has_below { edges.push((cell, cell + side + 1)) }
    if has_right { edges.push((cell, cell + 1)) }
    if has_below { edges.push((cell, cell + side)) }
  }

  edges
}

fn star(node_count: Size) -> List<(Int, Int)> { List.filled_by(node_count - 1, at => (0, at + 1)) }

fn tangle(node_count: Size, edge_count: Size) -> List<(Int, Int)> {
  var rng = random.new(1)
  List.filled_by(edge_count, _ => (rng.below(node_count), rng.below(node_count)))
}

fn without_loops(edges: [(Int, Int)]) -> List<(Int, Int)> {
  edges.filter(((a, b)) => a != b).map(((a, b)) => (min(a, b), max(a, b)))
}

// `needed` is how many edges should be kept, where the shape settles that.
fn run(shape: Str, node_count: Size, edges: [(Int, Int)], needed: Int? = none) {
  start = Clock.monotonic()
  graph = Graph<Int>.new(List.filled_by(node_count, node => node), edges)
  reduction = graph.reduce()
  elapsed = Clock.monotonic() - start

  kept = reduction.graph.edges.size
  Console.print(
    "{shape}: {node_count} nodes, kept {kept} of {graph.edges.size} edges in {elapsed.ms()} ms"
  )
  is_right = (needed is none or needed == kept)
    and kept + reduction.dropped.size == graph.edges.size
    and graph.is_equivalent_to(reduction.graph)
  if not is_right { fail WrongAnswer { shape } }
}

fn main() {
  run("star", 200_000, star(200_000), needed: 199_999)
  run("total order", 500, chain(500, 500), needed: 499)
  run("random, no loops", 20_000, without_loops(tangle(20_000, 100_000)))
  run("random, with loops", 5_000, tangle(5_000, 25_000))
  run("grid", 90_000, grid(300), needed: 2 * 300 * 299)
  run("chain", 200_000, chain(200_000, 5), needed: 199_999)
}
