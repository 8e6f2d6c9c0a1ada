// Reduces large graphs of several shapes, and retires some of their nodes. It has the judge
// check every answer. The speed scripts beside it try the shapes that are hard to do quickly.

import leangraph { Graph, Reduction, Retirement }
import random
import ./support/charts { Chart }
import ./support/judge
import ./support/plain { Edge, PlainGraph, numbers_below }
import ./support/timing { timed }

type WrongAnswer = nodes | thinned | unwanted | missing_path(Edge) | comparison

// Each node points to the next `reach` nodes.
fn chain(node_count: Size, reach: Size) -> Chart {
  var edges = List<Edge>()
  for from in 0..node_count {
    for to in from + 1..min(from + 1 + reach, node_count) { edges.push((from, to)) }
  }

  spare = edges.filter(((from, to)) => to != from + 1)
  Chart { nodes: numbers_below(node_count), edges, spare }
}

// Each cell points right, down and diagonally.
fn grid(side: Size) -> Chart {
  var edges = List<Edge>()
  for cell in 0..side * side {
    has_right = cell % side < side - 1
    has_below = cell / side < side - 1
    if has_right and has_below { edges.push((cell, cell + side + 1)) }
    if has_right { edges.push((cell, cell + 1)) }
    if has_below { edges.push((cell, cell + side)) }
  }

  spare = edges.filter(((from, to)) => to == from + side + 1)
  Chart { nodes: numbers_below(side * side), edges, spare }
}

fn star(node_count: Size) -> Chart {
  edges = List.filled_by(node_count - 1, at => (0, at + 1))
  Chart { nodes: numbers_below(node_count), edges }
}

fn ring(node_count: Size) -> Chart {
  edges = List.filled_by(node_count, at => (at, (at + 1) % node_count))
  Chart { nodes: numbers_below(node_count), edges }
}

fn tangle(node_count: Size, edge_count: Size) -> Chart {
  var rng = random.new(1)
  edges = List.filled_by(edge_count, _ => (rng.below(node_count), rng.below(node_count)))
  Chart { nodes: numbers_below(node_count), edges, spare: none }
}

fn without_loops(chart: Chart) -> Chart {
  edges = chart.edges.filter(((a, b)) => a != b).map(((a, b)) => (min(a, b), max(a, b)))
  Chart { ..chart, edges }
}

// Pins about one edge in twenty.
fn with_pins(chart: Chart) -> Chart {
  var rng = random.new(2)
  Chart { ..chart, pinned: chart.edges.filter(_ => rng.below(20) == 0) }
}

fn run(shape: Str, chart: Chart) {
  title = "{shape}, reduce with {chart.pinned.size} pins"
  Reduction { graph: lean, dropped } = timed(title, chart, graph => graph.reduce(chart.pinned))
  if lean.nodes != chart.nodes { fail WrongAnswer.nodes }
  judge.check_reduction(chart, lean.edges, dropped)

  graph = Graph<Int>.new(chart.nodes, chart.edges)
  if graph.thinned(chart.pinned).edges != lean.edges { fail WrongAnswer.thinned }
  check_paths(graph)
  check_comparisons(graph, lean, chart.pinned)
}

// Asks for paths between random nodes, which are far longer than most that replace an edge.
fn check_paths(graph: Graph<Int>) {
  var rng = random.new(3), plain_graph = PlainGraph.new(graph.nodes.size, graph.edges)
  edges = Set.of(graph.edges)
  for _ in 0..20 {
    ends = (rng.below(graph.nodes.size), rng.below(graph.nodes.size))
    if graph.path(ends.0, ends.1) is some(path) {
      judge.check_path(edit plain_graph, edges, ends, path)
    } else if plain_graph.distance(ends.0, ends.1) is not none {
      fail WrongAnswer.missing_path(ends)
    }
  }
}

// The judge has found that `lean` is equivalent to `graph`, and that it needs each unpinned edge.
fn check_comparisons(graph: Graph<Int>, lean: Graph<Int>, pinned: [Edge]) {
  if not graph.is_equivalent_to(lean) { fail WrongAnswer.comparison }

  pins = Set.of(pinned)
  removed = lean.edges.last_where(edge => not pins.has(edge)) else panic("few edges are pinned")
  broken = Graph<Int>.new(lean.nodes, lean.edges.filter(edge => edge != removed))
  if lean.difference_from(broken) != :only_here(removed.0, removed.1) {
    fail WrongAnswer.comparison
  }
}

// Names as unwanted half of the edges that go when the chart is listed backward. So they can all
// be spared, though in a loop many of them would otherwise stay.
fn run_with_unwanted(shape: Str, chart: Chart) {
  backward = Graph<Int>.new(chart.nodes.reversed(), chart.edges.reversed()).reduce(chart.pinned)
  var rng = random.new(5)
  unwanted = backward.dropped.map(dropped => dropped.edge).filter(_ => rng.below(2) == 0)

  title = "{shape}, reduce with {unwanted.size} unwanted"
  Reduction { graph: lean, dropped } =
    timed(title, chart, graph => graph.reduce(chart.pinned, unwanted))
  judge.check_reduction(chart, lean.edges, dropped)

  graph = Graph<Int>.new(chart.nodes, chart.edges)
  if graph.thinned(chart.pinned, unwanted).edges != lean.edges { fail WrongAnswer.thinned }
  gone = Set.of(unwanted)
  never_drawn = Graph<Int>.new(chart.nodes, chart.edges.filter(edge => not gone.has(edge)))
  if never_drawn.thinned(chart.pinned).edges != lean.edges { fail WrongAnswer.unwanted }
}

// Retires `count` random nodes, with those of the chart's pins that have no retired end.
fn run_retiring(shape: Str, chart: Chart, count: Size) {
  var rng = random.new(4), retired = copy chart.nodes
  rng.shuffle(edit retired)
  retired.truncate(count)
  gone = Set.of(retired)
  pinned = chart.pinned.filter(((from, to)) => not gone.has(from) and not gone.has(to))

  Retirement { graph: lean, bridges, dropped } =
    timed("{shape}, retire {count}", chart, graph => graph.retire(retired, pinned))
  if lean.nodes != chart.nodes.filter(node => not gone.has(node)) { fail WrongAnswer.nodes }

  // Retiring changes which edges are spare.
  request = Chart { ..chart, pinned, spare: none }
  judge.check_retirement(request, retired, lean.edges, bridges, dropped)

  graph = Graph<Int>.new(chart.nodes, chart.edges)
  if graph.after_retiring(retired, pinned).edges != lean.edges { fail WrongAnswer.thinned }
}

fn main() {
  for (shape, chart) in [
    ("random, no loops", without_loops(tangle(5_000, 25_000))),
    ("random, with loops", tangle(2_000, 5_000)),
    ("grid", grid(50)),
  ] {
    run_with_unwanted(shape, with_pins(chart))
    for count in [10, chart.nodes.size / 3, chart.nodes.size - 200] {
      run_retiring(shape, with_pins(chart), count)
    }
  }

  run("star", star(200_000))
  run("ring", ring(200_000))
  for (shape, chart) in [
    ("total order", chain(500, 500)),
    ("random, no loops", without_loops(tangle(20_000, 100_000))),
    ("random, with loops", tangle(5_000, 25_000)),
    ("grid", grid(300)),
    ("chain", chain(200_000, 5)),
  ] {
    run(shape, chart)
    run(shape, with_pins(chart))
  }
}
