// Times the package's calls on large charts, and checks them against the answers that are known.
// The scripts test/speed_*.stet use it, each for the family of shapes that its head describes.

import leangraph { Bridge, Dropped, Graph, Reduction, Retirement }
import random
import ./charts { Chart, each_form, needed_edges, shuffled, spare_edges, with_shortcuts }
import ./judge
import ./plain { Edge }

// For one call, with the building of its graph. Each takes a few seconds at most. This leaves room
// for a slow, busy machine, but not for a search of the whole chart from each of its nodes, which
// can take minutes.
const time_limit = 10s

pub type Fault = too_slow | wrong_answer

// Builds the chart's graph and makes `call` on it. It fails if that takes too long.
pub fn timed<T: Owned, E>(title: Str, chart: Chart, call: fn(Graph<Int>) -> T fails E) -> T {
  start = Clock.monotonic()
  answer = call(Graph<Int>.new(chart.nodes, chart.edges))
  elapsed = Clock.monotonic() - start

  Console.print("{title}: {chart.nodes.size} nodes, {chart.edges.size} edges, {elapsed.ms()} ms")
  if elapsed > time_limit { fail Fault.too_slow }
  answer
}

// Times and checks `reduce`, and returns the lean graph. Each spare edge has to skip just one node.
pub fn check_reducing(shape: Str, chart: Chart, unwanted: [Edge] = []) -> Graph<Int> {
  title = if unwanted.is_empty() { "{shape}, reduce" } else { "{shape}, reduce with unwanted" }
  reduction = timed(title, chart, graph => graph.reduce(unwanted: unwanted))
  spare = Set.of(spare_edges(chart))
  if reduction.graph.edges != needed_edges(chart)
      or reduction.dropped.map(entry => entry.edge) != chart.edges.filter(edge => spare.has(edge))
      or not are_short_paths(reduction.dropped, reduction.graph.edges) {
    fail Fault.wrong_answer
  }

  reduction.graph
}

// Does that for each call that reduces or compares.
pub fn check_each_call(shape: Str, chart: Chart) {
  lean = check_reducing(shape, chart)
  spare = spare_edges(chart)
  if not spare.is_empty() { _ = check_reducing(shape, chart, unwanted: spare) }
  if timed("{shape}, thinned", chart, graph => graph.thinned()).edges != lean.edges
      or not timed("{shape}, compare", chart, graph => lean.is_equivalent_to(graph)) {
    fail Fault.wrong_answer
  }
}

// Times `reduce` together with a comparison of its result. A spare edge may skip any number of
// nodes.
pub fn reduce_and_compare(shape: Str, chart: Chart) {
  (dropped, is_equivalent) = timed("{shape}, reduce and compare", chart, graph => {
    Reduction { graph: lean, dropped } = graph.reduce()
    (dropped, lean.is_equivalent_to(graph))
  })

  if Set.of(dropped.map(entry => entry.edge)) != Set.of(spare_edges(chart)) or not is_equivalent {
    fail Fault.wrong_answer
  }
}

pub fn reduce_in_each_order(edit rng: random.Rng, shape: Str, chart: Chart) {
  reduce_and_compare(shape, chart)
  reduce_and_compare("{shape}, edges reversed", Chart { ..chart, edges: chart.edges.reversed() })
  reduce_and_compare("{shape}, shuffled", shuffled(edit rng, chart))
}

// Times each form of the chart, both as it is and with a few shortcuts.
pub fn reduce_each_form(edit rng: random.Rng, shape: Str, chart: Chart) {
  for (title, form) in each_form(edit rng, shape, chart) {
    _ = check_reducing(title, form)
    check_each_call("{title}, with shortcuts", with_shortcuts(edit rng, form, 5))
  }
}

pub data Counts { edges: Size, bridges: Size, dropped: Size }

// Times both calls that retire `node`, checks their counts, and returns the bridges.
pub fn check_retiring(shape: Str, chart: Chart, node: Int, expected: Counts) -> List<Bridge<Int>> {
  Retirement { graph: lean, bridges, dropped } =
    timed("{shape}, retire", chart, graph => graph.retire([node]))
  alone = timed("{shape}, after_retiring", chart, graph => graph.after_retiring([node]))
  counts = Counts { edges: lean.edges.size, bridges: bridges.size, dropped: dropped.size }
  if counts != expected or alone.edges != lean.edges { fail Fault.wrong_answer }
  bridges
}

pub fn timed_retirement(shape: Str, chart: Chart, retired: [Int]) -> Retirement<Int> {
  timed("{shape}, retire {retired.size}", chart, graph => graph.retire(retired))
}

// Retires ten random nodes, and then all but 300.
pub fn retire_few_and_most(edit rng: random.Rng, shape: Str, chart: Chart) {
  var nodes = copy chart.nodes
  rng.shuffle(edit nodes)

  // Trying each kept edge would take too long here. test/large.stet does that on smaller graphs.
  unsearched = Chart { ..chart, spare: [] }
  for retired in [nodes[..10], nodes[300..]] {
    Retirement { graph, bridges, dropped } = timed_retirement(shape, chart, retired)
    judge.check_retirement(unsearched, retired, graph.edges, bridges, dropped)
  }
}

// Whether each path joins its edge's ends by two of the `kept` edges.
fn are_short_paths(dropped: [Dropped<Int>], kept: [Edge]) -> Bool {
  var steps = Set<Edge>()
  for Dropped { edge, path } in dropped {
    [from, middle, to] = path else return false
    if (from, to) != edge { return false }
    steps.extend([(from, middle), (middle, to)])
  }

  kept.count(edge => steps.has(edge)) == steps.size
}
