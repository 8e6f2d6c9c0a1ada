// Varies large charts whose answers are known, and times the package's calls on them.

import leangraph { Bridge, Dropped, Graph, Retirement }
import random
import ./plain { Edge }

// For one call, with the building of its graph.
const time_limit = 10s

pub type Fault = too_slow | wrong_answer

// `spare` lists those of the edges that should be dropped.
pub data Chart { nodes: List<Int>, edges: List<Edge>, spare: List<Edge> = [] }

pub fn shuffled(edit rng: random.Rng, take chart: Chart) -> Chart {
  rng.shuffle(edit chart.nodes)
  rng.shuffle(edit chart.edges)
  chart
}

pub fn turned(chart: Chart) -> Chart {
  Chart {
    nodes: chart.nodes,
    edges: chart.edges.map(((from, to)) => (to, from)),
    spare: chart.spare.map(((from, to)) => (to, from)),
  }
}

pub fn with_spare(take chart: Chart, spare: [Edge]) -> Chart {
  known = Set.of(chart.spare)
  added = Set.of(spare).keys().filter(edge => not known.has(edge))
  chart.edges.extend(added)
  chart.spare.extend(added)
  chart
}

// Adds up to `count` random shortcuts over one node.
pub fn with_shortcuts(edit rng: random.Rng, take chart: Chart, count: Size) -> Chart {
  targets = needed_targets(chart)
  steps = rng.sample(needed_edges(chart).filter(((_, to)) => not targets[to].is_empty()), count)
  with_spare(chart, steps.filter_map(((from, to)) => (from, try rng.choice(targets[to]))))
}

// Takes a random walk of two edges from each node, and adds a shortcut for each walk that gets
// there.
pub fn with_shortcuts_everywhere(edit rng: random.Rng, take chart: Chart) -> Chart {
  targets = needed_targets(chart)
  spare = chart.nodes.filter_map(from => {
    middle = try rng.choice(targets[from])
    (from, try rng.choice(targets[middle]))
  })

  with_spare(chart, spare)
}

// Builds the chart's graph and makes `call` on it. It fails if that takes too long.
pub fn timed<T: Owned, E>(title: Str, chart: Chart, call: fn(Graph<Int>) -> T fails E) -> T {
  start = Clock.monotonic()
  answer = call(Graph<Int>.new(chart.nodes, chart.edges))
  elapsed = Clock.monotonic() - start

  Console.print("{title}: {chart.nodes.size} nodes, {chart.edges.size} edges, {elapsed.ms()} ms")
  if elapsed > time_limit { fail Fault.too_slow }
  answer
}

// Times and checks `reduce`, and returns the lean graph. Each spare edge has to skip just one node.
pub fn check_reducing(shape: Str, chart: Chart, unwanted: [Edge] = []) -> Graph<Int> {
  title = if unwanted.is_empty() { "{shape}, reduce" } else { "{shape}, reduce with unwanted" }
  reduction = timed(title, chart, graph => graph.reduce(unwanted: unwanted))
  spare = Set.of(chart.spare)
  if reduction.graph.edges != needed_edges(chart)
      or reduction.dropped.map(entry => entry.edge) != chart.edges.filter(edge => spare.has(edge))
      or not are_short_paths(reduction.dropped, reduction.graph.edges) {
    fail Fault.wrong_answer
  }

  reduction.graph
}

// Does that for each call that reduces or compares.
pub fn check_each_call(shape: Str, chart: Chart) {
  lean = check_reducing(shape, chart)
  if not chart.spare.is_empty() { _ = check_reducing(shape, chart, unwanted: chart.spare) }
  if timed("{shape}, thinned", chart, graph => graph.thinned()).edges != lean.edges
      or not timed("{shape}, compare", chart, graph => lean.is_equivalent_to(graph)) {
    fail Fault.wrong_answer
  }
}

pub fn each_form(edit rng: random.Rng, shape: Str, chart: Chart) -> List<(Text, Chart)> {
  [
    ("{shape}", chart),
    ("{shape}, turned", turned(chart)),
    ("{shape}, shuffled", shuffled(edit rng, chart)),
    ("{shape}, turned and shuffled", shuffled(edit rng, turned(chart))),
  ]
}

// Times each form of the chart, both as it is and with a few shortcuts.
pub fn reduce_each_form(edit rng: random.Rng, shape: Str, chart: Chart) {
  for (title, form) in each_form(edit rng, shape, chart) {
    _ = check_reducing(title, form)
    check_each_call("{title}, with shortcuts", with_shortcuts(edit rng, form, 5))
  }
}

pub data Counts { edges: Size, bridges: Size, dropped: Size }

// Times both calls that retire `node`, checks their counts, and returns the bridges.
pub fn check_retiring(shape: Str, chart: Chart, node: Int, expected: Counts) -> List<Bridge<Int>> {
  Retirement { graph: lean, bridges, dropped } =
    timed("{shape}, retire", chart, graph => graph.retire([node]))
  alone = timed("{shape}, after_retiring", chart, graph => graph.after_retiring([node]))
  counts = Counts { edges: lean.edges.size, bridges: bridges.size, dropped: dropped.size }
  if counts != expected or alone.edges != lean.edges { fail Fault.wrong_answer }
  bridges
}

fn needed_edges(chart: Chart) -> List<Edge> {
  spare = Set.of(chart.spare)
  chart.edges.filter(edge => not spare.has(edge))
}

// The nodes have to be numbered from 0.
fn needed_targets(chart: Chart) -> List<List<Int>> {
  var targets = List.filled(chart.nodes.size, List<Int>())
  for (from, to) in needed_edges(chart) { targets[from].push(to) }
  targets
}

// Whether each path joins its edge's ends by two of the `kept` edges.
fn are_short_paths(dropped: [Dropped<Int>], kept: [Edge]) -> Bool {
  var steps = Set<Edge>()
  for Dropped { edge, path } in dropped {
    [from, middle, to] = path else return false
    if (from, to) != edge { return false }
    steps.extend([(from, middle), (middle, to)])
  }

  kept.count(edge => steps.has(edge)) == steps.size
}
