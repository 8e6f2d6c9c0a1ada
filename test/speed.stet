// Checks that large charts of ordinary shapes are reduced in a time that's in step with their size,
// and that a few of their nodes can be retired as quickly, or all but a few hundred.

import leangraph { Bridge, Dropped, Reduction, Retirement }
import random
import ./support/charts { Chart, shuffled, spare_edges, turned, with_shortcuts, with_spare }
import ./support/judge
import ./support/plain { Edge, numbers_below }
import ./support/timing { Fault, check_each_call, check_reducing, timed }

// Each course leads to an elective, and then to the next course.
fn electives(course_count: Size) -> Chart {
  edges = numbers_below(course_count).flat_map(at => [(2 * at, 2 * at + 1), (2 * at, 2 * at + 2)])
  Chart { nodes: numbers_below(2 * course_count + 1), edges }
}

// Each course is on one of two tracks, and the first track leads to the second at every step.
fn tracks(step_count: Size) -> Chart {
  edges = numbers_below(step_count)
    .flat_map(at => [(2 * at, 2 * at + 1), (2 * at, 2 * at + 2), (2 * at + 1, 2 * at + 3)])
  Chart { nodes: numbers_below(2 * step_count + 2), edges }
}

// A random chart with `width` courses in each term. A course requires `required_count` from the
// term before, so some are dead ends. One in ten also has a shortcut from the term before that.
fn terms(edit rng: random.Rng, course_count: Size, width: Size, required_count: Size) -> Chart {
  var edges = List<Edge>(), spare = List<Edge>(), required = List.filled(course_count, 0)
  for course in width..course_count {
    for _ in 0..required_count {
      required[course] = (course / width - 1) * width + rng.below(width)
      edges.push((required[course], course))
    }

    if course >= 2 * width and rng.below(10) == 0 {
      spare.push((required[required[course]], course))
    }
  }

  Chart { nodes: numbers_below(course_count), edges: edges + spare, spare }
}

// Each of many programs needs the first of a long chain of libraries, and a tool of its own that
// comes at the end of another long chain. Here a node's edges end at very different depths.
fn shared_library(count: Size) -> Chart {
  links = numbers_below(count - 1).flat_map(at => [(at, at + 1), (count + at, count + at + 1)])
  programs = numbers_below(count).flat_map(at => {
    (program, tool) = (2 * count + at, 3 * count + at)
    [(program, 0), (program, tool), (2 * count - 1, tool)]
  })

  Chart { nodes: numbers_below(4 * count), edges: links + programs }
}

// Three terms, with every edge from one term to the next.
fn joined_terms(width: Size) -> Chart {
  edges = numbers_below(2 * width)
    .flat_map(from => List.filled_by(width, at => (from, (from / width + 1) * width + at)))
  Chart { nodes: numbers_below(3 * width), edges }
}

fn run(shape: Str, chart: Chart) {
  (dropped, is_equivalent) = timed("{shape}, reduce and compare", chart, graph => {
    Reduction { graph: lean, dropped } = graph.reduce()
    (dropped, lean.is_equivalent_to(graph))
  })

  if Set.of(dropped.map(entry => entry.edge)) != Set.of(spare_edges(chart)) or not is_equivalent {
    fail Fault.wrong_answer
  }
}

fn run_in_each_order(edit rng: random.Rng, shape: Str, chart: Chart) {
  run(shape, chart)
  run("{shape}, edges reversed", Chart { ..chart, edges: chart.edges.reversed() })
  run("{shape}, shuffled", shuffled(edit rng, chart))
}

// Nothing that has 8,000,000 edges is quick, so this chart gets just a few forms.
fn reduce_joined_terms(edit rng: random.Rng) {
  chart = joined_terms(2_000)
  _ = check_reducing("joined terms", chart)
  _ = check_reducing("joined terms, with a shortcut", with_spare(chart, [(0, 4_000)]))
  varied = shuffled(edit rng, with_shortcuts(edit rng, turned(chart), 5))
  check_each_call("joined terms, turned and shuffled, with shortcuts", varied)
}

// Each odd node is on a loop with the next node, and both lead to the next odd one. The edges
// between odd nodes are unwanted.
fn drop_unwanted_from_pairs() {
  nodes = List.filled_by(200_000, at => at + 1)
  edges = nodes
    .filter(node => node % 2 == 1)
    .flat_map(odd => [(odd, odd + 1), (odd + 1, odd), (odd, odd + 2), (odd + 1, odd + 2)])
    .filter(((_, to)) => to <= nodes.size)
  unwanted = edges.filter(((from, to)) => from % 2 == 1 and to % 2 == 1)

  chart = Chart { nodes, edges, spare: none }
  reduction = timed("pairs, reduce with unwanted", chart, graph => graph.reduce(unwanted: unwanted))
  dropped =
    unwanted.map(((from, to)) => Dropped<Int> { edge: (from, to), path: [from, from + 1, to] })
  if reduction.graph.edges.size != 299_999
      or dropped.size != 99_999
      or reduction.dropped != dropped {
    fail Fault.wrong_answer
  }
}

fn timed_retirement(shape: Str, chart: Chart, retired: [Int]) -> Retirement<Int> {
  timed("{shape}, retire {retired.size}", chart, graph => graph.retire(retired))
}

fn retire_few_and_most(edit rng: random.Rng, shape: Str, chart: Chart) {
  var nodes = copy chart.nodes
  rng.shuffle(edit nodes)

  // Trying each kept edge would take too long here. large.stet does that on smaller graphs.
  unsearched = Chart { ..chart, spare: [] }
  for retired in [nodes[..10], nodes[300..]] {
    Retirement { graph, bridges, dropped } = timed_retirement(shape, chart, retired)
    judge.check_retirement(unsearched, retired, graph.edges, bridges, dropped)
  }
}

fn retire_from_chain() {
  nodes = List.filled_by(200_000, at => at + 1)
  chain = Chart { nodes, edges: nodes[1..].map(node => (node - 1, node)) }

  evens = nodes.filter(node => node % 2 == 0)
  hops = evens[..99_999].map(node => bridge_by([node - 1, node, node + 1]))
  check_chain(timed_retirement("chain", chain, evens), [], hops)
  check_chain(timed_retirement("chain", chain, nodes[1..199_999]), [], [bridge_by(nodes)])
  check_chain(timed_retirement("chain", chain, [2]), chain.edges[2..], [bridge_by([1, 2, 3])])
}

fn bridge_by(path: [Int]) -> Bridge<Int> { Bridge { edge: (path[0], path[path.size - 1]), path } }

fn check_chain(retirement: Retirement<Int>, kept: [Edge], bridges: [Bridge<Int>]) {
  if retirement.graph.edges != kept + bridges.map(bridge => bridge.edge)
      or retirement.bridges != bridges
      or not retirement.dropped.is_empty() {
    fail Fault.wrong_answer
  }
}

fn main() {
  var rng = random.new(1)
  for (width, required_count) in [(2, 2), (3, 2), (8, 3), (50, 3)] {
    chart = terms(edit rng, 200_000, width, required_count)
    run_in_each_order(edit rng, "terms of {width}", chart)
  }

  run_in_each_order(edit rng, "electives", electives(100_000))
  run_in_each_order(edit rng, "tracks", tracks(100_000))
  run("shared library", shared_library(100_000))

  drop_unwanted_from_pairs()

  retire_from_chain()
  retire_few_and_most(edit rng, "terms of 50", terms(edit rng, 200_000, 50, 3))
  retire_few_and_most(edit rng, "electives", electives(100_000))
  retire_few_and_most(edit rng, "tracks", tracks(100_000))

  reduce_joined_terms(edit rng)
}
