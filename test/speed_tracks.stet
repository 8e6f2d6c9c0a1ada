// Times long, narrow charts: a chain, or a few tracks that run side by side. A shape belongs here
// if its paths are about as long as the chart is large.

import leangraph { Bridge, Dropped, Retirement }
import random
import ./support/charts { Chart, with_spare }
import ./support/plain { Edge, numbers_below }
import ./support/timing {
  Fault, check_reducing, reduce_and_compare, reduce_each_form, reduce_in_each_order,
  retire_few_and_most, timed, timed_retirement,
}

// Each course leads to an elective, and then to the next course.
fn electives(course_count: Size) -> Chart {
  edges = numbers_below(course_count).flat_map(at => [(2 * at, 2 * at + 1), (2 * at, 2 * at + 2)])
  Chart { nodes: numbers_below(2 * course_count + 1), edges }
}

// Each course is on one of two tracks, and the first track leads to the second at every step.
fn tracks(step_count: Size) -> Chart {
  edges = numbers_below(step_count)
    .flat_map(at => [(2 * at, 2 * at + 1), (2 * at, 2 * at + 2), (2 * at + 1, 2 * at + 3)])
  Chart { nodes: numbers_below(2 * step_count + 2), edges }
}

// The second track starts halfway along the first, and at each step a course leads to both.
fn staggered_tracks(count: Size) -> Chart {
  edges = List.filled_by(2 * count - 1, at => (at, at + 1))
    + List.filled_by(count - 1, at => (2 * count + at, 2 * count + at + 1))
    + numbers_below(count)
      .flat_map(at => [(3 * count + at, count + at), (3 * count + at, 2 * count + at)])
  Chart { nodes: numbers_below(4 * count), edges }
}

// Each of many programs needs the first of a long chain of libraries, and a tool of its own that
// comes at the end of another long chain. Here a node's edges end at very different depths.
fn shared_library(count: Size) -> Chart {
  links = numbers_below(count - 1).flat_map(at => [(at, at + 1), (count + at, count + at + 1)])
  programs = numbers_below(count).flat_map(at => {
    (program, tool) = (2 * count + at, 3 * count + at)
    [(program, 0), (program, tool), (2 * count - 1, tool)]
  })

  Chart { nodes: numbers_below(4 * count), edges: links + programs }
}

// Each odd node is on a loop with the next node, and both lead to the next odd one. The edges
// between odd nodes are unwanted.
fn drop_unwanted_from_pairs() {
  nodes = List.filled_by(200_000, at => at + 1)
  edges = nodes
    .filter(node => node % 2 == 1)
    .flat_map(odd => [(odd, odd + 1), (odd + 1, odd), (odd, odd + 2), (odd + 1, odd + 2)])
    .filter(((_, to)) => to <= nodes.size)
  unwanted = edges.filter(((from, to)) => from % 2 == 1 and to % 2 == 1)

  chart = Chart { nodes, edges, spare: none }
  reduction = timed("pairs, reduce with unwanted", chart, graph => graph.reduce(unwanted: unwanted))
  dropped =
    unwanted.map(((from, to)) => Dropped<Int> { edge: (from, to), path: [from, from + 1, to] })
  if reduction.graph.edges.size != 299_999
      or dropped.size != 99_999
      or reduction.dropped != dropped {
    fail Fault.wrong_answer
  }
}

fn retire_from_chain() {
  nodes = List.filled_by(200_000, at => at + 1)
  chain = Chart { nodes, edges: nodes[1..].map(node => (node - 1, node)) }

  evens = nodes.filter(node => node % 2 == 0)
  hops = evens[..99_999].map(node => bridge_by([node - 1, node, node + 1]))
  check_chain(timed_retirement("chain", chain, evens), [], hops)
  check_chain(timed_retirement("chain", chain, nodes[1..199_999]), [], [bridge_by(nodes)])
  check_chain(timed_retirement("chain", chain, [2]), chain.edges[2..], [bridge_by([1, 2, 3])])
}

fn bridge_by(path: [Int]) -> Bridge<Int> { Bridge { edge: (path[0], path[path.size - 1]), path } }

fn check_chain(retirement: Retirement<Int>, kept: [Edge], bridges: [Bridge<Int>]) {
  if retirement.graph.edges != kept + bridges.map(bridge => bridge.edge)
      or retirement.bridges != bridges
      or not retirement.dropped.is_empty() {
    fail Fault.wrong_answer
  }
}

fn main() {
  var rng = random.new(1)
  for (shape, chart) in [("electives", electives(100_000)), ("tracks", tracks(100_000))] {
    reduce_in_each_order(edit rng, shape, chart)
    retire_few_and_most(edit rng, shape, chart)
  }

  staggered = staggered_tracks(100_000)
  reduce_each_form(edit rng, "staggered tracks", staggered)
  _ = check_reducing("staggered tracks, with a shortcut", with_spare(staggered, [(0, 2)]))

  reduce_and_compare("shared library", shared_library(100_000))
  drop_unwanted_from_pairs()
  retire_from_chain()
}
