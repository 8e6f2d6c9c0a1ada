// Checks that large charts of ordinary shapes are reduced in a time that's in step with their size.
//
// Each takes a second or less. The limit leaves room for a slow, busy machine, but not for a
// search of the whole chart from each of its nodes, which can take minutes.

import leangraph { Graph }
import random
import ./support/plain { Edge }

const time_limit = 15s

type Fault = too_slow | wrong_answer

// `spare` lists those of the edges that should be dropped.
data Chart { nodes: List<Int>, edges: List<Edge>, spare: List<Edge> = [] }

fn numbers_below(count: Size) -> List<Int> { List.filled_by(count, number => number) }

// Each course leads to an elective, and then to the next course.
fn electives(course_count: Size) -> Chart {
  edges = numbers_below(course_count).flat_map(at => [(2 * at, 2 * at + 1), (2 * at, 2 * at + 2)])
  Chart { nodes: numbers_below(2 * course_count + 1), edges }
}

// Each course is on one of two tracks, and the first track leads to the second at every step.
fn tracks(step_count: Size) -> Chart {
  edges = numbers_below(step_count)
    .flat_map(at => [(2 * at, 2 * at + 1), (2 * at, 2 * at + 2), (2 * at + 1, 2 * at + 3)])
  Chart { nodes: numbers_below(2 * step_count + 2), edges }
}

// A random chart with `width` courses in each term. A course requires `required_count` from the
// term before, so some are dead ends. One in ten also has a shortcut from the term before that.
fn terms(edit rng: random.Rng, course_count: Size, width: Size, required_count: Size) -> Chart {
  var edges = List<Edge>(), spare = List<Edge>(), required = List.filled(course_count, 0)
  for course in width..course_count {
    for _ in 0..required_count {
      required[course] = (course / width - 1) * width + rng.below(width)
      edges.push((required[course], course))
    }

    if course >= 2 * width and rng.below(10) == 0 {
      spare.push((required[required[course]], course))
    }
  }

  Chart { nodes: numbers_below(course_count), edges: edges + spare, spare }
}

// Each of many programs needs the first of a long chain of libraries, and a tool of its own that
// comes at the end of another long chain. Here a node's edges end at very different depths.
fn shared_library(count: Size) -> Chart {
  links = numbers_below(count - 1).flat_map(at => [(at, at + 1), (count + at, count + at + 1)])
  programs = numbers_below(count).flat_map(at => {
    (program, tool) = (2 * count + at, 3 * count + at)
    [(program, 0), (program, tool), (2 * count - 1, tool)]
  })

  Chart { nodes: numbers_below(4 * count), edges: links + programs }
}

fn shuffled(edit rng: random.Rng, take chart: Chart) -> Chart {
  rng.shuffle(edit chart.nodes)
  rng.shuffle(edit chart.edges)
  chart
}

fn run(shape: Str, chart: Chart) {
  start = Clock.monotonic()
  graph = Graph<Int>.new(chart.nodes, chart.edges)
  reduction = graph.reduce()
  is_equivalent = reduction.graph.is_equivalent_to(graph)
  elapsed = Clock.monotonic() - start

  Console.print("{shape}: {graph.nodes.size} nodes, {graph.edges.size} edges, {elapsed.ms()} ms")
  dropped = Set.of(reduction.dropped.map(entry => entry.edge))
  if dropped != Set.of(chart.spare) or not is_equivalent { fail Fault.wrong_answer }
  if elapsed > time_limit { fail Fault.too_slow }
}

fn run_in_each_order(edit rng: random.Rng, shape: Str, chart: Chart) {
  run(shape, chart)
  run("{shape}, edges reversed", Chart { ..chart, edges: chart.edges.reversed() })
  run("{shape}, shuffled", shuffled(edit rng, chart))
}

fn main() {
  var rng = random.new(1)
  for (width, required_count) in [(2, 2), (3, 2), (8, 3), (50, 3)] {
    chart = terms(edit rng, 200_000, width, required_count)
    run_in_each_order(edit rng, "terms of {width}", chart)
  }

  run_in_each_order(edit rng, "electives", electives(100_000))
  run_in_each_order(edit rng, "tracks", tracks(100_000))
  run("shared library", shared_library(100_000))
}
