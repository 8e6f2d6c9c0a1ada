// Checks that large charts of ordinary shapes are reduced in a time that's in step with their size.
//
// Each takes well under a second. The limit leaves room for a slow, busy machine, but not for a
// search of the whole chart from each of its nodes, which takes minutes.

import leangraph { Graph }
import ./support/plain { Edge }

const time_limit = 15s

type Fault = too_slow | wrong_answer

// `spare` lists those of the edges that should be dropped.
data Chart { nodes: List<Int>, edges: List<Edge>, spare: List<Edge> = [] }

fn numbers_below(count: Size) -> List<Int> { List.filled_by(count, number => number) }

// Each course leads to an elective, and then to the next course.
fn electives(course_count: Size) -> Chart {
  edges = numbers_below(course_count).flat_map(at => [(2 * at, 2 * at + 1), (2 * at, 2 * at + 2)])
  Chart { nodes: numbers_below(2 * course_count + 1), edges }
}

fn run(shape: Str, chart: Chart) {
  start = Clock.monotonic()
  graph = Graph<Int>.new(chart.nodes, chart.edges)
  reduction = graph.reduce()
  is_equivalent = reduction.graph.is_equivalent_to(graph)
  elapsed = Clock.monotonic() - start

  Console.print("{shape}: {graph.nodes.size} nodes, {graph.edges.size} edges, {elapsed.ms()} ms")
  dropped = Set.of(reduction.dropped.map(entry => entry.edge))
  if dropped != Set.of(chart.spare) or not is_equivalent { fail Fault.wrong_answer }
  if elapsed > time_limit { fail Fault.too_slow }
}

fn main() { run("electives", electives(100_000)) }
