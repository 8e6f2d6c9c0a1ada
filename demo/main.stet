// Tidies a chart of courses, in which an arrow leads from a course to one that requires it.

import leangraph { Graph }

const courses: List<Text> = ["algebra", "calculus", "physics", "lab", "robotics"]

// Physics and its lab are taken together, so each requires the other.
const arrows: List<(Text, Text)> = [
  ("algebra", "calculus"),
  ("algebra", "physics"),
  ("algebra", "robotics"),
  ("calculus", "physics"),
  ("calculus", "lab"),
  ("calculus", "robotics"),
  ("physics", "lab"),
  ("lab", "physics"),
  ("lab", "robotics"),
]

fn main() {
  chart = Graph.new(courses, arrows)
  reduction = chart.reduce(pinned: [("calculus", "robotics")])
  for (from, to) in reduction.graph.edges { Console.print("keep {from} -> {to}") }
  for dropped in reduction.dropped {
    (from, to) = dropped.edge
    Console.print("drop {from} -> {to}, since {dropped.path.join(" -> ")}")
  }

  print_comparison("the lean chart", reduction.graph, chart)
  draft = Graph.new(courses, arrows.filter(((from, _)) => from != "physics"))
  print_comparison("the draft", draft, chart)
}

fn print_comparison(name: Str, changed: Graph<Text>, original: Graph<Text>) {
  match changed.difference_from(original) {
    none => Console.print("{name} says the same as the original")
    some(:only_here(from, to)) => Console.print("{name} adds a way from {from} to {to}")
    some(:only_in_other(from, to)) => Console.print("{name} loses the way from {from} to {to}")
  }
}
