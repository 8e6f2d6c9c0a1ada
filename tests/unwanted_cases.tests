// Worked cases of unwanted edges. Each node is a letter, so "AB" is the edge from A to B.

import leangraph { Graph, NeededUnwanted, PinnedUnwanted, UnknownPin, UnknownUnwanted }
import ./spelling { arrows, chart, explained }

fn two_ways_out() -> Graph<Char> { chart("ABC", "AB BA AC BC") }

data Answer { kept: Text, dropped: List<Text> }

fn answer(graph: Graph<Char>, unwanted: Str, pinned: Str = "") -> Answer {
  reduction = graph.reduce(arrows(pinned), arrows(unwanted))
  expect graph.thinned(arrows(pinned), arrows(unwanted)).edges == reduction.graph.edges
  Answer {
    kept: reduction.graph.edges.map(((from, to)) => "{from}{to}").join(" "),
    dropped: reduction.dropped.map(dropped => explained(dropped.edge, dropped.path)),
  }
}

test "of two ways out of a loop, the unwanted one goes" {
  expect answer(two_ways_out(), "BC") == Answer { kept: "AB BA AC", dropped: ["BC by BAC"] }
  expect answer(two_ways_out(), "AC") == Answer { kept: "AB BA BC", dropped: ["AC by ABC"] }
}

test "unwanted edges are listed once, in the input's order" {
  expect answer(chart("ABC", "AB BA BC CB AC CA"), "CA AB BC AB")
    == Answer { kept: "BA CB AC", dropped: ["AB by ACB", "BC by BAC", "CA by CBA"] }
}

test "a pin stays, and other redundant edges still go" {
  expect answer(chart("ABCD", "AB BC AC CD AD BD"), "BD", pinned: "AD")
    == Answer { kept: "AB BC CD AD", dropped: ["AC by ABC", "BD by BCD"] }
}

test "a pin can replace an unwanted edge, and a loop an unwanted edge to itself" {
  expect answer(chart("ABCD", "AB BA CD DC AC BD BC AA"), "AA BD", pinned: "BC")
    == Answer { kept: "AB BA CD DC BC", dropped: ["AC by ABC", "BD by BCD", "AA by ABA"] }
}

test "the pins are checked first" {
  (graph, pinned, unwanted) = (two_ways_out(), arrows("CA"), arrows(each("CB", "CA", "AB")))
  expect graph.reduce(pinned, unwanted) fails UnknownPin { edge: ('C', 'A') }
  expect graph.thinned(pinned, unwanted) fails UnknownPin { edge: ('C', 'A') }
}

test "the first bad unwanted edge fails, whichever way it's bad" {
  (graph, pinned) = (two_ways_out(), arrows("AC"))
  expect graph.reduce(pinned, arrows("QA AC")) fails UnknownUnwanted { edge: ('Q', 'A') }
  expect graph.thinned(pinned, arrows("QA AC")) fails UnknownUnwanted { edge: ('Q', 'A') }
  expect graph.reduce(pinned, arrows("AC QA")) fails PinnedUnwanted { edge: ('A', 'C') }
  expect graph.thinned(pinned, arrows("AC QA")) fails PinnedUnwanted { edge: ('A', 'C') }
}

test "an unwanted edge that's the only way fails, since a relation would be lost" {
  graph = chart("AB", "AA AB")
  edge = each(graph.edges)
  expect graph.reduce(unwanted: [edge]) fails NeededUnwanted { edge: named } and named == edge
  expect graph.thinned(unwanted: [edge]) fails NeededUnwanted { edge: named } and named == edge
}

test "unwanted edges can't replace each other, and the first that has no path is named" {
  graph = two_ways_out()
  expect graph.reduce(unwanted: arrows("AC BC")) fails NeededUnwanted { edge: ('A', 'C') }
  expect graph.reduce(unwanted: arrows("BC AC")) fails NeededUnwanted { edge: ('B', 'C') }
  expect graph.reduce(unwanted: arrows("AC BA")) fails NeededUnwanted { edge: ('B', 'A') }
}

test "the needed edge that's named is the first in the list, whichever node it starts at" {
  graph = chart("ABCD", "CD AB")
  expect graph.reduce(unwanted: arrows("CD AB")) fails NeededUnwanted { edge: ('C', 'D') }
}

test "a shortcut can be spared only while the way around it is wanted" {
  graph = chart("ABC", "AB BC AC")
  expect graph.reduce(unwanted: arrows("AC AB")) fails NeededUnwanted { edge: ('A', 'C') }
  expect graph.reduce(unwanted: arrows("AB")) fails NeededUnwanted { edge: ('A', 'B') }
  expect answer(graph, "AC") == Answer { kept: "AB BC", dropped: ["AC by ABC"] }
}

test "an unknown or pinned entry fails even after one that's needed" {
  graph = two_ways_out()
  expect graph.reduce([], arrows("AB CB")) fails UnknownUnwanted { edge: ('C', 'B') }
  expect graph.reduce(arrows("AC"), arrows("AB AC")) fails PinnedUnwanted { edge: ('A', 'C') }
}

// Returns the failure's message.
fn refusal(unwanted: Str) -> Text {
  _ = two_ways_out().reduce(arrows("AC"), arrows(unwanted)) catch e { return "{e}" }
  "no failure"
}

test "each failure has its own message" {
  expect refusal("QA") == "the unwanted edge from Q to A isn't in the graph"
  expect refusal("AC") == "the edge from A to C is both pinned and unwanted"
  expect refusal("AB") == "no path of wanted edges replaces the unwanted edge from A to B"
}
