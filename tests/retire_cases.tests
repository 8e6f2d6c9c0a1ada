// Worked cases of retiring. Each node is a letter, so "AX" is the edge from A to X.

import leangraph { Graph, RetiredPin, UnknownPin, UnknownRetiree }
import ./spelling { arrows, chart, explained, letters, spelled }

fn with_shortcut() -> Graph<Char> { chart("ABCX", "AX XB BC AC") }

data Answer { nodes: Text, edges: Text, bridges: List<Text> = [], dropped: List<Text> = [] }

fn answer(graph: Graph<Char>, retired: Str, pinned: Str = "") -> Answer {
  retirement = graph.retire(letters(retired), arrows(pinned))
  Answer {
    nodes: spelled(retirement.graph.nodes),
    edges: retirement.graph.edges.map(((from, to)) => "{from}{to}").join(" "),
    bridges: retirement.bridges.map(bridge => explained(bridge.edge, bridge.path)),
    dropped: retirement.dropped.map(dropped => explained(dropped.edge, dropped.path)),
  }
}

test "a bridge makes an input edge redundant, unless that's pinned" {
  bridges: List<Text> = ["AB by AXB"]
  expect answer(with_shortcut(), "X")
    == Answer { nodes: "ABC", edges: "BC AB", bridges, dropped: ["AC by ABC"] }
  expect answer(with_shortcut(), "X", pinned: "AC")
    == Answer { nodes: "ABC", edges: "BC AC AB", bridges }
}

test "an input edge is never a bridge, and nothing or everything can be retired" {
  graph = chart("ABX", "AX XB AB")
  expect answer(graph, "X") == Answer { nodes: "AB", edges: "AB" }
  expect answer(graph, "") == Answer { nodes: "ABX", edges: "AX XB", dropped: ["AB by AXB"] }
  expect answer(graph, "ABX") == Answer { nodes: "", edges: "" }
}

test "bridges follow the order of the nodes, and don't go around a retired loop" {
  expect answer(chart("DCBAXY", "AX BX XY YX YC YD XD"), "YXY") == Answer {
    nodes: "DCBA",
    edges: "BD BC AD AC",
    bridges: ["BD by BXD", "BC by BXYC", "AD by AXD", "AC by AXYC"],
  }
}

test "a node gets a bridge to itself only if no other loop passes through it" {
  expect answer(chart("ABX", "AX XA"), "X")
    == Answer { nodes: "AB", edges: "AA", bridges: ["AA by AXA"] }
  expect answer(chart("ABX", "AX XA AB BA"), "X") == Answer { nodes: "AB", edges: "AB BA" }
}

test "inside a loop, the input's edges come before bridges" {
  edges = "BX XA CY YB AZ ZC AB BC"
  expect answer(chart("XYZABC", "{edges} CA"), "XYZ") == Answer { nodes: "ABC", edges: "AB BC CA" }
  expect answer(chart("XYZABC", edges), "XYZ")
    == Answer { nodes: "ABC", edges: "AB BC BA CB", bridges: ["BA by BXA", "CB by CYB"] }
}

test "a bridge can close a loop that replaces an edge from a node to itself" {
  expect answer(chart("ABX", "AA AB BX XA"), "X")
    == Answer { nodes: "AB", edges: "AB BA", bridges: ["BA by BXA"], dropped: ["AA by ABA"] }
}

test "a pin lasts for one call" {
  lean = chart("ABCD", "AB BC AC CD").thinned(arrows("AC"))
  expect lean.edges == arrows("AB BC AC CD")
  expect answer(lean, "D") == Answer { nodes: "ABC", edges: "AB BC", dropped: ["AC by ABC"] }
  expect answer(lean, "D", pinned: "AC") == Answer { nodes: "ABC", edges: "AB BC AC" }
}

// Returns the failure's message.
fn refusal(retired: Str, pinned: Str) -> Text {
  _ = with_shortcut().retire(letters(retired), arrows(pinned)) catch e { return "{e}" }
  "no failure"
}

test "the first unknown node fails, before any pin is looked at" {
  pinned = arrows(each("AX", "CA", ""))
  expect with_shortcut().retire(letters("XQR"), pinned) fails UnknownRetiree { node: 'Q' }
}

test "the first bad pin fails, whichever way it's bad" {
  graph = with_shortcut()
  expect graph.retire(['X'], arrows("XB CA")) fails RetiredPin { node: 'X', edge: ('X', 'B') }

  expect graph.retire(['X'], arrows("AC CA XB")) fails UnknownPin { edge: ('C', 'A') }
}

test "a pin that isn't an input edge is unknown, even with a retired end or as a bridge" {
  graph = with_shortcut()
  expect graph.retire(['X'], arrows("XA XB")) fails UnknownPin { edge: ('X', 'A') }
  expect graph.retire(['X'], arrows("AB")) fails UnknownPin { edge: ('A', 'B') }
}

test "a pin's failure names its retired end, or its start if both are retired" {
  (graph, pinned) = (with_shortcut(), arrows("AX"))
  expect graph.retire(['X'], pinned) fails RetiredPin { node: 'X', edge: ('A', 'X') }
  expect graph.retire(['X', 'A'], pinned) fails RetiredPin { node: 'A', edge: ('A', 'X') }
}

test "each failure has its own message" {
  expect refusal("Q", "") == "the node to retire, Q, isn't in the graph"
  expect refusal("X", "XA") == "the pinned edge from X to A isn't in the graph"
  expect refusal("X", "AX") == "the pinned edge from A to X has a retired end, X"
}

test "asking for just the graph fails in the same ways" {
  graph = with_shortcut()
  expect graph.after_retiring(letters("XQR"), arrows("AX")) fails UnknownRetiree { node: 'Q' }
  expect graph.after_retiring(['X'], arrows("XB CA")) fails RetiredPin { node: 'X', .. }
  expect graph.after_retiring(['X'], arrows("XA XB")) fails UnknownPin { edge: ('X', 'A') }
}
