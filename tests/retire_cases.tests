// Worked cases of retiring. Each node is a letter, so "AX" is the edge from A to X.

import leangraph { Graph, RetiredPin, UnknownPin, UnknownRetiree }

fn letters(word: Str) -> List<Char> { word.char_list() }

fn arrows(words: Str) -> List<(Char, Char)> {
  words.words().map(word => (letters(word)[0], letters(word)[1]))
}

fn chart(nodes: Str, edges: Str) -> Graph<Char> { Graph<Char>.new(letters(nodes), arrows(edges)) }

fn with_shortcut() -> Graph<Char> { chart("ABCX", "AX XB BC AC") }

// Returns the failure's message.
fn refusal(retired: Str, pinned: Str) -> Text {
  _ = with_shortcut().after_retiring(letters(retired), arrows(pinned)) catch e { return "{e}" }
  "no failure"
}

test "the first unknown node fails, before any pin is looked at" {
  pinned = arrows(each("AX", "CA", ""))
  expect with_shortcut().after_retiring(letters("XQR"), pinned) fails UnknownRetiree { node: 'Q' }
}

test "the first bad pin fails, whichever way it's bad" {
  graph = with_shortcut()
  expect graph.after_retiring(['X'], arrows("XB CA")) fails RetiredPin {
    node: 'X',
    edge: ('X', 'B'),
  }

  expect graph.after_retiring(['X'], arrows("AC CA XB")) fails UnknownPin { edge: ('C', 'A') }
}

test "a pin that isn't an input edge is unknown, even with a retired end or as a bridge" {
  graph = with_shortcut()
  expect graph.after_retiring(['X'], arrows("XA XB")) fails UnknownPin { edge: ('X', 'A') }
  expect graph.after_retiring(['X'], arrows("AB")) fails UnknownPin { edge: ('A', 'B') }
}

test "a pin's failure names its retired end, or its start if both are retired" {
  (graph, pinned) = (with_shortcut(), arrows("AX"))
  expect graph.after_retiring(['X'], pinned) fails RetiredPin { node: 'X', edge: ('A', 'X') }
  expect graph.after_retiring(['X', 'A'], pinned) fails RetiredPin { node: 'A', edge: ('A', 'X') }
}

test "each failure has its own message" {
  expect refusal("Q", "") == "the node to retire, Q, isn't in the graph"
  expect refusal("X", "XA") == "the pinned edge from X to A isn't in the graph"
  expect refusal("X", "AX") == "the pinned edge from A to X has a retired end, X"
}
