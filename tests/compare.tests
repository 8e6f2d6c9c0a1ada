import leangraph { Graph }
import /test/support/plain { numbers_below }
import ./model { Node }
import ./spelling { chart }

test "loops through the same nodes are equivalent, though they share no edge" {
  clockwise = Graph<Text>.new(["a", "b", "c"], [("a", "b"), ("b", "c"), ("c", "a")])
  counterclockwise = Graph<Text>.new(["c", "b", "a"], [("b", "a"), ("c", "b"), ("a", "c")])
  expect clockwise.is_equivalent_to(counterclockwise)
}

test "a node that only one graph has matters only if it has an edge" {
  small = Graph<Int>.new([1, 2], [(1, 2)])
  expect small.is_equivalent_to(Graph<Int>.new([1, 2, 3], [(1, 2)]))

  large = Graph<Int>.new([1, 2, 3], [(1, 2), (2, 3)])
  expect small.difference_from(large) == :only_in_other(2, 3)
  expect large.difference_from(small) == :only_here(2, 3)
}

test "a lone node is as good as no node, unless it points to itself" {
  empty = chart("", "")
  expect chart("A", "").is_equivalent_to(empty)
  expect not chart("A", "AA").is_equivalent_to(empty)
  expect chart("A", "AA").difference_from(empty) == :only_here('A', 'A')
}

test "of several differences, the one that's named starts at the earliest node" {
  expect chart("ABCD", "CD AB").difference_from(chart("ABCD", "")) == :only_here('A', 'B')
}

// The graphs share edges, or they would seldom be equivalent.
test "comparisons agree with the model" (
  common: List<(Node, Node)>,
  ours: List<(Node, Node)>,
  theirs: List<(Node, Node)>,
) {
  our_edges = model.plain_edges(common + ours)
  their_edges = model.plain_edges(theirs + common)
  graph = Graph<Int>.new(numbers_below(7), our_edges)
  other = Graph<Int>.new(numbers_below(8).reversed(), their_edges)
  here = model.relations(our_edges)
  there = model.relations(their_edges)

  expect graph.is_equivalent_to(graph.thinned())
  expect graph.is_equivalent_to(other) == (here == there)
  match graph.difference_from(other) {
    some(:only_here(from, to)) => expect here.has((from, to)) and not there.has((from, to))
    some(:only_in_other(from, to)) => expect there.has((from, to)) and not here.has((from, to))
    none => expect here == there
  }
}
