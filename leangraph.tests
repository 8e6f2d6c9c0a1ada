test "a node or an edge that's given twice counts once, in its first place" {
  graph = Graph<Text>.new(["b", "a", "b", "c"], [("b", "c"), ("a", "b"), ("b", "c")])
  expect graph.nodes == ["b", "a", "c"]
  expect graph.edges == [("b", "c"), ("a", "b")]
}

test "an edge has to join two of the nodes" {
  expect Graph<Int>.new([1, 2], [(1, 2), (3, 1)]) fails UnknownNode { node: 3, edge: (3, 1) }
  expect Graph<Int>.new([1, 2], [(1, 4)]) fails UnknownNode { node: 4, edge: (1, 4) }
  expect "{UnknownNode { node: 4, edge: (1, 4) }}"
    == "the edge from 1 to 4 names an unknown node, 4"
}

test "of several edges with an unknown node, the failure names the first" {
  expect Graph<Int>.new([1, 2], [(1, 2), (2, 9), (3, 1), (1, 4)]) fails UnknownNode {
    node: 9,
    edge: (2, 9),
  }

  expect Graph<Int>.new([1, 2], [(3, 1), (2, 9), (3, 1), (0, 1)]) fails UnknownNode {
    node: 3,
    edge: (3, 1),
  }
}

test "if both ends of an edge are unknown, the failure names its start" {
  expect Graph<Int>.new([1], [(8, 7)]) fails UnknownNode { node: 8, edge: (8, 7) }
}
