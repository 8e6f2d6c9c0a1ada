test "a node or an edge that's given twice counts once, in its first place" {
  graph = Graph<Text>.new(["b", "a", "b", "c"], [("b", "c"), ("a", "b"), ("b", "c")])
  expect graph.nodes == ["b", "a", "c"]
  expect graph.edges == [("b", "c"), ("a", "b")]
}

test "an edge has to join two of the nodes" {
  expect Graph<Int>.new([1, 2], [(1, 2), (3, 1)]) fails UnknownNode { node: 3, edge: (3, 1) }
  expect Graph<Int>.new([1, 2], [(1, 4)]) fails UnknownNode { node: 4, edge: (1, 4) }
  expect "{UnknownNode { node: 4, edge: (1, 4) }}"
    == "the edge from 1 to 4 names an unknown node, 4"
}
