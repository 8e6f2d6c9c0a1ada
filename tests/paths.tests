import leangraph { Dropped, Graph }
import /test/support/plain { numbers_below }
import ./model { Node, NodeCount }

test "a path is a shortest one, and follows the arrows" {
  graph = Graph<Text>.new(["a", "b", "c", "d"], [("a", "b"), ("b", "c"), ("c", "d"), ("b", "d")])
  expect graph.path("a", "d") == ["a", "b", "d"]
  expect graph.path("d", "a") is none
  expect graph.path("a", "z") is none and graph.path("z", "a") is none
}

test "a node reaches itself only around a loop" {
  graph = Graph<Int>.new([1, 2, 3, 4], [(1, 2), (2, 1), (2, 3), (4, 4)])
  expect graph.path(1, 1) == [1, 2, 1]
  expect graph.path(4, 4) == [4, 4]
  expect graph.path(3, 3) is none
}

test "past a node with many edges, `path` and `reduce` may pick different shortest paths" {
  numbers = List.filled_by(100, at => "{at + 1}")
  fan: List<(Text, Text)> = numbers.reversed().map(number => ("H", number))
  edges: List<(Text, Text)> = [("S", "H")] + fan + [("1", "T"), ("100", "T"), ("S", "T")]
  reduction = Graph<Text>.new(["S", "H", "T"] + numbers, edges).reduce()

  expect reduction.dropped == [Dropped<Text> { edge: ("S", "T"), path: ["S", "H", "1", "T"] }]
  expect reduction.graph.path("S", "T") == ["S", "H", "100", "T"]
}

fn expect_shortest_paths(nodes: [Int], edges: [(Int, Int)]) {
  graph = Graph<Int>.new(nodes, edges)
  distances = model.distances(edges)
  for from in graph.nodes {
    for to in graph.nodes {
      if graph.path(from, to) is some(path) {
        expect model.is_path(edges, path, from, to)
        expect distances.get((from, to)) == path.size - 1
      } else {
        expect not distances.has((from, to))
      }
    }
  }
}

test "paths agree with the model" (drawn: List<(Node, Node)>) {
  expect_shortest_paths(numbers_below(7), model.plain_edges(drawn))
}

test "long paths agree with the model" (node_count: NodeCount, seed: u32) {
  sample = model.sample(node_count, seed)
  expect_shortest_paths(sample.nodes, sample.edges)
}
