fn bridges(links: [List<Size>], retired: [Size]) -> List<(Size, Size)> {
  bridges_of(links, List.filled_by(links.size, node => retired.has(node)))
}

test "a bridge crosses any number of retired nodes, and no remaining one" {
  expect bridges([[1], [2], [3], [4], [5], []], [1, 2, 4]) == [(0, 3), (3, 5)]
}

test "bridges are sorted by their start, and then by their end" {
  expect bridges([[4], [4], [], [], [3, 2]], [4]) == [(0, 2), (0, 3), (1, 2), (1, 3)]
}

test "there's no bridge where the input's links lead already" {
  expect bridges([[1, 2], [2], []], [1]) == []
  expect bridges([[1, 3], [2], [], [2]], [1]) == []
}

test "there's no bridge where other bridges lead already" {
  expect bridges([[1], [4, 2], [3], [4], []], [1, 3]) == [(0, 2), (2, 4)]
}

test "a loop through retired nodes becomes a bridge from a node to itself" {
  expect bridges([[1], [2], [1, 0]], [1, 2]) == [(0, 0)]
}
