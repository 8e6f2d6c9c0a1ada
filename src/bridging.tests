fn bridges(links: [List<Size>], retired: [Size]) -> List<(Size, Size)> {
  bridges_of(links, List.filled_by(links.size, node => retired.has(node)))
}

test "a bridge crosses any number of retired nodes, and no remaining one" {
  expect bridges([[1], [2], [3], [4], [5], []], [1, 2, 4]) == [(0, 3), (3, 5)]
}

test "bridges are sorted by their start, and then by their end" {
  expect bridges([[4], [4], [], [], [3, 2]], [4]) == [(0, 2), (0, 3), (1, 2), (1, 3)]
}

test "there's no bridge where the input's links lead already" {
  expect bridges([[1, 2], [2], []], [1]) == []
  expect bridges([[1, 3], [2], [], [2]], [1]) == []
}

test "there's no bridge where other bridges lead already" {
  expect bridges([[1], [4, 2], [3], [4], []], [1, 3]) == [(0, 2), (2, 4)]
}

test "a loop through retired nodes becomes a bridge from a node to itself" {
  expect bridges([[1], [2], [1, 0]], [1, 2]) == [(0, 0)]
}

test "a bridge enters a loop by the retired node's first link, however many links it has" {
  // Node 0 leads to node 1, which points to each node of a ring, from the last to the first.
  size: Size = each(3, 200)
  ring = List.filled_by(size, at => List.filled(1, Size(2 + (at + 1) % size)))
  links: List<List<Size>> = [[1], List.filled_by(size, at => Size(size + 1 - at))]
  expect bridges(links + ring, [1]) == [(0, size + 1)]
}
