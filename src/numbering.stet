// Translates the caller's nodes into numbers, so that a search indexes lists and hashes nothing.

// Returns the nodes without repeats, and the position of each in that list.
pub fn number_nodes<N: Key + Copy + Owned>(nodes: [N]) -> (List<N>, Map<N, Size>) {
  var unique_nodes = List<N>(), numbers = Map<N, Size>()
  for node in nodes {
    if numbers.has(node) { continue }
    numbers[node] = unique_nodes.size
    unique_nodes.push(node)
  }

  (unique_nodes, numbers)
}

// Returns the numbers of the nodes that each node points to, in the order of `edges`.
pub fn links_of<N: Key + Copy + Owned>(numbers: Map<N, Size>, edges: [(N, N)]) -> List<List<Size>> {
  var links = List.filled(numbers.size, List<Size>())
  for (from, to) in edges { links[numbers[from]].push(numbers[to]) }
  links
}

// Turns edges into pairs of numbers.
pub fn numbered<N: Key + Copy + Owned>(
  numbers: Map<N, Size>,
  edges: [(N, N)],
) -> List<(Size, Size)> {
  edges.map(((from, to)) => (numbers[from], numbers[to]))
}

// Turns a path of numbers back into the caller's nodes.
pub fn named<N: Copy + Owned>(nodes: [N], path: [Size]) -> List<N> {
  path.map(number => nodes[number])
}

// Returns those of `edges` that `links` has, in their order.
pub fn edges_among<N: Key + Copy + Owned>(
  numbers: Map<N, Size>,
  edges: [(N, N)],
  links: [List<Size>],
) -> List<(N, N)> {
  targets = links.map(row => Set.of(row))
  edges.filter(((from, to)) => targets[numbers[from]].has(numbers[to]))
}
