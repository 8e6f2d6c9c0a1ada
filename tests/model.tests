// A slow, plain account of reachability, which shares no code with the package.

// With so few nodes, random edges often form loops and shortcuts.
pub type Node = Int where 0 <= it < 7

pub fn numbers_below(count: Size) -> List<Int> { List.filled_by(count, number => number) }

pub fn plain_edges(edges: [(Node, Node)]) -> List<(Int, Int)> {
  edges.map(((from, to)) => (Int(from), Int(to)))
}

// For each pair that a path joins, the fewest edges in such a path.
pub fn distances(edges: [(Int, Int)]) -> Map<(Int, Int), Int> {
  var known = Map.of(edges, edge => (edge, 1))
  var newest = known.keys()
  while not newest.is_empty() {
    var longer = List<(Int, Int)>()
    for (from, middle) in newest {
      for (start, to) in edges {
        if start == middle and not known.has((from, to)) {
          known[(from, to)] = known[(from, middle)] + 1
          longer.push((from, to))
        }
      }
    }

    newest = longer
  }

  known
}

pub fn is_path(edges: [(Int, Int)], path: [Int], from: Int, to: Int) -> Bool {
  for step in 1..path.size {
    if not edges.has((path[step - 1], path[step])) { return false }
  }

  path.size >= 2 and path.first() == from and path.last() == to
}

// Every pair of which the first reaches the second.
pub fn relations(edges: [(Int, Int)]) -> Set<(Int, Int)> { Set.of(distances(edges).keys()) }
