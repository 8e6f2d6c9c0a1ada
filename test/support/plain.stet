// Measures distances in a large graph. It shares no code with the package.

pub type Edge = (Int, Int)

pub fn numbers_below(count: Size) -> List<Int> { List.filled_by(count, number => number) }

// The nodes are the numbers below `targets.size`.
pub type PlainGraph {
  targets: List<List<Int>>,
  // For each node, the number of the latest search that met it.
  met_by: List<Int>,
  search_count: Int = 0,
}

pub fn PlainGraph.new(node_count: Size, edges: [Edge]) -> PlainGraph {
  var targets = List.filled(node_count, List<Int>())
  for (from, to) in edges { targets[from].push(to) }
  PlainGraph { targets, met_by: List.filled(node_count, 0) }
}

// Returns the fewest edges in a path of at least one, which doesn't use the edge `avoided`.
pub fn PlainGraph.distance(edit self, from: Int, to: Int, avoided: Edge? = none) -> Int? {
  @search_count += 1
  var queue: List<(Int, Int)> = [(from, 0)], at = 0
  while queue.get(at) is some((node, steps)) {
    for next in @targets[node] {
      if avoided == (node, next) or @met_by[next] == @search_count { continue }
      if next == to { return steps + 1 }
      @met_by[next] = @search_count
      queue.push((next, steps + 1))
    }

    at += 1
  }

  none
}

// For each remaining node that `from` reaches through retired ones alone, the fewest edges needed.
pub fn PlainGraph.exits(edit self, from: Int, is_retired: [Bool]) -> Map<Int, Int> {
  @search_count += 1
  var queue: List<(Int, Int)> = [(from, 0)], at = 0, exits = Map<Int, Int>()
  while queue.get(at) is some((node, steps)) {
    for next in @targets[node] {
      if @met_by[next] == @search_count { continue }
      @met_by[next] = @search_count
      if is_retired[next] { queue.push((next, steps + 1)) } else { exits[next] = steps + 1 }
    }

    at += 1
  }

  exits
}

test "a distance counts edges, and can be asked for again without one of them" {
  var graph = PlainGraph.new(4, [(0, 1), (1, 2), (0, 2), (2, 0), (2, 3)])
  expect graph.distance(0, 3) == 2
  expect graph.distance(0, 3, avoided: (0, 2)) == 3
  expect graph.distance(0, 3, avoided: (2, 3)) is none
  expect graph.distance(0, 0) == 2 and graph.distance(3, 3) is none
}
