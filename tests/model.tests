// A slow, plain account of reachability, which shares no code with the package.

import random
import /test/support/plain { numbers_below }

// With so few nodes, random edges often form loops and shortcuts.
pub type Node = Int where 0 <= it < 7

pub fn plain_edges(edges: [(Node, Node)]) -> List<(Int, Int)> {
  edges.map(((from, to)) => (Int(from), Int(to)))
}

// For each node, those that it points to. The modules in src/ take a graph in this form.
pub fn links_of(node_count: Size, edges: [(Int, Int)]) -> List<List<Size>> {
  var links = List.filled(node_count, List<Size>())
  for (from, to) in edges { links[from].push(to) }
  links
}

// Every choice among `items`, each in their order.
pub fn subsets<T: Copy + Owned>(items: [T]) -> List<List<T>> {
  var chosen = List.filled(1, List<T>())
  for item in items { chosen += chosen.map(earlier => earlier + [item]) }
  chosen
}

// The edges of every graph whose nodes are 0, 1 and 2.
pub fn graphs_of_three() -> List<List<(Int, Int)>> {
  subsets(List.filled_by(9, at => (at / 3, at % 3)))
}

test "no choice is left out" {
  expect subsets<Int>([1, 2]) == [[], [1], [2], [1, 2]]
  expect Set.of(graphs_of_three()).size == 2.pow(9)
}

// Enough nodes for long paths, and for rival ones that differ by a single edge.
pub type NodeCount = Int where 8 <= it <= 40

pub data Sample { nodes: List<Int>, edges: List<(Int, Int)>, pinned: List<(Int, Int)> }

// A random graph whose edges span just a few places, which keeps its paths long. The seed also
// decides how many edges point backward and how many are pinned. The nodes are listed in any order.
pub fn sample(node_count: NodeCount, seed: u32) -> Sample {
  var rng = random.new(seed), nodes = numbers_below(node_count)
  rng.shuffle(edit nodes)
  backward_percent = rng.below(3) * 20
  pinned_percent = rng.below(3) * 30
  edges = List.filled_by(3 * node_count, _ => {
    from = rng.below(node_count)
    span = rng.below(5)
    to = if rng.below(100) < backward_percent { from - span } else { from + span }
    (from, to.clamp(0, node_count - 1))
  })

  pinned = edges.filter(_ => rng.below(100) < pinned_percent)
  Sample { nodes, edges, pinned }
}

// For each pair that a path joins, the fewest edges in such a path.
pub fn distances(edges: [(Int, Int)]) -> Map<(Int, Int), Int> {
  var known = Map.of(edges, edge => (edge, 1))
  var newest = known.keys()
  while not newest.is_empty() {
    var longer = List<(Int, Int)>()
    for (from, middle) in newest {
      for (start, to) in edges {
        if start == middle and not known.has((from, to)) {
          known[(from, to)] = known[(from, middle)] + 1
          longer.push((from, to))
        }
      }
    }

    newest = longer
  }

  known
}

pub fn is_path(edges: [(Int, Int)], path: [Int], from: Int, to: Int) -> Bool {
  for step in 1..path.size {
    if not edges.has((path[step - 1], path[step])) { return false }
  }

  path.size >= 2 and path.first() == from and path.last() == to
}

// The edges with no retired end.
pub fn edges_between_remaining(edges: [(Int, Int)], retired: [Int]) -> List<(Int, Int)> {
  edges.filter(((from, to)) => not retired.has(from) and not retired.has(to))
}

// The fewest edges in a path from `from` to `to` whose inner nodes are all retired.
pub fn detour_distance(edges: [(Int, Int)], retired: [Int], from: Int, to: Int) -> Int? {
  var ends: List<Int> = [from]
  for steps in 1..=retired.size + 1 {
    next = edges.filter(edge => ends.has(edge.0)).map(edge => edge.1)
    if next.has(to) { return steps }
    ends = next.filter(node => retired.has(node))
  }

  none
}

// Every pair of which the first reaches the second.
pub fn relations(edges: [(Int, Int)]) -> Set<(Int, Int)> { Set.of(distances(edges).keys()) }
