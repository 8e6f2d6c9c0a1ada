// Finds paths between numbered nodes. Pairs that start at the same node share one search.

import ./ranking
import ./search { Search }

// Returns a shortest path of at least one link, if there is one.
pub fn shortest_path(links: [List<Size>], source: Size, goal: Size) -> List<Size>? {
  // Real ranks would cost more than they save in a single search.
  var search = Search.new(List.filled(links.size, u32(0)))
  search.restart(links[source], [goal])
  if search.find(links, goal) { [source] + search.trail(goal) } else { none }
}

// Returns a shortest path for each pair. Every pair has to have one.
pub fn shortest_paths(links: [List<Size>], pairs: [(Size, Size)]) -> List<List<Size>> {
  var search = Search.new(ranking.ranks_of(links)), paths = List.filled(pairs.size, List<Size>())
  for source, group in group_by_source(links.size, pairs) {
    search.restart(links[source], group.map(at => pairs[at].1))
    for at in group {
      goal = pairs[at].1
      if not search.find(links, goal) { panic("every pair has a path") }
      paths[at] = [source] + search.trail(goal)
    }
  }

  paths
}

// Returns the position of a pair that has no path, if there is one.
pub fn find_unreachable(links: [List<Size>], pairs: [(Size, Size)]) -> Size? {
  var search = Search.new(ranking.ranks_of(links))
  for source, group in group_by_source(links.size, pairs) {
    search.restart(links[source], group.map(at => pairs[at].1))
    for at in group {
      if not search.find(links, pairs[at].1) { return at }
    }
  }

  none
}

// Returns, for each node, the positions of the pairs that start there.
fn group_by_source(node_count: Size, pairs: [(Size, Size)]) -> List<List<Size>> {
  var groups = List.filled(node_count, List<Size>())
  for at, (from, _) in pairs { groups[from].push(at) }
  groups
}
