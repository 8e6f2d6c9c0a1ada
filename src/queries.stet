// Finds paths between numbered nodes. Pairs that start at the same node share one search.

import ./adjacency { edges_of, is_ranked }
import ./ranking { Ranking }
import ./reach { is_shortest_path, reaches }
import ./search { Search, found_by_fewest_links }

// Returns a shortest path of at least one link, if there is one.
pub fn shortest_path(links: [List<Size>], source: Size, goal: Size) -> List<Size>? {
  proved require source < links.size, goal < links.size
  proved require adjacency.is_closed(links)
  claim (result is not none) == reaches(edges_of(links), source, goal)
  claim if result is some(path) { is_shortest_path(edges_of(links), path, source, goal) }

  // Real ranks would cost more than they save in a single search.
  var search = Search.unranked(links.size)
  search.restart(links[source], [goal])
  find_path(edit search, links, source, goal)
}

// Returns a shortest path for each pair. Every pair has to have one.
pub fn shortest_paths(links: [List<Size>], pairs: [(Size, Size)]) -> List<List<Size>> {
  proved require adjacency.is_well_formed(links)
  proved require every pair in pairs { pair.0 < links.size and pair.1 < links.size }
  proved require reach.implies(edges_of(links), pairs)
  claim result.size == pairs.size
  claim every at, pair in pairs {
    is_shortest_path(edges_of(links), result[at], pair.0, pair.1)
  }

  var search = Search.new(Ranking.of(links).ranks), paths = List.filled(pairs.size, List<Size>())
  for source, group in group_by_source(links.size, pairs) {
    search.restart(links[source], goals_of(pairs, group))
    for done, at in group {
      invariant every other, pair in pairs {
        if pair.0 < source or group[..done].has(other) {
          is_shortest_path(edges_of(links), paths[other], pair.0, pair.1)
        }
      }

      path = find_path(edit search, links, source, pairs[at].1)
      prove path is not none  // This shows that the panic can't happen.
      paths[at] = path else panic("every pair has a path")
    }
  }

  paths
}

// Which pair to name, if several have no path. A user can see the choice, so neither may stand in
// for the other.
pub type Pick =
  // The first in the list. Pairs are searched in another order, so this has to look at the rest.
  | first_listed
  // The first of those that start at the lowest node. This is the first that's met, so it's
  // quicker.
  | lowest_source

// Returns the position of a pair that has no path, if there is one.
pub fn find_unreachable(links: [List<Size>], pairs: [(Size, Size)], pick: Pick) -> Size? {
  proved require adjacency.is_well_formed(links)
  proved require every pair in pairs { pair.0 < links.size and pair.1 < links.size }
  claim if result is some(at) {
    at < pairs.size and not reaches(edges_of(links), pairs[at].0, pairs[at].1)
  } else {
    reach.implies(edges_of(links), pairs)
  }

  claim if pick is :first_listed and result is some(first) {
    every at, pair in pairs { at >= first or reaches(edges_of(links), pair.0, pair.1) }
  }

  var search = Search.new(Ranking.of(links).ranks), first: Size = pairs.size
  for source, group in group_by_source(links.size, pairs) {
    search.restart(links[source], goals_of(pairs, group))
    for done, at in group {
      invariant first == pairs.size
        or (first < pairs.size and not reaches(edges_of(links), pairs[first].0, pairs[first].1))
      invariant every other, pair in pairs {
        if other < first and (pair.0 < source or group[..done].has(other)) {
          reaches(edges_of(links), pair.0, pair.1)
        }
      }

      proof adjacency.reaches_by_targets(links, source, pairs[at].1)
      if at >= first or search.find(links, pairs[at].1) { continue }
      match pick {
        :first_listed => first = at
        :lowest_source => return at
      }
    }
  }

  if first < pairs.size { first } else { none }
}

// Carries on with a search that started from the nodes that `source` points to.
fn find_path(edit search: Search, links: [List<Size>], source: Size, goal: Size) -> List<Size>? {
  proved require search.is_search_of(links), search.is_layered(links), search.can_find(goal)
  proved require source < links.size and search.starts == links[source]
  claim search.is_search_of(links)
    and search.is_layered(links)
    and search.has_settings_of(old search)
  claim (result is not none) == reaches(edges_of(links), source, goal)
  claim if result is some(path) { is_shortest_path(edges_of(links), path, source, goal) }

  proof adjacency.reaches_by_targets(links, source, goal)
  if not search.find(links, goal) { return none }
  proof found_by_fewest_links(search, links, edges_of(links), source, goal)
  [source] + search.trail(goal)
}

// Returns, for each node, the positions of the pairs that start there.
fn group_by_source(node_count: Size, pairs: [(Size, Size)]) -> List<List<Size>> {
  proved require every pair in pairs { pair.0 < node_count }
  claim result.size == node_count
  claim every from, group in result {
    every at in group { at < pairs.size and pairs[at].0 == from }
  }

  claim every at, pair in pairs { pair.0 < node_count and result[pair.0].has(at) }

  var groups = List.filled(node_count, List<Size>())
  for at, (from, _) in pairs { groups[from].push(at) }
  groups
}

fn goals_of(pairs: [(Size, Size)], group: [Size]) -> List<Size> {
  proved require every at in group { at < pairs.size }

  group.map(at => pairs[at].1)
}
