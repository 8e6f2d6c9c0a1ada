part of search

proof fn found_is_covered(search: Search, links: [List<Size>], at: Size) {
  require search.is_search_of(links), at < search.visits.size
  decreases at
  claim covers(links, search.starts, search.visits[at].node)

  if search.visits[at].parent is some(parent) {
    found_is_covered(search, links, parent)
    adjacency.covers_next(links, search.starts, search.visits[parent].node, search.visits[at].node)
  }
}

// Once the queue is empty, no link leaves the nodes that have been met, and so no path does.
proof fn missed_is_not_covered(search: Search, links: [List<Size>], goal: Size) {
  require search.is_search_of(links),
    search.expanded == search.visits.size,
    not search.has_met(goal)
  claim not covers(links, search.starts, goal)

  prove every start in search.starts { not reach.reaches(edges_of(links), start, goal) } by {
    reach.stays_inside(edges_of(links), node => search.has_met(node), start, goal)
  }
}

// A node's depth, but no more than `limit`. One that the search hasn't come to yet is at the limit.
spec fn level_of(search: Search, limit: Int, node: Size) -> Int {
  if not search.can_find(node) { return 0 }
  if search.has_found(node) { min(search.depth_of(node), limit) } else { limit }
}

// No link climbs more than one level, so no path gets to `goal` sooner than the search did. Each of
// `edges` leads from `source` to a start, or else is one of `links`.
pub proof fn found_by_fewest_links(
  search: Search,
  links: [List<Size>],
  edges: [(Size, Size)],
  source: Size,
  goal: Size,
) {
  require search.is_search_of(links), search.is_layered(links)
  require search.can_find(goal), search.has_found(goal)
  require every edge in edges {
    if edge.0 == source { search.starts.has(edge.1) } else { has_link(links, edge.0, edge.1) }
  }

  claim reach.no_path_is_shorter(edges, source, goal, search.depth_of(goal) + 2)

  limit = search.depth_of(goal)

  // A link from an expanded node has been followed, and any other node is at most one level short
  // of the limit. One that ranks too low to matter only links to others like it.
  prove every edge in edges {
    level_of(search, limit, edge.1) <= level_of(search, limit, edge.0) + 1
  }

  reach.climbs_slowly(edges, node => level_of(search, limit, node), source, goal)
}
