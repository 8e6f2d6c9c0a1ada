part of search

proof fn found_is_covered(search: Search, links: [List<Size>], at: Size) {
  require search.is_search_of(links), at < search.visits.size
  decreases at
  claim covers(links, search.starts, search.visits[at].node)

  if search.visits[at].parent is some(parent) {
    found_is_covered(search, links, parent)
    adjacency.covers_next(links, search.starts, search.visits[parent].node, search.visits[at].node)
  }
}

// Once the queue is empty, no link leaves the nodes that have been met, and so no path does.
proof fn missed_is_not_covered(search: Search, links: [List<Size>], goal: Size) {
  require search.is_search_of(links),
    search.expanded == search.visits.size,
    not search.has_met(goal)
  claim not covers(links, search.starts, goal)

  prove every start in search.starts { not reach.reaches(edges_of(links), start, goal) } by {
    reach.stays_inside(edges_of(links), node => search.has_met(node), start, goal)
  }
}
