part of detours

// A search of the inner links, from the nodes that `source` points to, finds just its detours.
proof fn covered_is_detour(
  inner_links: [List<Size>],
  links: [List<Size>],
  is_retired: [Bool],
  source: Size,
) {
  require are_inner_links(inner_links, links, is_retired), source < links.size
  claim every goal: Size {
    covers(inner_links, links[source], goal)
      == has_detour(edges_of(links), marked(is_retired), source, goal)
  } by {
    if covers(inner_links, links[source], goal) {
      covered_has_detour(inner_links, links, is_retired, source, goal)
    } else if has_detour(edges_of(links), marked(is_retired), source, goal) {
      detour_is_covered(inner_links, links, is_retired, source, goal)
    }
  }
}

proof fn covered_has_detour(
  inner_links: [List<Size>],
  links: [List<Size>],
  is_retired: [Bool],
  source: Size,
  goal: Size,
) {
  require are_inner_links(inner_links, links, is_retired), source < links.size
  require covers(inner_links, links[source], goal)
  claim has_detour(edges_of(links), marked(is_retired), source, goal)

  edges = edges_of(links)
  retired = marked(is_retired)
  prove every edge in edges_of(inner_links) {
    if has_detour(edges, retired, source, edge.0) { has_detour(edges, retired, source, edge.1) }
  } by {
    retiring.detour_extends(edges, retired, source, edge.0, edge.1)
  }

  prove every start in links[source] {
    if start == goal or reach.reaches(edges_of(inner_links), start, goal) {
      has_detour(edges, retired, source, goal)
    }
  } by {
    retiring.edge_is_detour(edges, retired, source, start)
    reach.stays_inside(
      edges_of(inner_links),
      node => has_detour(edges, retired, source, node),
      start,
      goal,
    )
  }
}

proof fn detour_is_covered(
  inner_links: [List<Size>],
  links: [List<Size>],
  is_retired: [Bool],
  source: Size,
  goal: Size,
) {
  require are_inner_links(inner_links, links, is_retired), source < links.size
  require has_detour(edges_of(links), marked(is_retired), source, goal)
  claim covers(inner_links, links[source], goal)

  usable = usable_edges(links, is_retired, source)

  // The detour is a path of usable edges, and none of those leaves the covered nodes.
  retiring.detour_reaches(edges_of(links), marked(is_retired), usable, source, goal)
  prove every edge in usable {
    if edge.0 == source or covers(inner_links, links[source], edge.0) {
      covers(inner_links, links[source], edge.1)
    }
  } by {
    if edge.0 != source {
      adjacency.covers_next(inner_links, links[source], edge.0, edge.1)
    }
  }

  starts = links[source]
  reach.stays_inside(usable, node => covers(inner_links, starts, node), source, goal)
}

// The edges that a detour from `source` could use.
spec fn usable_edges(links: [List<Size>], is_retired: [Bool], source: Size) -> List<(Size, Size)> {
  opaque

  claim every edge: (Size, Size) {
    result.has(edge)
      == (edges_of(links).has(edge) and (edge.0 == source or marked(is_retired).has(edge.0)))
  }

  edges_of(links).filter(edge => edge.0 == source or marked(is_retired).has(edge.0))
}

proof fn no_detour_beats_search(
  search: Search,
  inner_links: [List<Size>],
  links: [List<Size>],
  is_retired: [Bool],
  source: Size,
  goal: Size,
) {
  require are_inner_links(inner_links, links, is_retired), source < links.size
  require search.is_search_of(inner_links), search.is_layered(inner_links)
  require search.starts == links[source], search.can_find(goal), search.has_found(goal)
  claim retiring.no_detour_is_shorter(
    edges_of(links),
    marked(is_retired),
    source,
    goal,
    search.depth_of(goal) + 2,
  )

  usable = usable_edges(links, is_retired, source)
  size = search.depth_of(goal) + 2
  found_by_fewest_links(search, inner_links, usable, source, goal)

  // No path of usable edges is shorter, and every detour is such a path.
  prove every walk: reach.Walk<Size> {
    if retiring.is_detour(edges_of(links), marked(is_retired), walk.nodes, source, goal) {
      walk.nodes.size >= size
    }
  } by {
    retiring.detour_is_path(edges_of(links), marked(is_retired), usable, walk.nodes, source, goal)
    reach.walk_is_no_shorter(usable, walk, source, goal, size)
  }
}

proof fn trail_is_detour(
  search: Search,
  inner_links: [List<Size>],
  links: [List<Size>],
  is_retired: [Bool],
  source: Size,
  trail: [Size],
) {
  require are_inner_links(inner_links, links, is_retired), source < links.size
  require search.is_search_of(inner_links), search.starts == links[source], search.is_trail(trail)
  claim retiring.is_detour(
    edges_of(links),
    marked(is_retired),
    [source] + trail,
    source,
    trail[trail.size - 1],
  )

  prove every step in 1..trail.size { has_link(inner_links, trail[step - 1], trail[step]) }
}
