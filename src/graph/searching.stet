// The searches that the public calls make. They run on the numbered links, and these carry their
// answers, and what's proved of them, back to the caller's nodes.

part of leangraph

// Returns the first of `edges` for which this graph has no path, if there is one.
fn Graph.first_unimplied(self, edges: [(N, N)]) -> (N, N)? {
  proved require mirror.are_known(@numbers, edges)
  claim if result is some(edge) {
    is_first_unimplied(@edges, edges, edge)
  } else {
    reach.implies(@edges, edges)
  }

  proof mirror.reach_carries_over(@nodes, @numbers, @edges, edges_of(@links))
  proof adjacency.bounded_is_closed(@links)
  edges[try queries.first_unreachable(@links, numbering.numbered(@numbers, edges))]
}

// Returns one of `edges` for which this graph has no path, if there is one.
fn Graph.find_unimplied(self, edges: [(N, N)]) -> (N, N)? {
  claim if result is some((from, to)) {
    reaches(edges, from, to) and not reaches(@edges, from, to)
  } else {
    every from: N, to: N {
      if reaches(edges, from, to) { reaches(@edges, from, to) }
    }
  }

  proof mirror.reach_carries_over(@nodes, @numbers, @edges, edges_of(@links))
  proof reach.implies_itself(edges)
  for edge in edges {
    if not @numbers.has(edge.0) or not @numbers.has(edge.1) { return edge }
  }

  proof adjacency.bounded_is_closed(@links)
  pairs = numbering.numbered(@numbers, edges)
  if queries.find_unreachable(@links, pairs) is some(at) { return edges[at] }
  proof reach.implied_reaches(@edges, edges)
  none
}

fn Graph.bridges_for(self, retired: [N], edges: [(N, N)]) -> List<Bridge<N>> {
  proved require mirror.are_known(@numbers, edges)
  proved require every edge in edges { has_detour(@edges, retired, edge.0, edge.1) }
  claim result.size == edges.size
  claim every at, edge in edges {
    result[at].edge == edge and is_shortest_detour(@edges, retired, result[at].path, edge.0, edge.1)
  }

  is_retired = @marks_for(retired)
  spec pairs = edges_of(@links)
  spec numbers = marked(is_retired)
  prove every edge in edges {
    has_detour(pairs, numbers, @numbers[edge.0], @numbers[edge.1])
  } by {
    mirror.detour_carries_over(@nodes, @numbers, @edges, pairs, retired, numbers, edge.0, edge.1)
  }

  proof adjacency.bounded_is_closed(@links)
  var bridges = List<Bridge<N>>()
  paths = detours.shortest_detours(@links, is_retired, numbering.numbered(@numbers, edges))

  // As in `replacements`, each path is freed once it has been named.
  for at, path in take paths {
    invariant bridges.size == at
    invariant every done, edge in edges[..at] {
      bridges[done].edge == edge
        and is_shortest_detour(@edges, retired, bridges[done].path, edge.0, edge.1)
    }

    (from, to) = edges[at]
    proof mirror.path_is_known(@nodes, @numbers, @edges, pairs, path)
    names = path.map(number => @nodes[number])
    proof mirror.shortest_detour_carries_over(
      @nodes, @numbers, @edges, pairs, retired, numbers, path, names, from, to,
    )
    bridges.push(Bridge { edge: (from, to), path: names })
  }

  bridges
}

fn Graph.replacements(self, edges: [(N, N)]) -> List<Dropped<N>> {
  proved require reach.implies(@edges, edges)
  claim result.size == edges.size
  claim every at, edge in edges {
    result[at].edge == edge and is_shortest_path(@edges, result[at].path, edge.0, edge.1)
  }

  proof mirror.reach_carries_over(@nodes, @numbers, @edges, edges_of(@links))
  proof adjacency.bounded_is_closed(@links)
  var dropped = List<Dropped<N>>()
  paths = queries.shortest_paths(@links, numbering.numbered(@numbers, edges))

  // Each path is freed once it has been named, since all of them together can be huge.
  for at, path in take paths {
    invariant dropped.size == at
    invariant every done, edge in edges[..at] {
      dropped[done].edge == edge and is_shortest_path(@edges, dropped[done].path, edge.0, edge.1)
    }

    dropped.push(Dropped { edge: edges[at], path: @named(path) })
  }

  dropped
}

// Turns a path of numbers back into the caller's nodes.
fn Graph.named(self, path: [Size]) -> List<N> {
  proved require path.size >= 2
    and is_shortest_path(edges_of(@links), path, path[0], path[path.size - 1])
  claim mirror.is_named(@nodes, path, result)
  claim is_shortest_path(@edges, result, result[0], result[result.size - 1])

  proof mirror.path_is_known(@nodes, @numbers, @edges, edges_of(@links), path)
  names = path.map(number => @nodes[number])
  proof mirror.path_carries_over(@nodes, @numbers, @edges, edges_of(@links), path, names)
  proof mirror.shortness_carries_over(
    @numbers,
    @edges,
    edges_of(@links),
    names[0],
    names[names.size - 1],
    names.size,
  )
  names
}
