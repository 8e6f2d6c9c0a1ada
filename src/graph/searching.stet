// The searches that the public calls make. They run on the numbered links, and these carry their
// answers, and what's proved of them, back to the caller's nodes.

part of leangraph

// Returns one of `edges` for which this graph has no path, if there is one.
fn Graph.find_unimplied(self, edges: [(N, N)], pick: queries.Pick) -> (N, N)? {
  proved require mirror.are_known(@numbers, edges)
  claim if result is some(edge) {
    edges.has(edge) and not reaches(@edges, edge.0, edge.1)
  } else {
    reach.implies(@edges, edges)
  }

  claim if pick is :first_listed and result is some(edge) {
    is_first_unimplied(@edges, edges, edge)
  }

  proof mirror.reach_carries_over(@nodes, @numbers, @edges, edges_of(@links))
  proof adjacency.bounded_is_closed(@links)
  edges[try queries.find_unreachable(@links, numbering.numbered(@numbers, edges), pick)]
}

// Returns a relation that another graph's `edges` imply and this graph doesn't, if there is one.
fn Graph.missing_relation(self, edges: [(N, N)]) -> (N, N)? {
  claim if result is some((from, to)) {
    reaches(edges, from, to) and not reaches(@edges, from, to)
  } else {
    every from: N, to: N {
      if reaches(edges, from, to) { reaches(@edges, from, to) }
    }
  }

  proof mirror.reach_carries_over(@nodes, @numbers, @edges, edges_of(@links))
  proof reach.implies_itself(edges)
  for edge in edges {
    if not @numbers.has(edge.0) or not @numbers.has(edge.1) { return edge }
  }

  if @find_unimplied(edges, :lowest_source) is some(edge) { return edge }
  proof reach.implied_reaches(@edges, edges)
  none
}

fn Graph.bridges_for(self, retired: [N], edges: [(N, N)]) -> List<Bridge<N>> {
  proved require mirror.are_known(@numbers, edges)
  proved require every edge in edges { has_detour(@edges, retired, edge.0, edge.1) }
  claim result.size == edges.size
  claim every at, edge in edges {
    result[at].edge == edge and is_shortest_detour(@edges, retired, result[at].path, edge.0, edge.1)
  }

  is_retired = @marks_for(retired)
  spec pairs = edges_of(@links)
  spec numbers = marked(is_retired)
  prove every edge in edges {
    has_detour(pairs, numbers, @numbers[edge.0], @numbers[edge.1])
  } by {
    mirror.detour_carries_over(@nodes, @numbers, @edges, pairs, retired, numbers, edge.0, edge.1)
  }

  proof adjacency.bounded_is_closed(@links)
  paths = detours.shortest_detours(@links, is_retired, numbering.numbered(@numbers, edges))
  prove every at, (from, to) in edges {
    are_below(paths[at], @nodes.size)
      and is_shortest_detour(@edges, retired, names_of(@nodes, paths[at]), from, to)
  } by {
    mirror.shortest_detour_carries_over(
      @nodes,
      @numbers,
      @edges,
      pairs,
      retired,
      numbers,
      paths[at],
      from,
      to,
    )
  }

  @explain(edges, paths, (edge, take path) => Bridge { edge, path })
}

fn Graph.replacements(self, edges: [(N, N)]) -> List<Dropped<N>> {
  proved require reach.implies(@edges, edges)
  claim result.size == edges.size
  claim every at, edge in edges {
    result[at].edge == edge and is_shortest_path(@edges, result[at].path, edge.0, edge.1)
  }

  proof mirror.reach_carries_over(@nodes, @numbers, @edges, edges_of(@links))
  proof adjacency.bounded_is_closed(@links)
  paths = queries.shortest_paths(@links, numbering.numbered(@numbers, edges))
  prove every at, (from, to) in edges {
    are_below(paths[at], @nodes.size)
      and is_shortest_path(@edges, names_of(@nodes, paths[at]), from, to)
  } by {
    mirror.shortest_path_carries_over(
      @nodes,
      @numbers,
      @edges,
      edges_of(@links),
      paths[at],
      from,
      to,
    )
  }

  @explain(edges, paths, (edge, take path) => Dropped { edge, path })
}

// Makes an entry of each edge and its path, which it turns back into the caller's nodes.
fn Graph.explain<N: Key + Copy + Owned, T: Owned>(
  self,
  edges: [(N, N)],
  take paths: List<List<Size>>,
  entry: pure fn((N, N), take List<N>) -> T,
) -> List<T> {
  proved require paths.size == edges.size, every path in paths { are_below(path, @nodes.size) }
  claim result.size == edges.size
  claim every at, edge in edges {
    identical(result[at], entry(edge, names_of(@nodes, (old paths)[at])))
  }

  // Each path is freed once it has been named, since all of them together can be huge.
  var entries = List<T>()
  for at, path in take paths {
    invariant entries.size == at
    invariant every done, edge in edges[..at] {
      identical(entries[done], entry(edge, names_of(@nodes, (old paths)[done])))
    }

    entries.push(entry(edges[at], @named(path)))
  }

  entries
}

// Turns a path of numbers back into the caller's nodes.
fn Graph.named(self, path: [Size]) -> List<N> {
  proved require are_below(path, @nodes.size)
  claim result == names_of(@nodes, path)

  path.map(number => @nodes[number])
}
