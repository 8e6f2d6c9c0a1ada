// The steps by which the public calls make a leaner graph. The choices are made on the numbered
// links, and these carry them, and what's proved of them, back to the caller's nodes.

part of leangraph

// Returns those of `edges` that the graph lacks. A Set of its own edges could be far larger.
fn Graph.unknown_among(self, edges: [(N, N)]) -> Set<(N, N)> {
  claim every edge in edges { result.has(edge) == not @edges.has(edge) }

  var unknown = Set.of(edges)
  for at, edge in @edges {
    invariant every other in edges { unknown.has(other) == not @edges[..at].has(other) }

    unknown.swap_remove(edge)
  }

  unknown
}

fn Graph.without_spare_edges(self, pinned: [(N, N)]) -> Graph<N> {
  proved require is_subset(pinned, @edges)
  claim result.is_reduction_of(self, pinned)

  var links = copy @links
  pins = numbering.links_of(@numbers, Set.of(pinned).into_list())
  prove mirror.mirrors(@numbers, pinned, edges_of(pins))
  proof adjacency.bounded_is_closed(@links)
  thinning.thin(edit links, pins)
  proof adjacency.bounded_is_closed(links)
  edges = numbering.edges_among(@numbers, @edges, @links, links)
  proof mirror.reduction_carries_over(
    @nodes,
    @numbers,
    @edges,
    edges_of(@links),
    edges,
    edges_of(links),
  )

  // A pin or a needed edge is one in the numbered graph too.
  prove every edge in edges { pinned.has(edge) or is_needed(edges, edge) } by {
    pair = mirror.pair_of(@numbers, edge)
    prove edges_of(links).has(pair)
    prove edges_of(pins).has(pair) or is_needed(edges_of(links), pair)
    mirror.edge_carries_over(@nodes, @numbers, pinned, edges_of(pins), edge)
  }

  // Thinning has shuffled `links`, so they're built again in the order of `edges`.
  Graph { ..self, edges, links: numbering.links_of(@numbers, edges) }
}

// Returns the graph that the user would have, had they never drawn the `unwanted` edges.
fn Graph.without_edges(self, unwanted: [(N, N)]) -> Graph<N> {
  claim result.nodes == @nodes and result.edges == apart_from(@edges, unwanted)
  claim keeps_order(result.edges, @edges)

  gone = Set.of(unwanted)
  edges = @edges.filter(edge => not gone.has(edge))
  Graph { ..self, edges, links: numbering.links_of(@numbers, edges) }
}

fn Graph.needed_bridges(self, retired: [N]) -> List<(N, N)> {
  claim is_bridging(result, @edges, retired) and @sorts(result)

  is_retired = @marks_for(retired)
  proof adjacency.bounded_is_closed(@links)
  pairs = bridging.bridges_of(@links, is_retired)
  bridges = pairs.map(((from, to)) => (@nodes[from], @nodes[to]))
  prove mirror.is_numbered(@numbers, bridges, pairs)
  proof mirror.bridging_carries_over(
    @nodes,
    @numbers,
    @edges,
    edges_of(@links),
    retired,
    marked(is_retired),
    bridges,
    pairs,
  )
  bridges
}

// Returns the remaining nodes, with all the edges between them and then `bridges`.
fn Graph.with_bridges(self, retired: [N], bridges: [(N, N)]) -> Graph<N> {
  proved require @sorts(bridges),
    every edge in bridges { retiring.is_bridge(@edges, retired, edge) }
  claim result.nodes == @nodes.filter(node => not retired.has(node))
  claim result.edges == avoiding(@edges, retired) + bridges

  gone = Set.of(retired)
  remaining = @nodes.filter(node => not gone.has(node))
  (nodes, numbers) = numbering.number_nodes(remaining)
  proof ordering.nothing_to_remove(remaining)
  edges = @edges_avoiding(retired) + bridges
  prove has_no_repeats(bridges)
  prove has_no_repeats(edges)
  prove every node: N {
    numbers.has(node) == (@numbers.has(node) and not retired.has(node))
  } by {
    prove @numbers.has(node) == @nodes.has(node)
  }

  prove mirror.are_known(numbers, avoiding(@edges, retired))
  prove mirror.are_known(numbers, bridges)
  prove mirror.are_known(numbers, edges)
  links = numbering.links_of(numbers, edges)
  Graph { nodes, edges, numbers, links }
}

fn Graph.edges_avoiding(self, retired: [N]) -> List<(N, N)> {
  claim result == avoiding(@edges, retired) and has_no_repeats(result)

  gone = Set.of(retired)
  @edges.filter(((from, to)) => not gone.has(from) and not gone.has(to))
}

// Says for each node, by its number, whether it's retired.
fn Graph.marks_for(self, retired: [N]) -> List<Bool> {
  claim result.size == @nodes.size and mirror.mirrors_nodes(@numbers, retired, marked(result))

  gone = Set.of(retired)
  @nodes.map(node => gone.has(node))
}
