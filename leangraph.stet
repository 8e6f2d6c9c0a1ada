// Removes the redundant edges of a directed graph, and gives the path that replaces each one.
//
// A node can be any value that can be a Map's key. An edge is a `(from, to)` pair.

pub module

must terminate

part src/graph/failures, src/graph/promises, src/graph/rebuilding, src/graph/searching

import ./src/adjacency { are_below, edges_of, marked }
import ./src/bridging
import ./src/detours
import ./src/mirror { names_of }
import ./src/numbering
import ./src/ordering { has_no_repeats, keeps_order, without_repeats }
import ./src/queries
import ./src/reach {
  apart_from, is_first_unimplied, is_needed, is_shortest_path, is_subset, reaches,
  same_reachability,
}
import ./src/retiring { added_to, avoiding, has_detour, is_bridging, is_shortest_detour }
import ./src/thinning

// A directed graph, which may have loops. It lists each node and each edge once, in the order that
// they were first given.
pub type Graph<N: Key + Copy + Owned> {
  pub readonly nodes: List<N>,
  pub readonly edges: List<(N, N)>,
  // Each node's position in `nodes`.
  numbers: Map<N, Size>,
  // The same edges, by those numbers: `links[from]` lists the nodes that `from` points to.
  links: List<List<Size>>,
}
  claim has_no_repeats(@nodes) and has_no_repeats(@edges)
  claim mirror.is_numbering(@nodes, @numbers) and @links.size == @nodes.size
  claim mirror.mirrors(@numbers, @edges, edges_of(@links))
  // The order of the links settles ties, so it has to follow from what a caller can see.
  claim mirror.is_in_order(@numbers, @edges, @links)

// A leaner graph, and the edges that it does without, in their original order.
pub data Reduction<N: Key + Copy + Owned> { graph: Graph<N>, dropped: List<Dropped<N>> }

// `path` is a shortest way from `edge.0` to `edge.1` along the kept edges, and includes both ends.
pub data Dropped<N: Owned> { edge: (N, N), path: List<N> }

// A lean graph of the remaining nodes, the edges that it adds, and those between remaining nodes
// that it does without.
pub data Retirement<N: Key + Copy + Owned> {
  graph: Graph<N>,
  bridges: List<Bridge<N>>,
  dropped: List<Dropped<N>>,
}

// An edge that the input lacks. `path` is a shortest way from `edge.0` to `edge.1` in the input
// whose inner nodes are all retired, and includes both ends.
pub data Bridge<N: Owned> { edge: (N, N), path: List<N> }

// A `(from, to)` pair of which `from` reaches `to` in just one of two graphs.
pub type Difference<N: Owned> = only_here(N, N) | only_in_other(N, N)

// Builds a graph. A node or an edge that's given twice counts once. An edge can't introduce a node,
// or a misspelled name would silently cut a chain in two.
pub fn Graph.new(nodes: [N], edges: [(N, N)]) -> Graph<N> fails UnknownNode<N> {
  claim never panics
  claim succeeds == every edge in edges { nodes.has(edge.0) and nodes.has(edge.1) }
  claim if succeeds {
    result.nodes == without_repeats(nodes) and result.edges == without_repeats(edges)
  }

  // A failure names the first edge that has an unknown end, and the first such end.
  claim if fails unknown {
    edges.first_where(edge => not nodes.has(edge.0) or not nodes.has(edge.1)) == unknown.edge
      and unknown.node == if nodes.has(unknown.edge.0) { unknown.edge.1 } else { unknown.edge.0 }
  }

  (unique_nodes, numbers) = numbering.number_nodes(nodes)
  for edge in edges {
    if not numbers.has(edge.0) { fail UnknownNode { node: edge.0, edge } }
    if not numbers.has(edge.1) { fail UnknownNode { node: edge.1, edge } }
  }

  unique_edges = ordering.unique(edges)
  links = numbering.links_of(numbers, unique_edges)
  Graph { nodes: unique_nodes, edges: unique_edges, numbers, links }
}

// Returns a shortest path, with both of its ends, or none if `from` doesn't reach `to`. A path has
// at least one edge, so a node reaches itself only if it's on a loop.
pub fn Graph.path(self, from: N, to: N) -> List<N>? {
  claim never panics
  claim (result is not none) == reaches(@edges, from, to)
  claim if result is some(path) { is_shortest_path(@edges, path, from, to) }

  proof mirror.reach_carries_over(@nodes, @numbers, @edges, edges_of(@links))
  source = try @numbers.get(from)
  goal = try @numbers.get(to)
  proof adjacency.bounded_is_closed(@links)
  path = try queries.shortest_path(@links, source, goal)
  proof mirror.shortest_path_carries_over(
    @nodes,
    @numbers,
    @edges,
    edges_of(@links),
    path,
    from,
    to,
  )
  @named(path)
}

// Removes the `unwanted` edges, and then the redundant ones that aren't `pinned`, and gives a path
// for each. It fails if removing the unwanted edges would lose a relation.
pub fn Graph.reduce(self, pinned: [(N, N)] = [], unwanted: [(N, N)] = []) -> Reduction<N>
    fails UnknownPin<N> | UnknownUnwanted<N> | PinnedUnwanted<N> | NeededUnwanted<N> {
  claim never panics

  // It fails just when `thinned` does, and in the same way.
  claim succeeds == (@thinned(pinned, unwanted) succeeds)
  claim if @thinned(pinned, unwanted) fails failure { fails failure }

  claim if succeeds { result.graph.is_reduction_of(self, pinned) }
  claim if succeeds {
    not any edge in unwanted { result.graph.edges.has(edge) }
  }

  claim if succeeds { identical(result.graph, @thinned(pinned, unwanted)) }

  // Each edge that isn't kept is listed once, in its order.
  claim if succeeds {
    listed = result.dropped.map(dropped => dropped.edge)
    listed == @edges.filter(edge => not result.graph.edges.has(edge)) and has_no_repeats(listed)
  }

  claim if succeeds {
    every dropped in result.dropped {
      @edges.has(dropped.edge)
        and not result.graph.edges.has(dropped.edge)
        and is_shortest_path(result.graph.edges, dropped.path, dropped.edge.0, dropped.edge.1)
    }
  }

  graph = @thinned(pinned, unwanted)
  redundant = ordering.left_out(graph.edges, @edges)
  proof reach.implies_itself(@edges)
  dropped = graph.replacements(redundant)
  Reduction { graph, dropped }
}

// Returns just the graph that `reduce` would. That saves the memory for the paths, which together
// can be far larger than the input.
pub fn Graph.thinned(self, pinned: [(N, N)] = [], unwanted: [(N, N)] = []) -> Graph<N>
    fails UnknownPin<N> | UnknownUnwanted<N> | PinnedUnwanted<N> | NeededUnwanted<N> {
  claim never panics
  claim succeeds
    == (@accepts(pinned, unwanted) and same_reachability(apart_from(@edges, unwanted), @edges))
  claim if fails failure {
    match failure {
      UnknownPin(unknown) => pinned.first_where(pin => not @edges.has(pin)) == unknown.edge
      UnknownUnwanted(unknown) =>
        @fails_on_unwanted(pinned, unwanted, unknown.edge) and not @edges.has(unknown.edge)
      PinnedUnwanted(pin) => @fails_on_unwanted(pinned, unwanted, pin.edge) and pinned.has(pin.edge)
      NeededUnwanted(needed) => @accepts(pinned, unwanted)
        and is_first_unimplied(apart_from(@edges, unwanted), unwanted, needed.edge)
    }
  }

  claim if succeeds { result.is_reduction_of(self, pinned) }
  claim if succeeds {
    not any edge in unwanted { result.edges.has(edge) }
  }

  // The unwanted edges just go, and the rest are thinned as they would be with no list.
  claim if succeeds {
    wanted = if unwanted.is_empty() { self } else { @without_edges(unwanted) }
    identical(result, wanted.without_spare_edges(pinned))
  }

  lacking = @unknown_among(pinned + unwanted)
  for edge in pinned {
    if lacking.has(edge) { fail UnknownPin { edge } }
  }

  // This saves building the graph again, and ranking its nodes for the search below.
  if unwanted.is_empty() { return @without_spare_edges(pinned) }

  pins = Set.of(pinned)
  for edge in unwanted {
    if lacking.has(edge) { fail UnknownUnwanted { edge } }
    if pins.has(edge) { fail PinnedUnwanted { edge } }
  }

  wanted = @without_edges(unwanted)
  proof reach.spared_if_implied(@edges, unwanted)
  if wanted.find_unimplied(unwanted, :first_listed) is some(edge) { fail NeededUnwanted { edge } }
  lean = wanted.without_spare_edges(pinned)
  proof ordering.order_carries_through(lean.edges, wanted.edges, @edges)
  lean
}

// Removes the `retired` nodes, adds the bridges that keep the relations which ran through them, and
// drops the redundant edges that aren't `pinned`. It gives a path for each bridge and dropped edge.
pub fn Graph.retire(self, retired: [N], pinned: [(N, N)] = []) -> Retirement<N>
    fails UnknownRetiree<N> | UnknownPin<N> | RetiredPin<N> {
  claim never panics

  // It fails just when `after_retiring` does, and in the same way.
  claim succeeds == (@after_retiring(retired, pinned) succeeds)
  claim if @after_retiring(retired, pinned) fails failure { fails failure }

  claim if succeeds { result.graph.is_retirement_of(self, retired, pinned) }
  claim if succeeds { identical(result.graph, @after_retiring(retired, pinned)) }

  // Each edge that the input lacks is listed once, in its order.
  claim if succeeds {
    result.bridges.map(bridge => bridge.edge) == added_to(@edges, result.graph.edges)
  }

  claim if succeeds {
    every bridge in result.bridges {
      is_shortest_detour(@edges, retired, bridge.path, bridge.edge.0, bridge.edge.1)
    }
  }

  // So is each edge between remaining nodes that isn't kept.
  claim if succeeds {
    result.dropped.map(dropped => dropped.edge)
      == avoiding(@edges, retired).filter(edge => not result.graph.edges.has(edge))
  }

  claim if succeeds {
    every dropped in result.dropped {
      is_shortest_path(result.graph.edges, dropped.path, dropped.edge.0, dropped.edge.1)
    }
  }

  graph = @after_retiring(retired, pinned)
  all_edges = Set.of(@edges)
  added = graph.edges.filter(edge => not all_edges.has(edge))
  prove added == added_to(@edges, graph.edges)
  bridges = @bridges_for(retired, added)

  // The bridges come last.
  kept = graph.edges[..graph.edges.size - added.size]
  proof bridges_come_last(graph, self, retired, pinned, kept)
  redundant = ordering.left_out(kept, @edges_avoiding(retired))
  proof reach.implies_itself(@edges)
  dropped = graph.replacements(redundant)
  Retirement { graph, bridges, dropped }
}

// Returns just the graph that `retire` would, without the time and memory for the paths. Its edges
// are those that it keeps, in their order, and then the bridges.
pub fn Graph.after_retiring(self, retired: [N], pinned: [(N, N)] = []) -> Graph<N>
    fails UnknownRetiree<N> | UnknownPin<N> | RetiredPin<N> {
  claim never panics
  claim succeeds == (is_subset(retired, @nodes) and is_subset(pinned, avoiding(@edges, retired)))
  claim if fails failure {
    match failure {
      UnknownRetiree(unknown) => retired.first_where(node => not @nodes.has(node)) == unknown.node
      UnknownPin(unknown) => @fails_on_pin(retired, pinned, unknown.edge, none)
      RetiredPin(pin) => @fails_on_pin(retired, pinned, pin.edge, pin.node)
    }
  }

  claim if succeeds { result.is_retirement_of(self, retired, pinned) }

  for node in retired {
    if not @numbers.has(node) { fail UnknownRetiree { node } }
  }

  gone = Set.of(retired)
  lacking = @unknown_among(pinned)
  for edge in pinned {
    if lacking.has(edge) { fail UnknownPin { edge } }
    if gone.has(edge.0) { fail RetiredPin { node: edge.0, edge } }
    if gone.has(edge.1) { fail RetiredPin { node: edge.1, edge } }
  }

  // Every bridge is needed already, so thinning drops only input edges.
  bridges = @needed_bridges(retired)
  bridged = @with_bridges(retired, bridges)
  lean = bridged.without_spare_edges(pinned)
  proof retiring.thinning_keeps_bridges(@edges, retired, bridges, bridged.edges, lean.edges)
  lean
}

// Says whether the same nodes reach the same nodes in both graphs.
pub fn Graph.is_equivalent_to(self, other: Graph<N>) -> Bool {
  claim never panics
  claim result == same_reachability(@edges, other.edges)

  @difference_from(other) is none
}

// Returns a relation that only one of the graphs implies, or none if they're equivalent.
pub fn Graph.difference_from(self, other: Graph<N>) -> Difference<N>? {
  claim never panics
  claim match result {
    none => same_reachability(@edges, other.edges)
    some(:only_here(from, to)) => reaches(@edges, from, to) and not reaches(other.edges, from, to)
    some(:only_in_other(from, to)) =>
      reaches(other.edges, from, to) and not reaches(@edges, from, to)
  }

  if other.missing_relation(@edges) is some((from, to)) { return :only_here(from, to) }
  if @missing_relation(other.edges) is some((from, to)) { return :only_in_other(from, to) }
  none
}
