// The definitions that the public calls' claims are written in, and a lemma about them. Nothing
// here is compiled.

part of leangraph

// What `reduce` and `thinned` promise of the graph that they return.
pub spec fn Graph.is_reduction_of(self, original: Graph<N>, pinned: [(N, N)]) -> Bool {
  @nodes == original.nodes
    and same_reachability(@edges, original.edges)
    and is_subset(@edges, original.edges)
    and keeps_order(@edges, original.edges)
    and is_subset(pinned, @edges)
    and every edge in @edges { pinned.has(edge) or is_needed(@edges, edge) }
}

// Whether each pin and each unwanted edge is one of the graph's edges, and no edge is both.
pub spec fn Graph.accepts(self, pinned: [(N, N)], unwanted: [(N, N)]) -> Bool {
  is_subset(pinned, @edges) and every edge in unwanted { @edges.has(edge) and not pinned.has(edge) }
}

// Whether the pins are all known, and `edge` is the first unwanted one that's unknown or pinned.
pub spec fn Graph.fails_on_unwanted(
  self,
  pinned: [(N, N)],
  unwanted: [(N, N)],
  edge: (N, N),
) -> Bool {
  is_subset(pinned, @edges)
    and unwanted.first_where(other => not @edges.has(other) or pinned.has(other)) == edge
}

// What `retire` and `after_retiring` promise of the graph that they return.
pub spec fn Graph.is_retirement_of(
  self,
  original: Graph<N>,
  retired: [N],
  pinned: [(N, N)],
) -> Bool {
  bridges = added_to(original.edges, @edges)
  @nodes == original.nodes.filter(node => not retired.has(node))
    and retiring.same_among_remaining(@edges, original.edges, retired)
    and @edges == original.edges.filter(edge => @edges.has(edge)) + bridges
    and is_bridging(bridges, original.edges, retired)
    and original.sorts(bridges)
    and is_subset(pinned, @edges)
    and every edge in @edges { pinned.has(edge) or is_needed(@edges, edge) }
}

// Whether `edges` are sorted by their start's place among the nodes, and then by their end's.
pub spec fn Graph.sorts(self, edges: [(N, N)]) -> Bool {
  mirror.are_known(@numbers, edges)
    and ordering.is_rising(edges.map(edge => mirror.pair_of(@numbers, edge)))
}

// Whether the nodes to retire are all known, and `edge` is the first pin that can't be kept. `end`
// has to be none if it isn't an edge of the graph, and otherwise its first retired end.
pub spec fn Graph.fails_on_pin(
  self,
  retired: [N],
  pinned: [(N, N)],
  edge: (N, N),
  end: N?,
) -> Bool {
  is_subset(retired, @nodes)
    and pinned.first_where(pin => not avoiding(@edges, retired).has(pin)) == edge
    and if end is some(node) {
      @edges.has(edge) and node == if retired.has(edge.0) { edge.0 } else { edge.1 }
    } else {
      not @edges.has(edge)
    }
}

// What comes before a retirement's bridges is some of the edges between remaining nodes, in order.
proof fn bridges_come_last<N: Key + Copy + Owned>(
  lean: Graph<N>,
  original: Graph<N>,
  retired: [N],
  pinned: [(N, N)],
  kept: [(N, N)],
) {
  require lean.is_retirement_of(original, retired, pinned)
  require kept == lean.edges[..lean.edges.size - added_to(original.edges, lean.edges).size]
  claim keeps_order(kept, avoiding(original.edges, retired))
  claim avoiding(original.edges, retired).filter(edge => not kept.has(edge))
    == avoiding(original.edges, retired).filter(edge => not lean.edges.has(edge))

  given = original.edges.filter(edge => lean.edges.has(edge))
  prove lean.edges == given + added_to(original.edges, lean.edges)
  prove kept == given
  mirror.ends_are_nodes(lean.nodes, lean.numbers, lean.edges)
  prove every node in lean.nodes { not retired.has(node) }
  retiring.kept_are_in_order(original.edges, retired, lean.edges, given)
}
