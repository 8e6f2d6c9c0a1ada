// A node's place in two orders, in neither of which a link ever leads up. So no path leads from a
// node to one that's above it in either.
//
// Each order is blind where the other isn't. `component` tells apart the branches that a
// depth-first search finished at different times, and `level` tells apart the nodes that are at
// different distances from the top of the graph.

pub data Rank { component: u32, level: u32 }

pub const lowest = Rank { component: 0, level: 0 }
pub const highest = Rank { component: u32.max_value(), level: u32.max_value() }

// If this is false, a node of this rank can't reach one of rank `other`.
pub fn Rank.may_reach(self, other: Rank) -> Bool {
  @component >= other.component and @level >= other.level
}

// The highest rank that both of these may reach.
pub fn Rank.floor_with(self, other: Rank) -> Rank {
  Rank { component: min(@component, other.component), level: min(@level, other.level) }
}
