// Where a node lies in its graph, which rules out most of the nodes that it doesn't lead to.
//
// `component` and `level` are its places in two orders, in neither of which a link ever leads up.
// Each is blind where the other isn't. `component` tells apart the branches that a depth-first
// search finished at different times, and `level` tells apart the nodes that are at different
// distances from the top of the graph.
//
// Neither tells apart two nodes that are side by side. `next_term` does, since it's the earliest
// `term` of any node that this one leads to.

pub data Rank { component: u32, level: u32, term: Int, next_term: Int }

// The `next_term` of a node that leads nowhere.
pub const last_term = Int.max_value()
const first_term = Int.min_value()

pub const lowest = Rank { component: 0, level: 0, term: last_term, next_term: last_term }

pub const highest = Rank {
  component: u32.max_value(),
  level: u32.max_value(),
  term: first_term,
  next_term: first_term,
}

// If this is false, a node of this rank neither is nor leads to one of rank `other`.
pub fn Rank.may_reach(self, other: Rank) -> Bool {
  @component >= other.component and @level >= other.level
}

// If this is false, a node of this rank has no path to one of rank `other`.
pub fn Rank.may_lead_to(self, other: Rank) -> Bool {
  @may_reach(other) and @next_term <= min(other.term, other.next_term)
}

// The highest rank that's at least as low and as late as both of these.
pub fn Rank.floor_with(self, other: Rank) -> Rank {
  Rank {
    component: min(@component, other.component),
    level: min(@level, other.level),
    term: max(@term, other.term),
    next_term: max(@next_term, other.next_term),
  }
}

// Whether `floor` is at least as low and as late as this, so that what may lead here may lead
// there.
pub spec fn Rank.has_floor(self, floor: Rank) -> Bool {
  @may_reach(floor) and @term <= floor.term and @next_term <= floor.next_term
}
