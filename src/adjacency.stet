// Terms for claims about a numbered graph, in which `links[from]` lists the nodes that `from`
// points to. Nothing here is compiled.

import ./rank { Rank }
import ./reach { reaches }

pub spec fn has_link(links: [List<Size>], from: Int, to: Size) -> Bool {
  0 <= from < links.size and links[from].has(to)
}

// The links as a list of edges.
pub spec fn edges_of(links: [List<Size>]) -> List<(Size, Size)> {
  opaque

  claim every edge: (Size, Size) { result.has(edge) == has_link(links, edge.0, edge.1) }

  edges_up_to(links, 1 << 56)  // This is the largest Size.
}

spec fn edges_up_to(links: [List<Size>], last: Size) -> List<(Size, Size)> {
  opaque

  decreases last
  claim every edge: (Size, Size) {
    result.has(edge) == (edge.0 <= last and has_link(links, edge.0, edge.1))
  }

  earlier: List<(Size, Size)> = if last == 0 { [] } else { edges_up_to(links, last - 1) }
  if last < links.size { earlier + links[last].map(to => (last, to)) } else { earlier }
}

// The nodes whose mark is true.
pub spec fn marked(marks: [Bool]) -> List<Size> {
  opaque

  claim every node: Size { result.has(node) == (node < marks.size and marks[node]) }

  marked_up_to(marks, 1 << 56)
}

spec fn marked_up_to(marks: [Bool], last: Size) -> List<Size> {
  opaque

  decreases last
  claim every node: Size {
    result.has(node) == (node <= last and node < marks.size and marks[node])
  }

  earlier: List<Size> = if last == 0 { [] } else { marked_up_to(marks, last - 1) }
  if last < marks.size and marks[last] { earlier + [last] } else { earlier }
}

pub spec fn are_below(nodes: [Size], node_count: Int) -> Bool {
  every node in nodes { node < node_count }
}

// Whether every link leads to a node of the graph.
pub spec fn is_closed(links: [List<Size>]) -> Bool {
  every targets in links { are_below(targets, links.size) }
}

// Whether the links are closed, and a u32 can count the nodes. A Map can't number more.
pub spec fn is_well_formed(links: [List<Size>]) -> Bool {
  is_closed(links) and links.size <= u32.max_value()
}

// Whether every node has a rank, and the ranks rule out none of the links.
pub spec fn is_ranked(links: [List<Size>], ranks: [Rank]) -> Bool {
  ranks.size == links.size and every from, targets in links {
    every to in targets { to < links.size and ranks[from].may_lead_to(ranks[to]) }
  }
}

// Whether `goal` is one of `starts`, or can be reached from one.
pub spec fn covers(links: [List<Size>], starts: [Size], goal: Size) -> Bool {
  any start in starts { start == goal or reaches(edges_of(links), start, goal) }
}

pub proof fn bounded_is_closed(links: [List<Size>]) {
  require links.size <= 1 << 56, every edge in edges_of(links) { edge.1 < links.size }
  claim is_closed(links)

  prove every from in 0..links.size { are_below(links[from], links.size) } by {
    prove every to in links[from] { to < links.size } by { prove edges_of(links).has((from, to)) }
  }
}

pub proof fn covers_next(links: [List<Size>], starts: [Size], node: Size, next: Size) {
  require covers(links, starts, node), has_link(links, node, next)
  claim covers(links, starts, next)

  reach.edge_reaches(edges_of(links), node, next)
  prove every start in starts {
    if reaches(edges_of(links), start, node) { reaches(edges_of(links), start, next) }
  } by {
    reach.reaches_through(edges_of(links), start, node, next)
  }
}

// A node reaches just the nodes that it points to, and those that they reach.
pub proof fn reaches_by_targets(links: [List<Size>], source: Size, goal: Size) {
  require source < links.size
  claim reaches(edges_of(links), source, goal) == covers(links, links[source], goal)

  edges = edges_of(links)
  targets = links[source]
  prove every target in targets {
    if target == goal or reaches(edges, target, goal) { reaches(edges, source, goal) }
  } by {
    reach.edge_reaches(edges, source, target)
    if target != goal { reach.reaches_through(edges, source, target, goal) }
  }

  prove every edge in edges {
    if edge.0 == source or covers(links, targets, edge.0) { covers(links, targets, edge.1) }
  } by {
    if edge.0 != source { covers_next(links, targets, edge.0, edge.1) }
  }

  reach.stays_inside(edges, node => covers(links, targets, node), source, goal)
}

pub proof fn covers_through(links: [List<Size>], starts: [Size], middles: [Size]) {
  require every middle in middles { covers(links, starts, middle) }
  claim every goal: Size {
    if covers(links, middles, goal) { covers(links, starts, goal) }
  } by {
    prove every middle in middles {
      if reaches(edges_of(links), middle, goal) { covers(links, starts, goal) }
    } by {
      prove every start in starts {
        if reaches(edges_of(links), start, middle) { reaches(edges_of(links), start, goal) }
      } by {
        reach.reaches_through(edges_of(links), start, middle, goal)
      }
    }
  }
}
