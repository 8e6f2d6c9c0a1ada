// Ranks the nodes so that no link leads to a higher rank. A search can then ignore whatever ranks
// below all of its goals.

import graph
import ./adjacency { is_ranked }

// The nodes of a loop share a rank.
pub fn ranks_of(links: [List<Size>]) -> List<u32> {
  claim is_ranked(links, result)

  numbered = graph.Graph.of(links, (edges, targets) => {
    for target in targets { edges.add(target) }
  })

  ranks = numbered.strongly_connected_components().labels

  // The library promises this order but doesn't prove it, and our proofs rest on it.
  for from, targets in links {
    if not targets.all(to => to < links.size and ranks[to] <= ranks[from]) {
      panic("a component's number is at least that of any that it reaches")
    }
  }

  ranks
}

// Returns every node, from the lowest rank to the highest.
pub fn lowest_first(ranks: [u32]) -> List<Size> {
  claim every node: Size { result.has(node) == (node < ranks.size) }

  var nodes = List.filled_by(ranks.size, node => Size(node))
  nodes.sort_by_int(node => ranks[node])
  nodes
}
