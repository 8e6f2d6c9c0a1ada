// Ranks the nodes so that no link leads to a higher rank. A search can then ignore whatever ranks
// below all of its goals.

import graph

// The nodes of a loop share a rank.
pub fn ranks_of(links: [List<Size>]) -> List<u32> {
  numbered = graph.Graph.of(links, (edges, targets) => {
    for target in targets { edges.add(target) }
  })

  numbered.strongly_connected_components().labels
}

// Returns every node, from the lowest rank to the highest.
pub fn lowest_first(ranks: [u32]) -> List<Size> {
  var nodes = List.filled_by(ranks.size, node => Size(node))
  nodes.sort_by_int(node => ranks[node])
  nodes
}
