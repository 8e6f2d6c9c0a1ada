import /tests/model { NodeCount }

// Equal levels for all would be safe, so no proof would notice them. They'd just be slow.
test "a link leads to a lower level, unless it's on a loop" (node_count: NodeCount, seed: u32) {
  edges = model.sample(node_count, seed).edges
  var links = List.filled(node_count, List<Size>())
  for (from, to) in edges { links[from].push(to) }
  ranks = ranks_of(links)
  relations = model.relations(edges)

  for (from, to) in edges {
    expect ranks[from].may_reach(ranks[to])
    expect (ranks[to].level == ranks[from].level) == relations.has((to, from))
  }
}
