import /tests/model { NodeCount }

// Equal levels for all would be safe, so no proof would notice them. They'd just be slow.
test "a link leads to a lower level, unless it's on a loop" (node_count: NodeCount, seed: u32) {
  edges = model.sample(node_count, seed).edges
  ranks = Ranking.of(model.links_of(node_count, edges)).ranks
  relations = model.relations(edges)

  for (from, to) in edges {
    expect ranks[from].may_lead_to(ranks[to])
    expect (ranks[to].level == ranks[from].level) == relations.has((to, from))
  }
}

test "of two nodes in one term, neither may lead to the other, even if their tracks start apart" {
  // The tracks are 0 to 3 and 4 to 5, and node 6 leads to both.
  ranks = Ranking.of([[1], [2], [3], [], [5], [], [2, 4]]).ranks
  expect not ranks[2].may_lead_to(ranks[4]) and not ranks[4].may_lead_to(ranks[2])
}
