import /tests/model { NodeCount }

// Equal ranks for all would be safe, so no other test would notice them. They'd just be slow.
test "nodes share a rank only if each reaches the other, and no link leads higher" (
  node_count: NodeCount,
  seed: u32,
) {
  edges = model.sample(node_count, seed).edges
  var links = List.filled(node_count, List<Size>())
  for (from, to) in edges { links[from].push(to) }
  ranks = ranks_of(links)
  relations = model.relations(edges)

  expect edges.all(((from, to)) => ranks[to] <= ranks[from])
  for a in 0..node_count {
    for b in 0..a {
      expect (ranks[a] == ranks[b]) == (relations.has((a, b)) and relations.has((b, a)))
    }
  }
}
