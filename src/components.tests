import /tests/model { NodeCount }

// One component for all would be safe, so no other test would notice it. It would just be slow.
test "nodes share a component only if each reaches the other, and no link leads higher" (
  node_count: NodeCount,
  seed: u32,
) {
  edges = model.sample(node_count, seed).edges
  component_of = components_of(model.links_of(node_count, edges))
  relations = model.relations(edges)

  expect edges.all(((from, to)) => component_of[to] <= component_of[from])
  for a in 0..node_count {
    for b in 0..a {
      expect (component_of[a] == component_of[b])
        == (relations.has((a, b)) and relations.has((b, a)))
    }
  }
}
