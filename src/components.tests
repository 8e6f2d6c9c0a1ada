import /tests/model { NodeCount }

// One component for all would be safe, so no other test would notice it. It would just be slow.
test "nodes share a component only if each reaches the other, and no link leads higher" (
  node_count: NodeCount,
  seed: u32,
) {
  edges = model.sample(node_count, seed).edges
  var links = List.filled(node_count, List<Size>())
  for (from, to) in edges { links[from].push(to) }
  component_of = components_of(links)
  relations = model.relations(edges)

  expect edges.all(((from, to)) => component_of[to] <= component_of[from])
  for a in 0..node_count {
    for b in 0..a {
      expect (component_of[a] == component_of[b])
        == (relations.has((a, b)) and relations.has((b, a)))
    }
  }
}
