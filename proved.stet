// Generic code is proved only for the types that it's used with. So this file, which users can't
// import, makes every call with each usual kind of node.

// This covers the whole package. In leangraph.stet, it would make an importer's release prove each
// index for its own type of node without the help of our claims, and that release would fail.
must not panic

import ./leangraph { Graph }

pub type Stage = plan | build | ship
pub data Course { school: Text, number: u16 }

pub fn with_numbers(nodes: [Int], edges: [(Int, Int)]) { make_every_call(nodes, edges) }
pub fn with_texts(nodes: [Text], edges: [(Text, Text)]) { make_every_call(nodes, edges) }
pub fn with_variants(nodes: [Stage], edges: [(Stage, Stage)]) { make_every_call(nodes, edges) }
pub fn with_records(nodes: [Course], edges: [(Course, Course)]) { make_every_call(nodes, edges) }

fn make_every_call<N: Key + Copy + Owned>(nodes: [N], edges: [(N, N)]) {
  graph = Graph.new(nodes, edges)
  lean = graph.reduce().graph
  _ = lean.is_equivalent_to(graph)
  for (from, to) in edges { _ = lean.path(from, to) }
  _ = graph.retire(nodes)
}
