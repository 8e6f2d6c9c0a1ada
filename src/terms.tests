import random
import /tests/model { NodeCount }
import ./ranking { Ranking }

fn laid_out(node_count: Size, edges: [(Int, Int)]) -> List<Int> {
  links = model.links_of(node_count, edges)
  terms_of(links, Ranking.of(links).order)
}

// Any terms would be safe, so no proof would notice bad ones. They'd just be slow.
test "a chart that can be laid out in terms is, whatever shortcuts it has" (
  node_count: NodeCount,
  seed: u32,
) {
  var rng = random.new(seed)
  drawn = List.filled_by(node_count, _ => rng.below(7))
  steps = List
    .filled_by(12 * node_count, _ => (rng.below(node_count), rng.below(node_count)))
    .filter(((from, to)) => drawn[to] == drawn[from] + 1)
  var edges = steps + model.relations(steps).keys().filter(_ => rng.below(3) == 0)
  rng.shuffle(edit edges)

  terms = laid_out(node_count, edges)
  for (from, to) in steps { expect terms[to] == terms[from] + 1 }
}

test "without loops, every link leads to a later term" (node_count: NodeCount, seed: u32) {
  sample = model.sample(node_count, seed)
  edges = sample.edges
    .filter(((from, to)) => from < to)
    .map(((from, to)) => (sample.nodes[from], sample.nodes[to]))

  terms = laid_out(node_count, edges)
  for (from, to) in edges { expect terms[to] > terms[from] }
}
