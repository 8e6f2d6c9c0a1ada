// Translates the caller's nodes into numbers, so that a search indexes lists and hashes nothing.
//
// An importer's prover repeats these proofs for its own type of node, so they spell out more steps
// than the types here need.

import ./adjacency { edges_of, has_link, is_closed }
import ./mirror { are_known, is_in_order, is_numbering, mirrors }
import ./ordering { has_no_repeats, keeps_order, without_repeats }

// Returns the nodes without repeats, and the position of each in that list.
pub fn number_nodes<N: Key + Copy + Owned>(nodes: [N]) -> (List<N>, Map<N, Size>) {
  claim result.0 == without_repeats(nodes) and is_numbering(result.0, result.1)
  claim every node: N { result.1.has(node) == nodes.has(node) }

  var unique_nodes = List<N>(), numbers = Map<N, Size>()
  for at, node in nodes {
    invariant unique_nodes == without_repeats(nodes[..at]) and is_numbering(unique_nodes, numbers)
    invariant every other: N { numbers.has(other) == nodes[..at].has(other) }

    if numbers.has(node) { continue }
    numbers[node] = unique_nodes.size
    unique_nodes.push(node)
  }

  (unique_nodes, numbers)
}

// Returns the numbers of the nodes that each node points to, in the order of `edges`.
pub fn links_of<N: Key + Copy + Owned>(numbers: Map<N, Size>, edges: [(N, N)]) -> List<List<Size>> {
  proved require are_known(numbers, edges), every _, number in numbers { number < numbers.size }
  claim result.size == numbers.size and mirrors(numbers, edges, edges_of(result))
  claim is_in_order(numbers, edges, result)

  var links = List.filled(numbers.size, List<Size>())
  for at, (from, to) in edges {
    invariant links.size == numbers.size and mirrors(numbers, edges[..at], edges_of(links))
    invariant is_in_order(numbers, edges[..at], links)

    spec before = links
    links[numbers[from]].push(numbers[to])
    prove every pair: (Size, Size) {
      edges_of(links).has(pair)
        == (edges_of(before).has(pair) or pair == (numbers[from], numbers[to]))
    }
  }

  links
}

// Turns edges into pairs of numbers.
pub fn numbered<N: Key + Copy + Owned>(
  numbers: Map<N, Size>,
  edges: [(N, N)],
) -> List<(Size, Size)> {
  proved require are_known(numbers, edges)
  claim result.size == edges.size
  claim every at, edge in edges { result[at] == mirror.pair_of(numbers, edge) }

  edges.map(((from, to)) => (numbers[from], numbers[to]))
}

// Returns those of `edges` that `links` has, in their order. `all_links` has them all.
//
// Looking for each edge in `links` would take a pass over its start's links, which may be many.
// Sets of those would be quick to ask, but slow to build, since a large chart may keep millions of
// edges and lose only a few. So it's the lost targets that go into Sets.
pub fn edges_among<N: Key + Copy + Owned>(
  numbers: Map<N, Size>,
  edges: [(N, N)],
  all_links: [List<Size>],
  links: [List<Size>],
) -> List<(N, N)> {
  proved require mirrors(numbers, edges, edges_of(all_links)), all_links.size == links.size
  proved require is_closed(all_links), is_closed(links)
  proved require are_known(numbers, edges), every _, number in numbers { number < links.size }
  claim every edge: (N, N) {
    result.has(edge) == (edges.has(edge) and edges_of(links).has(mirror.pair_of(numbers, edge)))
  }

  claim keeps_order(result, edges)
  claim if has_no_repeats(edges) { has_no_repeats(result) }

  lost = lost_targets(all_links, links)
  edges.filter(((from, to)) => not lost[numbers[from]].has(numbers[to]))
}

// Returns the targets that each node has in `before`, and not in `after`.
fn lost_targets(before: [List<Size>], after: [List<Size>]) -> List<Set<Size>> {
  proved require is_closed(before), is_closed(after), before.size == after.size
  claim result.size == before.size
  claim every from, targets in result {
    every to in before[from] { targets.has(to) == not after[from].has(to) }
  }

  // `last_source[to]` is the latest node that has been seen to point to `to` in `after`. So it's
  // `from` for just the targets that `from` kept. That makes it a set of those which needs no
  // hashing, and no clearing from one node to the next.
  var lost = List<Set<Size>>(), last_source = List<Size?>.filled(after.size, none)
  for from, targets in after {
    invariant every source in last_source {
      if source is some(node) { node < from }
    }

    for at, to in targets {
      invariant every node, source in last_source { (source == from) == targets[..at].has(node) }

      last_source[to] = from
    }

    lost.push(Set.of(before[from].filter(to => last_source[to] != from)))
  }

  lost
}
