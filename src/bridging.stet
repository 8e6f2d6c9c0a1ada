// Chooses the bridges that stand in for retired nodes, one remaining node at a time.
//
// A node's links to retired nodes are replaced by a link to each exit of its detours. Those are
// thinned at once, with the input's links pinned, so the many bridges that could be built are never
// all in memory. The nodes that haven't had their turn still lead through retired ones, so the
// remaining nodes reach one another just as they did at every step.

part proofs/bridging

import ./adjacency { edges_of, has_link, is_ranked, marked }
import ./detours { Detours, are_exits }
import ./ordering { is_rising }
import ./rank { Rank }
import ./ranking { Ranking }
import ./reach { is_needed, is_subset, reaches, without }
import ./retiring { has_detour, is_bridging }
import ./search { Search }
import ./thinning { is_thin_at }

// Returns the bridges that the links between the remaining nodes can't do without, in order.
pub fn bridges_of(links: [List<Size>], is_retired: [Bool]) -> List<(Size, Size)> {
  proved require adjacency.is_well_formed(links), is_retired.size == links.size
  claim every pair in result { pair.0 < links.size and pair.1 < links.size }
  claim is_bridging(result, edges_of(links), marked(is_retired)) and is_rising(result)

  pins = links_to_remaining(links, is_retired)
  bypassed = bypass(links, is_retired, pins)
  bridges = new_links(links, bypassed)
  proof bypass_is_bridging(links, is_retired, pins, bypassed, bridges)
  bridges
}

fn links_to_remaining(links: [List<Size>], is_retired: [Bool]) -> List<List<Size>> {
  proved require adjacency.is_closed(links), is_retired.size == links.size
  claim are_links_to_remaining(result, links, is_retired)

  links.map(targets => targets.filter(to => not is_retired[to]))
}

// Returns `links` with bridges in place of the links from a remaining node to a retired one.
fn bypass(links: [List<Size>], is_retired: [Bool], pins: [List<Size>]) -> List<List<Size>> {
  proved require adjacency.is_well_formed(links), are_links_to_remaining(pins, links, is_retired)
  claim adjacency.is_closed(result) and keeps_relations(result, links, is_retired, pins)
  claim every node in 0..links.size { is_bypassed_at(result, links, is_retired, pins, node) }

  // A bridge stands for a path, so it doesn't lead to a higher rank either.
  Ranking { ranks, order } = Ranking.of(links)
  var search = Search.new(ranks), detours = Detours.new(links, is_retired), bypassed = copy links

  // In this order, a search meets retired nodes only inside a loop.
  for at, node in order {
    invariant search.fits(bypassed) and keeps_relations(bypassed, links, is_retired, pins)
    invariant is_bypassed_for(bypassed, links, is_retired, pins, order[..at])

    if is_retired[node] { continue }
    spec before = bypassed
    _ = search.relink(edit bypassed, node, detours.exits(links, node))
    spec widened = bypassed
    proof exits_keep_ranks(before, widened, links, is_retired, search.ranks, node)
    proof exits_keep_relations(before, widened, links, is_retired, pins, order[..at], node)
    thinning.thin_node(edit search, edit bypassed, pins, node)
    proof turn_bypasses(before, widened, bypassed, links, is_retired, pins, order[..at], node)
  }

  bypassed
}

// Returns the links that `after` has and `before` lacks, sorted by their start and then their end.
fn new_links(before: [List<Size>], after: [List<Size>]) -> List<(Size, Size)> {
  proved require before.size == after.size
  claim are_new_links(result, before, after) and is_rising(result)

  var pairs = List<(Size, Size)>()
  for from, targets in after {
    invariant every pair: (Size, Size) {
      pairs.has(pair) == (pair.0 < from and is_new_link(before, after, pair))
    }

    known = Set.of(before[from])
    for at, to in targets {
      invariant every pair: (Size, Size) {
        pairs.has(pair)
          == ((pair.0 < from or (pair.0 == from and targets[..at].has(pair.1)))
            and is_new_link(before, after, pair))
      }

      if not known.has(to) { pairs.push((from, to)) }
    }
  }

  // Thinning doesn't promise to leave a node's links without repeats.
  pairs.sort()
  pairs.dedup()
  pairs
}
