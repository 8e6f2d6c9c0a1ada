// Chooses the bridges that stand in for retired nodes, one remaining node at a time.
//
// A node's links to retired nodes are replaced by a link to each exit of its detours. Those are
// thinned at once, with the input's links pinned, so the many bridges that could be built are never
// all in memory. The nodes that haven't had their turn still lead through retired ones, so the
// remaining nodes reach one another just as they did at every step.

import ./detours { Detours }
import ./ranking
import ./search { Search }
import ./thinning

// Returns the bridges that the links between the remaining nodes can't do without, in order.
pub fn bridges_of(links: [List<Size>], is_retired: [Bool]) -> List<(Size, Size)> {
  new_links(links, bypass(links, is_retired))
}

// Returns `links` with bridges in place of the links from a remaining node to a retired one.
fn bypass(links: [List<Size>], is_retired: [Bool]) -> List<List<Size>> {
  pins = links.map(targets => targets.filter(to => not is_retired[to]))

  // A bridge stands for a path, so it doesn't lead to a higher rank either.
  ranks = ranking.ranks_of(links)
  var search = Search.new(ranks), detours = Detours.new(links, is_retired), bypassed = copy links

  // In this order, a search meets retired nodes only inside a loop.
  for node in ranking.lowest_first(ranks.map(rank => rank.component)) {
    if is_retired[node] { continue }
    bypassed[node] = detours.exits(links, node)
    thinning.thin_node(edit search, edit bypassed, pins, node)
  }

  bypassed
}

// Returns the links that `after` has and `before` lacks, sorted by their start and then their end.
fn new_links(before: [List<Size>], after: [List<Size>]) -> List<(Size, Size)> {
  var pairs = List<(Size, Size)>()
  for from, targets in after {
    known = Set.of(before[from])
    for to in targets {
      if not known.has(to) { pairs.push((from, to)) }
    }
  }

  pairs.sort()
  pairs
}
