// Chooses the links to keep, one node at a time.
//
// A node needs its link to a target unless it keeps a link to another node that leads there. So its
// links are all taken out, and it gets back just enough of them to reach every target again. That
// works the same way inside a loop as outside one. Later steps only remove links, so a link that
// was needed stays needed.

import ./adjacency { are_below, is_ranked }
import ./ranking
import ./search { Search }

// Removes links until each one that's left is needed, or is among `pins`.
pub fn thin(edit links: List<List<Size>>, pins: [List<Size>]) {
  require pins.size == links.size
  require every from, targets in pins {
    every to in targets { links[from].has(to) }
  }

  ranks = ranking.ranks_of(links)
  var search = Search.new(ranks)

  // In this order, most of what a search passes through has been thinned already.
  for node in ranking.lowest_first(ranks) {
    invariant is_ranked(links, ranks) and search.ranks == ranks

    thin_node(edit search, edit links, node, pins[node])
  }
}

fn thin_node(edit search: Search, edit links: List<List<Size>>, node: Size, pinned: [Size]) {
  proved require is_ranked(links, search.ranks), node < links.size
  proved require every target in pinned { links[node].has(target) }
  claim search.ranks == old search.ranks and is_ranked(links, search.ranks)

  targets = replace(edit links[node], [])

  // One pass drops the targets that an earlier one leads to. A second pass, in the other direction,
  // drops those that a later one leads to.
  var survivors = sift(edit search, links, pinned, targets)
  survivors.reverse()
  links[node] = pinned + sift(edit search, links, pinned, survivors)
}

// Returns the targets that can't be reached from a pinned node, or from a target chosen earlier.
fn sift(edit search: Search, links: [List<Size>], pinned: [Size], targets: [Size]) -> List<Size> {
  proved require is_ranked(links, search.ranks)
  proved require are_below(pinned, links.size), are_below(targets, links.size)
  claim search.ranks == old search.ranks
  claim every target in result { targets.has(target) }

  var chosen = List<Size>()
  search.restart(pinned, targets)
  for target in targets {
    invariant search.is_search_of(links) and search.ranks == old search.ranks
    invariant every goal in targets { search.can_find(goal) }
    invariant every node in chosen { targets.has(node) }

    if search.find(links, target) { continue }
    search.add_start(target)
    chosen.push(target)
  }

  chosen
}
