// Chooses the links to keep, one node at a time.
//
// A node needs its link to a target unless it keeps a link to another node that leads there. So its
// links are all taken out, and it gets back just enough of them to reach every target again. That
// works the same way inside a loop as outside one. Later steps only remove links, so a link that
// was needed stays needed.

import ./ranking
import ./search { Search }

// Removes links until each one that's left is needed, or is among `pins`.
pub fn thin(edit links: List<List<Size>>, pins: [List<Size>]) {
  ranks = ranking.ranks_of(links)
  var search = Search.new(ranks)

  // In this order, most of what a search passes through has been thinned already.
  for node in ranking.lowest_first(ranks) { thin_node(edit search, edit links, node, pins[node]) }
}

fn thin_node(edit search: Search, edit links: List<List<Size>>, node: Size, pinned: [Size]) {
  targets = replace(edit links[node], [])

  // One pass drops the targets that an earlier one leads to. A second pass, in the other direction,
  // drops those that a later one leads to.
  var survivors = sift(edit search, links, pinned, targets)
  survivors.reverse()
  links[node] = pinned + sift(edit search, links, pinned, survivors)
}

// Returns the targets that can't be reached from a pinned node, or from a target chosen earlier.
fn sift(edit search: Search, links: [List<Size>], pinned: [Size], targets: [Size]) -> List<Size> {
  var chosen = List<Size>()
  search.restart(pinned, targets)
  for target in targets {
    if search.find(links, target) { continue }
    search.add_start(target)
    chosen.push(target)
  }

  chosen
}
