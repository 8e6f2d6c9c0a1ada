// Chooses the links to keep, one node at a time.
//
// A node needs its link to a target unless it keeps a link to another node that leads there. So its
// links are all taken out, and it gets back just enough of them to reach every target again. That
// works the same way inside a loop as outside one. Later steps only remove links, so a link that
// was needed stays needed.

part proofs/thinning

import ./adjacency { are_below, covers, edges_of, has_link }
import ./ranking { Ranking }
import ./reach { implies, is_needed, is_subset, reaches }
import ./search { Search }

// Removes links until each one that's left is needed, or is among `pins`.
pub fn thin(edit links: List<List<Size>>, pins: [List<Size>]) {
  proved require adjacency.is_well_formed(links)
  proved require pins.size == links.size, is_subset(edges_of(pins), edges_of(links))
  claim is_thinning(old links, pins, links)
  claim every edge in edges_of(links) {
    edges_of(pins).has(edge) or is_needed(edges_of(links), edge)
  }

  Ranking { ranks, order } = Ranking.of(links)
  var search = Search.new(ranks)
  proof reach.implies_itself(edges_of(links))

  // In this order, most of what a search passes through has been thinned already.
  for at, node in order {
    invariant search.fits(links) and is_thinning(old links, pins, links)
    invariant every earlier in order[..at] { is_thin_at(links, pins, earlier) }

    spec before = links
    thin_node(edit search, edit links, pins, node)
    proof reach.implied_reaches(edges_of(links), edges_of(before))
    proof reach.stays_needed(edges_of(links), edges_of(before))
  }
}

// Removes links from `node` alone, until each one that's left is needed, or is among `pins`.
pub fn thin_node(
  edit search: Search,
  edit links: List<List<Size>>,
  pins: [List<Size>],
  node: Size,
) {
  proved require search.fits(links), node < links.size
  proved require pins.size == links.size, is_subset(edges_of(pins), edges_of(links))
  claim search.fits(links) and search.ranks == old search.ranks
  claim is_thinning(old links, pins, links) and is_thin_at(links, pins, node)
  claim links == (old links).with_item_at(node, links[node])

  prove every to in pins[node] { links[node].has(to) } by { prove edges_of(pins).has((node, to)) }
  targets = search.relink(edit links, node, [])
  spec cut = links
  chosen = choose_targets(edit search, links, pins[node], targets)
  _ = search.relink(edit links, node, chosen)
  proof covering_is_thinning(old links, cut, links, pins, node)
  proof lone_targets_are_needed(cut, links, pins, node)
}

// Returns the pinned targets, and just enough of the others to reach the rest.
fn choose_targets(
  edit search: Search,
  links: [List<Size>],
  pinned: [Size],
  targets: [Size],
) -> List<Size> {
  proved require search.fits(links), are_below(targets, links.size), is_subset(pinned, targets)
  claim search.fits(links) and search.ranks == old search.ranks
  claim is_subset(pinned, result) and is_subset(result, targets)
  claim every target in targets { covers(links, result, target) }
  claim every target in result { pinned.has(target) or is_lone(links, result, target) }

  // One pass drops the targets that an earlier one leads to. A second pass, in the other direction,
  // drops those that a later one leads to.
  survivors = sift(edit search, links, pinned, targets)
  chosen = sift(edit search, links, pinned, survivors.reversed())
  proof adjacency.covers_through(links, pinned + chosen, pinned + survivors)
  pinned + chosen
}

// Returns the targets that can't be reached from a pinned node, or from a target chosen earlier.
fn sift(edit search: Search, links: [List<Size>], pinned: [Size], targets: [Size]) -> List<Size> {
  proved require search.fits(links)
  proved require are_below(pinned, links.size), are_below(targets, links.size)
  claim search.fits(links) and search.ranks == old search.ranks
  claim is_sifted(links, pinned, targets, result)
  claim if none_leads_back(links, targets) { none_leads_back(links, result) }

  var chosen = List<Size>()
  search.restart(pinned, targets)
  for at, target in targets {
    invariant search.starts == pinned + chosen

    // The targets so far are covered, and none was chosen that was covered already.
    invariant is_sifted(links, pinned, targets[..at], chosen)

    if search.find(links, target) { continue }
    search.add_start(target)
    chosen.push(target)
  }

  chosen
}

// Whether `kept` has the pins, has only links of `links`, and has a path for each of those.
pub spec fn is_thinning(links: [List<Size>], pins: [List<Size>], kept: [List<Size>]) -> Bool {
  kept.size == links.size
    and is_subset(edges_of(pins), edges_of(kept))
    and is_subset(edges_of(kept), edges_of(links))
    and implies(edges_of(kept), edges_of(links))
}

// Whether each link from `node` is pinned or needed.
pub spec fn is_thin_at(links: [List<Size>], pins: [List<Size>], node: Size) -> Bool {
  every edge in edges_of(links) {
    edge.0 != node or edges_of(pins).has(edge) or is_needed(edges_of(links), edge)
  }
}
