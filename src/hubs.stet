// Picks out the few links that matter to a search, from a node that has many.
//
// Many searches may pass through such a hub, each on its way to a different target. So its links
// are sorted when the first search comes, and each one finds what it needs by bisection.

import ./adjacency { are_below, is_ranked }
import ./rank { Rank }

// Bisecting costs about as much as following this many links.
const bisection_cost = 32

// Each hub's targets in rising order, as pairs of a target's `next_term` and its number.
pub type Hubs { sorted: Map<Size, List<(Int, Size)>> }

pub fn Hubs.new() -> Hubs { Hubs { sorted: Map() } }

// Whether a shortlist would be quicker than following each of a node's links.
pub fn is_worth_shortlisting(targets: [Size], dead_ends: [Size]) -> Bool {
  targets.size / bisection_cost > dead_ends.size
}

// Returns those of `hub`'s targets that lead to `term` or an earlier one, or are among `dead_ends`.
pub fn Hubs.shortlist(
  edit self,
  links: [List<Size>],
  ranks: [Rank],
  hub: Size,
  term: Int,
  dead_ends: [Size],
) -> List<Size> {
  proved require is_ranked(links, ranks), @is_for(links, ranks)
  proved require hub < links.size, are_below(dead_ends, links.size)
  claim @is_for(links, ranks)
  claim every to: Size {
    result.has(to) == (links[hub].has(to) and (ranks[to].next_term <= term or dead_ends.has(to)))
  }

  if not @sorted.has(hub) { @sorted[hub] = sorted_entries(links[hub], ranks) }
  entries = @sorted[hub]
  leading = leading_to(entries, term)
  prove every to in leading { links[hub].has(to) and ranks[to].next_term <= term }
  ending = dead_ends.filter(to => is_listed(entries, (ranks[to].next_term, to)))
  prove every to in ending { links[hub].has(to) and dead_ends.has(to) }
  leading + ending
}

// This has to be called whenever the links from `node` change.
pub fn Hubs.forget(edit self, node: Size) { @sorted.swap_remove(node) }

fn sorted_entries(targets: [Size], ranks: [Rank]) -> List<(Int, Size)> {
  proved require are_below(targets, ranks.size)
  claim are_entries(result, targets, ranks)

  var entries = targets.map(to => (ranks[to].next_term, to))
  entries.sort()
  entries
}

fn leading_to(entries: [(Int, Size)], term: Int) -> List<Size> {
  proved require is_in_order(entries)
  claim every entry in entries { entry.0 > term or result.has(entry.1) }
  claim every to in result {
    any entry in entries { entry.0 <= term and entry.1 == to }
  }

  entries[..entries.partition_point(entry => entry.0 <= term)].map(entry => entry.1)
}

fn is_listed(entries: [(Int, Size)], wanted: (Int, Size)) -> Bool {
  proved require is_in_order(entries)
  claim result == entries.has(wanted)

  entries.get(entries.partition_point(entry => entry < wanted)) == wanted
}

// The claims above are written in these terms.

// Whether every hub that has been sorted still has the links that it had then.
pub spec fn Hubs.is_for(self, links: [List<Size>], ranks: [Rank]) -> Bool {
  every hub: Size {
    if @sorted.has(hub) {
      hub < links.size and are_entries(@sorted[hub], links[hub], ranks)
    }
  }
}

spec fn are_entries(entries: [(Int, Size)], targets: [Size], ranks: [Rank]) -> Bool {
  is_in_order(entries)
    and (every to in targets { to < ranks.size and entries.has((ranks[to].next_term, to)) })
    and every entry in entries { targets.has(entry.1) and entry.0 == ranks[entry.1].next_term }
}

spec fn is_in_order(entries: [(Int, Size)]) -> Bool {
  every later in 0..entries.size {
    every earlier in 0..later { entries[earlier] <= entries[later] }
  }
}
