// Ranks the nodes so that no link leads to a higher rank. A search can then ignore whatever ranks
// below all of its goals, or leads only to later terms than theirs.

import ./adjacency { is_ranked, is_well_formed }
import ./components { is_descending }
import ./ordering { has_no_repeats }
import ./rank { Rank }
import ./terms

// Each node's rank, and every node in order, from the lowest component to the highest. So a node
// comes after those that it links to, unless they share a loop.
pub data Ranking { ranks: List<Rank>, order: List<Size> }

pub fn Ranking.of(links: [List<Size>]) -> Ranking {
  proved require is_well_formed(links)
  claim is_ranked(links, result.ranks) and has_no_repeats(result.order)
  claim every node: Size { result.order.has(node) == (node < links.size) }

  component_of = components.components_of(links)
  order = lowest_first(component_of)
  levels = levels_of(links, component_of, order)
  term_of = terms.terms_of(links, order)
  next_terms = next_terms_of(links, component_of, order, term_of)
  ranks = List.filled_by(links.size, node => {
    component = component_of[node]
    Rank {
      component,
      level: levels[component],
      term: term_of[node],
      next_term: next_terms[component],
    }
  })

  Ranking { ranks, order }
}

// Returns each component's level, which is one less than the lowest of those that link to it.
fn levels_of(links: [List<Size>], component_of: [u32], order: [Size]) -> List<u32> {
  proved require is_well_formed(links), is_descending(links, component_of)
  proved require is_lowest_first(order, component_of)
  claim result.size == links.size
  claim every from in 0..links.size { is_leveled_at(links, component_of, result, from) }

  var levels = List.filled(links.size, u32.max_value())
  for at, from in reverse order {
    // So a component that links to another isn't at level 0.
    invariant levels.size == links.size and every component, level in levels { level >= component }
    invariant every done in order[at..] { is_leveled_at(links, component_of, levels, done) }

    here = component_of[from]
    for passed, to in links[from] {
      invariant every earlier in links[from][..passed] {
        levels[component_of[earlier]] <= levels[here]
      }

      there = component_of[to]
      if there != here { levels[there] = min(levels[there], levels[here] - 1) }
    }
  }

  levels
}

// Returns the earliest term that each component leads to. This holds whatever the terms are.
fn next_terms_of(
  links: [List<Size>],
  component_of: [u32],
  order: [Size],
  term_of: [Int],
) -> List<Int> {
  proved require is_descending(links, component_of), is_lowest_first(order, component_of)
  proved require term_of.size == links.size
  claim result.size == links.size
  claim every from in 0..links.size { is_early_at(links, component_of, term_of, result, from) }

  var next_terms = List.filled(links.size, rank.last_term)
  for at, from in order {
    invariant every done in order[..at] {
      is_early_at(links, component_of, term_of, next_terms, done)
    }

    here = component_of[from]
    spec before = next_terms
    for to in links[from] {
      invariant next_terms.size == links.size and next_terms[here] <= before[here]
      invariant every other in 0..links.size { other == here or next_terms[other] == before[other] }

      next_terms[here] = min(next_terms[here], min(term_of[to], next_terms[component_of[to]]))
    }
  }

  next_terms
}

// Returns every node, from the lowest component to the highest.
fn lowest_first(component_of: [u32]) -> List<Size> {
  claim is_lowest_first(result, component_of) and has_no_repeats(result)

  var nodes = List.filled_by(component_of.size, node => Size(node))
  nodes.sort_by_int(node => component_of[node])
  nodes
}

spec fn is_lowest_first(order: [Size], component_of: [u32]) -> Bool {
  (every node: Size { order.has(node) == (node < component_of.size) })
    and every later in 0..order.size {
      every earlier in 0..later { component_of[order[earlier]] <= component_of[order[later]] }
    }
}

// Whether no link from `from` leads to a higher level.
spec fn is_leveled_at(links: [List<Size>], component_of: [u32], levels: [u32], from: Int) -> Bool {
  is_descending(links, component_of)
    and levels.size == links.size
    and 0 <= from < links.size
    and every to in links[from] { levels[component_of[to]] <= levels[component_of[from]] }
}

// Whether the next term of `from` is as early as each target's term, and as its next term.
spec fn is_early_at(
  links: [List<Size>],
  component_of: [u32],
  term_of: [Int],
  next_terms: [Int],
  from: Int,
) -> Bool {
  is_descending(links, component_of)
    and term_of.size == links.size
    and next_terms.size == links.size
    and 0 <= from < links.size
    and every to in links[from] {
      next_terms[component_of[from]] <= min(term_of[to], next_terms[component_of[to]])
    }
}
