// Ranks the nodes so that no link leads to a higher rank. A search can then ignore whatever ranks
// below all of its goals.

import ./adjacency { is_ranked }
import ./components { can_rank, is_descending }
import ./ordering { has_no_repeats }
import ./rank { Rank }

pub fn ranks_of(links: [List<Size>]) -> List<Rank> {
  proved require can_rank(links)
  claim is_ranked(links, result)

  component_of = components.ranks_of(links)
  levels = levels_of(links, component_of)
  component_of.map(component => Rank { component, level: levels[component] })
}

// Returns each component's level, which is one less than the lowest of those that link to it.
fn levels_of(links: [List<Size>], component_of: [u32]) -> List<u32> {
  proved require can_rank(links), is_descending(links, component_of)
  claim result.size == links.size
  claim every from in 0..links.size { is_leveled_at(links, component_of, result, from) }

  var levels = List.filled(links.size, u32.max_value())
  order = lowest_first(component_of)
  for at, from in reverse order {
    // So a component that links to another isn't at level 0.
    invariant levels.size == links.size and every component, level in levels { level >= component }
    invariant every done in order[at..] { is_leveled_at(links, component_of, levels, done) }

    here = component_of[from]
    for passed, to in links[from] {
      invariant every earlier in links[from][..passed] {
        levels[component_of[earlier]] <= levels[here]
      }

      there = component_of[to]
      if there != here { levels[there] = min(levels[there], levels[here] - 1) }
    }
  }

  levels
}

// Returns every node, from the lowest component to the highest.
pub fn lowest_first(component_of: [u32]) -> List<Size> {
  claim every node: Size { result.has(node) == (node < component_of.size) }
  claim has_no_repeats(result)
  claim every later in 0..result.size {
    every earlier in 0..later { component_of[result[earlier]] <= component_of[result[later]] }
  }

  var nodes = List.filled_by(component_of.size, node => Size(node))
  nodes.sort_by_int(node => component_of[node])
  nodes
}

// Whether no link from `from` leads to a higher level.
spec fn is_leveled_at(links: [List<Size>], component_of: [u32], levels: [u32], from: Int) -> Bool {
  is_descending(links, component_of)
    and levels.size == links.size
    and 0 <= from < links.size
    and every to in links[from] { levels[component_of[to]] <= levels[component_of[from]] }
}
