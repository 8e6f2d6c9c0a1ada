// Follows detours between numbered nodes. A detour is a path whose inner nodes are all retired.
//
// Only a retired node keeps its links here, so a search stops at each remaining node that it meets.

import ./rank
import ./search { Search }

pub type Detours { is_retired: List<Bool>, inner_links: List<List<Size>>, search: Search }

pub fn Detours.new(links: [List<Size>], is_retired: [Bool]) -> Detours {
  Detours {
    is_retired,
    inner_links: List.filled_by(links.size, node => if is_retired[node] {
      links[node]
    } else {
      []
    }),
    // Ranks would skip nothing in a search for every exit.
    search: Search.new(List.filled(links.size, rank.lowest)),
  }
}

// Returns the remaining nodes at which the detours from `source` end, nearest first. They include
// those that it points to. `links` has to be what `new` was given.
pub fn Detours.exits(edit self, links: [List<Size>], source: Size) -> List<Size> {
  @start_at(links, source)
  @search.find_all(@inner_links).filter(node => not @is_retired[node])
}

// Returns a shortest detour for each pair. Every pair has to have one. Neighboring pairs that start
// at the same node share one search.
pub fn shortest_detours(
  links: [List<Size>],
  is_retired: [Bool],
  pairs: [(Size, Size)],
) -> List<List<Size>> {
  var detours = Detours.new(links, is_retired), paths = List<List<Size>>()
  for at, (source, goal) in pairs {
    if at == 0 or pairs[at - 1].0 != source { detours.start_at(links, source) }
    paths.push(detours.shortest(source, goal))
  }

  paths
}

fn Detours.start_at(edit self, links: [List<Size>], source: Size) {
  // All nodes rank the same, so one goal stands for them all.
  @search.restart(links[source], [source])
}

// Carries on with a search that was started at `source`.
fn Detours.shortest(edit self, source: Size, goal: Size) -> List<Size> {
  _ = @search.find(@inner_links, goal)
  [source] + @search.trail(goal)
}
