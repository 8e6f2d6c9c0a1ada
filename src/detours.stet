// Follows detours between numbered nodes. A detour is a path whose inner nodes are all retired.
//
// Only a retired node keeps its links here, so a search stops at each remaining node that it meets.

import ./rank
import ./search { Search }

pub type Detours { is_retired: List<Bool>, inner_links: List<List<Size>>, search: Search }

pub fn Detours.new(links: [List<Size>], is_retired: [Bool]) -> Detours {
  Detours {
    is_retired,
    inner_links: List.filled_by(links.size, node => if is_retired[node] {
      links[node]
    } else {
      []
    }),
    // Ranks would skip nothing in a search for every exit.
    search: Search.new(List.filled(links.size, rank.lowest)),
  }
}

// Returns the remaining nodes at which the detours from `source` end, nearest first. They include
// those that it points to. `links` has to be what `new` was given.
pub fn Detours.exits(edit self, links: [List<Size>], source: Size) -> List<Size> {
  @search.restart(links[source], [source])
  @search.find_all(@inner_links).filter(node => not @is_retired[node])
}
