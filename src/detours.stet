// Follows detours between numbered nodes. A detour is a path whose inner nodes are all retired.
//
// Only a retired node keeps its links here, so a search stops at each remaining node that it meets.

part proofs/detours

import ./adjacency { covers, edges_of, has_link, is_closed, marked }
import ./rank
import ./reach
import ./retiring { has_detour, is_shortest_detour }
import ./search { Search, found_by_fewest_links }

pub type Detours { is_retired: List<Bool>, inner_links: List<List<Size>>, search: Search }

pub fn Detours.new(links: [List<Size>], is_retired: [Bool]) -> Detours {
  proved require is_closed(links), is_retired.size == links.size
  claim result.is_for(links, is_retired)

  Detours {
    is_retired,
    inner_links: List.filled_by(links.size, node => if is_retired[node] {
      links[node]
    } else {
      []
    }),
    // Ranks would skip nothing in a search for every exit, and would change the exits' order.
    search: Search.unranked(links.size),
  }
}

// Returns the remaining nodes at which the detours from `source` end, nearest first. They include
// those that it points to.
pub fn Detours.exits(edit self, links: [List<Size>], source: Size) -> List<Size> {
  proved require @is_for(links, @is_retired), source < links.size
  claim @is_for(links, old @is_retired)
  claim are_exits(result, links, @is_retired, source)

  @start_at(links, source)
  proof covered_is_detour(@inner_links, links, @is_retired, source)
  @search.find_all(@inner_links).filter(node => not @is_retired[node])
}

// Returns a shortest detour for each pair. Every pair has to have one. Neighboring pairs that start
// at the same node share one search.
pub fn shortest_detours(
  links: [List<Size>],
  is_retired: [Bool],
  pairs: [(Size, Size)],
) -> List<List<Size>> {
  proved require is_closed(links), is_retired.size == links.size
  proved require every pair in pairs { pair.0 < links.size and pair.1 < links.size }
  proved require every pair in pairs {
    has_detour(edges_of(links), marked(is_retired), pair.0, pair.1)
  }

  claim result.size == pairs.size
  claim every at, pair in pairs {
    is_shortest_detour(edges_of(links), marked(is_retired), result[at], pair.0, pair.1)
  }

  var detours = Detours.new(links, is_retired), paths = List<List<Size>>()
  for at, (source, goal) in pairs {
    invariant detours.is_for(links, is_retired) and paths.size == at

    // The search is still the one for the pair before, and the paths so far are right.
    invariant at == 0 or detours.is_started_at(links, pairs[at - 1].0)
    invariant every done, pair in pairs[..at] {
      is_shortest_detour(edges_of(links), marked(is_retired), paths[done], pair.0, pair.1)
    }

    if at == 0 or pairs[at - 1].0 != source { detours.start_at(links, source) }
    paths.push(detours.shortest(proof_only(links), source, goal))
  }

  paths
}

fn Detours.start_at(edit self, links: [List<Size>], source: Size) {
  proved require @is_for(links, @is_retired), source < links.size
  claim @is_for(links, old @is_retired) and @is_started_at(links, source)

  @search.restart_for_all(links[source])
}

// Carries on with a search that was started at `source`.
fn Detours.shortest(
  edit self,
  links: ProofOnly<List<List<Size>>>,
  source: Size,
  goal: Size,
) -> List<Size> {
  proved require @is_for(links, @is_retired), @is_started_at(links, source), goal < links.size
  proved require has_detour(edges_of(links), marked(@is_retired), source, goal)
  claim @is_for(links, old @is_retired) and @is_started_at(links, source)
  claim is_shortest_detour(edges_of(links), marked(@is_retired), result, source, goal)

  proof covered_is_detour(@inner_links, links, @is_retired, source)
  _ = @search.find(@inner_links, goal)
  trail = @search.trail(goal)
  proof trail_is_detour(@search, @inner_links, links, @is_retired, source, trail)
  proof no_detour_beats_search(@search, @inner_links, links, @is_retired, source, goal)
  [source] + trail
}

// The claims above are written in these terms.

// Whether `exits` has just the remaining nodes to which `source` has a detour.
pub spec fn are_exits(
  exits: [Size],
  links: [List<Size>],
  is_retired: [Bool],
  source: Size,
) -> Bool {
  every node: Size {
    exits.has(node)
      == (not marked(is_retired).has(node)
        and has_detour(edges_of(links), marked(is_retired), source, node))
  }
}

pub spec fn Detours.is_for(self, links: [List<Size>], is_retired: [Bool]) -> Bool {
  @is_retired == is_retired
    and are_inner_links(@inner_links, links, is_retired)
    and @search.fits(@inner_links)
    and every each in @search.ranks { each == rank.lowest }
}

spec fn Detours.is_started_at(self, links: [List<Size>], source: Size) -> Bool {
  source < links.size
    and @search.starts == links[source]
    and @search.floor == rank.lowest
    and @search.is_search_of(@inner_links)
    and @search.is_layered(@inner_links)
}

// Whether `inner_links` has the links from the retired nodes, and no others.
spec fn are_inner_links(
  inner_links: [List<Size>],
  links: [List<Size>],
  is_retired: [Bool],
) -> Bool {
  is_closed(links)
    and is_retired.size == links.size
    and inner_links.size == links.size
    and every node, targets in inner_links {
      if is_retired[node] { targets == links[node] } else { targets.is_empty() }
    }
}
