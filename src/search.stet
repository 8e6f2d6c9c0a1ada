// A breadth-first search that goes only as far as it's asked to, and can then carry on.
//
// Nodes are numbered from 0, and `links[from]` lists the nodes that `from` points to. The links may
// change only before a restart, and only by `relink`.

part proofs/search

import ./adjacency { are_below, covers, edges_of, has_link, is_ranked }
import ./hubs { Hubs }
import ./rank { Rank }
import ./reach

// `parent` is the position of the visit that led here. A start has none. `depth` counts the links
// that were followed from a start.
type Visit { node: Size, parent: Size?, depth: ProofOnly<Size> }

// What a search has to go by.
type Guide =
  // Nothing. The search skips no node, and follows each node's links in their order.
  | unranked
  // Each node's rank, and the hubs whose links have been sorted by those.
  | ranked(List<Rank>, Hubs)

pub type Search {
  // The nodes that have been found, in order. Those from `expanded` on are the queue.
  visits: List<Visit> = [],
  expanded: Size = 0,
  // Each node's position in `visits`.
  positions: List<Size?>,
  guide: Guide,
  // The guide's ranks, for the claims. In an unranked search, each node has the lowest.
  pub readonly ranks: ProofOnly<List<Rank>>,
  // A rank that's as low as each goal's, and in as late a term. No link leads to a higher rank, so
  // the search skips a node that's below the floor. It follows no links from one that leads only to
  // later terms than the floor's, since those are past every goal.
  pub readonly floor: Rank = rank.lowest,
  pub readonly starts: ProofOnly<List<Size>> = proof_only([]),
  // The goals that lead to no other, and so matter only for their own sake.
  dead_ends: List<Size> = [],
}
  claim @positions.size == @ranks.size and @expanded <= @visits.size
  claim match @guide {
    :unranked => every each in @ranks { each == rank.lowest }
    :ranked(ranks, _) => ranks == @ranks
  }
  claim every goal in @dead_ends { goal < @ranks.size and @ranks[goal].has_floor(@floor) }
  claim every at, visit in @visits {
    visit.node < @positions.size and @positions[visit.node] == at
  }
  claim every node, position in @positions {
    if position is some(at) { at < @visits.size and @visits[at].node == node }
  }
  claim every at, visit in @visits {
    if visit.parent is some(parent) {
      parent < at and visit.depth == @visits[parent].depth + 1
    } else {
      visit.depth == 0
    }
  }
  claim every at, visit in @visits { visit.depth <= at and @ranks[visit.node].may_reach(@floor) }

pub fn Search.new(take ranks: List<Rank>) -> Search {
  claim result.ranks == old ranks

  Search {
    positions: List.filled(ranks.size, none),
    ranks: proof_only(ranks),
    guide: :ranked(ranks, Hubs.new()),
  }
}

// A search that needs no ranks, and finds the nodes in an order that only their links decide.
pub fn Search.unranked(node_count: Size) -> Search {
  claim result.ranks == List.filled(node_count, rank.lowest)

  Search {
    positions: List.filled(node_count, none),
    ranks: proof_only(List.filled(node_count, rank.lowest)),
    guide: :unranked,
  }
}

// Begins a search for `goals`, which lists every node that `find` will be asked about.
pub fn Search.restart(edit self, starts: [Size], goals: [Size]) {
  proved require are_below(starts, @ranks.size), are_below(goals, @ranks.size)
  claim @ranks == old @ranks and @starts == starts and @is_fresh()
  claim every goal in goals { @can_find(goal) }

  @clear()
  var floor = rank.highest
  for at, goal in goals {
    invariant every earlier in goals[..at] { @ranks[earlier].has_floor(floor) }

    floor = floor.floor_with(@rank_of(goal))
  }

  @dead_ends = goals.filter(goal => not @rank_of(goal).may_lead_to(floor))
  @floor = floor
  for start in starts { @add_start(start) }
}

// Begins a search that may be asked about any node, and so skips none.
pub fn Search.restart_for_all(edit self, starts: [Size]) {
  proved require are_below(starts, @ranks.size)
  claim @ranks == old @ranks and @starts == starts and @is_fresh() and @floor == rank.lowest

  @clear()
  for start in starts { @add_start(start) }
}

// Forgets the starts, the goals and what was found. This takes time for the nodes that were found
// alone, so many small searches of a large graph stay cheap.
fn Search.clear(edit self) {
  for visit in @visits { @positions[visit.node] = none }

  @visits.clear()
  @expanded = 0
  @starts = proof_only([])
  @dead_ends.clear()
  @floor = rank.lowest
}

// Gives `node` new links, and returns those that it had.
pub fn Search.relink(
  edit self,
  edit links: List<List<Size>>,
  node: Size,
  take targets: List<Size>,
) -> List<Size> {
  proved require node < links.size

  if edit @guide is :ranked(_, sorted) { sorted.forget(node) }
  replace(edit links[node], targets)
}

pub fn Search.add_start(edit self, node: Size) {
  proved require node < @ranks.size
  claim @ranks == old @ranks and @floor == old @floor and @starts == old @starts + [node]

  @starts = proof_only(@starts + [node])
  @visit(node, none)
}

// Says whether `goal` is a start, or can be reached from one.
pub fn Search.find(edit self, links: [List<Size>], goal: Size) -> Bool {
  proved require @is_search_of(links), @can_find(goal)
  claim @is_search_of(links) and @has_settings_of(old self)
  claim result == covers(links, @starts, goal)
  claim result == @has_found(goal)
  claim if (old self).is_layered(links) { @is_layered(links) }

  while @positions[goal] is none and @expanded < @visits.size {
    invariant @is_search_of(links) and @has_settings_of(old self)
    invariant if (old self).is_layered(links) { @is_layered(links) }
    decreases @positions.size - @expanded

    proof pigeonhole_in_range(@visits, visit => visit.node, 0, @ranks.size)
    @expand(links)
  }

  proof if @positions[goal] is some(at) {
    found_is_covered(self, links, at)
  } else {
    missed_is_not_covered(self, links, goal)
  }

  @positions[goal] is not none
}

// Carries the search to its end, and returns every node in the order that it was found.
pub fn Search.find_all(edit self, links: [List<Size>]) -> List<Size> {
  proved require @is_search_of(links), every each in @ranks { each.may_lead_to(@floor) }
  claim @ranks == old @ranks and are_below(result, @ranks.size)
  claim every node: Size { result.has(node) == covers(links, old @starts, node) }

  while @expanded < @visits.size {
    invariant @is_search_of(links) and @has_settings_of(old self)
    decreases @positions.size - @expanded

    proof pigeonhole_in_range(@visits, visit => visit.node, 0, @ranks.size)
    @expand(links)
  }

  prove every node: Size { @has_found(node) == covers(links, @starts, node) } by {
    if node < @positions.size and @positions[node] is some(at) {
      found_is_covered(self, links, at)
    } else {
      missed_is_not_covered(self, links, node)
    }
  }

  @visits.map(visit => visit.node)
}

// Returns the nodes from a start to `goal`, which has to have been found.
pub fn Search.trail(self, goal: Size) -> List<Size> {
  proved require @has_found(goal)
  claim @is_trail(result) and result[result.size - 1] == goal
  claim result.size == @depth_of(goal) + 1
  claim never panics

  var at = @positions[goal] else panic("the goal has been found")
  var trail: List<Size> = [goal]
  while @visits[at].parent is some(parent) {
    invariant at < @visits.size
      and trail.size >= 1
      and trail[0] == goal
      and trail[trail.size - 1] == @visits[at].node
    invariant trail.size + @visits[at].depth == @depth_of(goal) + 1
    decreases at

    at = parent
    trail.push(@visits[at].node)
  }

  trail.reverse()
  trail
}

// Takes a node from the queue, and visits at least those of its targets that matter.
inline fn Search.expand(edit self, links: [List<Size>]) {
  proved require @is_search_of(links), @expanded < @visits.size
  claim @is_search_of(links) and @has_settings_of(old self) and @expanded == old @expanded + 1
  claim if (old self).is_layered(links) { @is_layered(links) }

  node = @visits[@expanded].node
  match edit @guide {
    // The order of the links settles which bridges are chosen, and which shortest path `Graph.path`
    // gives. A shortlist is in another order, so it would change both.
    :unranked => @follow(proof_only(links), links[node])
    :ranked(ranks, sorted) => if ranks[node].may_lead_to(@floor) {
      if hubs.is_worth_shortlisting(links[node], @dead_ends) {
        shortlist = sorted.shortlist(links, ranks, node, @floor.term, @dead_ends)
        @follow(proof_only(links), shortlist)
      } else {
        @follow(proof_only(links), links[node])
      }
    }
  }

  @expanded += 1
}

// Visits `targets`, to which the node at the head of the queue points.
fn Search.follow(edit self, links: ProofOnly<List<List<Size>>>, targets: [Size]) {
  proved require @is_search_of(links), @expanded < @visits.size
  proved require reach.is_subset(targets, links[@visits[@expanded].node])
  claim @is_search_of(links) and @has_settings_of(old self) and @expanded == old @expanded
  claim @expanded < @visits.size and @visits[@expanded].node == old @visits[@expanded].node
  claim every target in targets { @has_met(target) }
  claim if (old self).is_layered(links) { @is_layered(links) }

  for at, next in targets {
    invariant @is_search_of(links) and @has_settings_of(old self)
    invariant every earlier in targets[..at] { @has_met(earlier) }
    invariant if (old self).is_layered(links) { @is_layered(links) }

    @visit(next, @expanded)
  }
}

fn Search.visit(edit self, node: Size, parent: Size?) {
  proved require node < @ranks.size, if parent is some(at) { at < @visits.size }

  if @positions[node] is not none or not @rank_of(node).may_reach(@floor) { return }
  @positions[node] = @visits.size
  spec depth = if parent is some(at) { @visits[at].depth + 1 } else { 0 }
  @visits.push(Visit { node, parent, depth: proof_only(depth) })
}

inline fn Search.rank_of(self, node: Size) -> Rank {
  match @guide {
    :unranked => rank.lowest
    :ranked(ranks, _) => ranks[node]
  }
}

// The claims above are written in these terms.

pub spec fn Search.can_find(self, node: Size) -> Bool {
  node < @ranks.size
    and @ranks[node].may_reach(@floor)
    and (@ranks[node].may_lead_to(@floor) or @dead_ends.has(node))
}

pub spec fn Search.has_found(self, node: Size) -> Bool {
  node < @positions.size and @positions[node] is not none
}

// Whether `node` has been found, or can be ignored.
spec fn Search.has_met(self, node: Size) -> Bool {
  node < @ranks.size and (@has_found(node) or not @can_find(node))
}

pub spec fn Search.has_settings_of(self, other: Search) -> Bool {
  @ranks == other.ranks
    and @floor == other.floor
    and @starts == other.starts
    and @dead_ends == other.dead_ends
}

// Whether the search has visited its starts, and followed no link.
pub spec fn Search.is_fresh(self) -> Bool {
  @expanded == 0
    and (every start in @starts { @has_met(start) })
    and every visit in @visits { visit.parent is none and @starts.has(visit.node) }
}

// Whether what the search remembers from one restart to the next is true of these links.
pub spec fn Search.fits(self, links: [List<Size>]) -> Bool {
  is_ranked(links, @ranks) and if @guide is :ranked(_, sorted) { sorted.is_for(links, @ranks) }
}

// Whether the search has followed only these links, and has skipped none that matters.
pub spec fn Search.is_search_of(self, links: [List<Size>]) -> Bool {
  @fits(links)
    and (every start in @starts { @has_met(start) })
    and (every at in 0..@expanded {
      every next in links[@visits[at].node] { @has_met(next) }
    })
    and every visit in @visits {
      if visit.parent is some(parent) {
        has_link(links, @visits[parent].node, visit.node)
      } else {
        @starts.has(visit.node)
      }
    }
}

// How many links the search followed to `node`. It's 0 for a node that hasn't been found.
pub spec fn Search.depth_of(self, node: Size) -> Int {
  if node < @positions.size and @positions[node] is some(at) { @visits[at].depth } else { 0 }
}

// Whether the search has found nodes nearest first. Adding a start partway through spoils that.
pub spec fn Search.is_layered(self, links: [List<Size>]) -> Bool {
  (every start in @starts { @is_within(start, 0) })
    // Nothing that's been found is more than one link deeper than a node in the queue.
    and (every queued in @expanded..@visits.size {
      every visit in @visits { visit.depth <= @visits[queued].depth + 1 }
    })
    and (every later in 0..@visits.size {
      every earlier in 0..later { @visits[earlier].depth <= @visits[later].depth }
    })
    and links.size == @ranks.size
    and every at in 0..@expanded {
      every next in links[@visits[at].node] { @is_within(next, @visits[at].depth + 1) }
    }
}

// Whether `node` is no deeper than `depth`, or can be ignored.
spec fn Search.is_within(self, node: Size, depth: Int) -> Bool {
  @depth_of(node) <= depth or not @can_find(node)
}

// Whether the search found `to` by way of `from`.
spec fn Search.led_to(self, from: Size, to: Size) -> Bool {
  to < @positions.size
    and @positions[to] is some(at)
    and @visits[at].parent is some(parent)
    and @visits[parent].node == from
}

// Whether `nodes` begins at a visit with no parent, and retraces the search from there.
pub spec fn Search.is_trail(self, nodes: [Size]) -> Bool {
  nodes.size >= 1
    and nodes[0] < @positions.size
    and @positions[nodes[0]] is some(at)
    and @visits[at].parent is none
    and every step in 1..nodes.size { @led_to(nodes[step - 1], nodes[step]) }
}
