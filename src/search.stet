// A breadth-first search that goes only as far as it's asked to, and can then carry on.
//
// Nodes are numbered from 0, and `links[from]` lists the nodes that `from` points to. The links may
// change only before a restart.

// `parent` is the position of the visit that led here. A start has none.
type Visit { node: Size, parent: Size? }

pub type Search {
  // The nodes that have been found, in order. Those from `expanded` on are the queue.
  visits: List<Visit> = [],
  expanded: Size = 0,
  // Each node's position in `visits`.
  positions: List<Size?>,
  // No link leads to a higher rank, so a node that ranks below `floor` can't lead to a goal.
  ranks: List<u32>,
  floor: u32 = 0,
}

pub fn Search.new(take ranks: List<u32>) -> Search {
  Search { positions: List.filled(ranks.size, none), ranks }
}

// Forgets what was found. This takes time for those nodes alone, so many small searches of a large
// graph stay cheap. `goals` lists every node that `find` will be asked about.
pub fn Search.restart(edit self, starts: [Size], goals: [Size]) {
  for visit in @visits { @positions[visit.node] = none }
  @visits.clear()
  @expanded = 0
  @floor = u32.max_value()
  for goal in goals { @floor = min(@floor, @ranks[goal]) }
  for start in starts { @add_start(start) }
}

pub fn Search.add_start(edit self, node: Size) { @visit(node, none) }

// Says whether `goal` is a start, or can be reached from one.
pub fn Search.find(edit self, links: [List<Size>], goal: Size) -> Bool {
  while @positions[goal] is none and @expanded < @visits.size {
    for next in links[@visits[@expanded].node] { @visit(next, @expanded) }
    @expanded += 1
  }

  @positions[goal] is not none
}

// Returns the nodes from a start to `goal`, which has to have been found.
pub fn Search.trail(self, goal: Size) -> List<Size> {
  var at = @positions[goal] else panic("the goal has been found")
  var trail: List<Size> = [goal]
  while @visits[at].parent is some(parent) {
    at = parent
    trail.push(@visits[at].node)
  }

  trail.reverse()
  trail
}

fn Search.visit(edit self, node: Size, parent: Size?) {
  if @ranks[node] < @floor or @positions[node] is not none { return }
  @positions[node] = @visits.size
  @visits.push(Visit { node, parent })
}
