part of components

spec fn Descent.unseen_count(self) -> Int { @marks.count(mark => mark is :unseen) }

// How many of the current node's links haven't been dealt with.
spec fn Descent.links_left(self, links: [List<Size>]) -> Int {
  frame = @path.last() else return 0
  node = @open.get(frame.at) else return 0
  if node < links.size { links[node].size - frame.followed } else { 0 }
}

spec fn Descent.has_seen_all_of(self, earlier: Descent) -> Bool {
  @marks.size == earlier.marks.size
    and every node, mark in @marks { mark is not :unseen or earlier.marks[node] is :unseen }
}

// Whether the marks agree with `open`, and there are enough numbers left for the nodes that aren't
// placed.
spec fn Descent.is_consistent(self) -> Bool {
  @component_of.size == @marks.size <= u32.max_value()
    and @next_component + @open.size + @unseen_count() <= @marks.size
    and (every at, node in @open {
      node < @marks.size and @marks[node] is :open(place) and place == at
    })
    and every node, mark in @marks {
      if mark is :open(at) { at < @open.size and @open[at] == node }
    }
}

// Whether `node` is in a new component if it was open at `first` or later, and is otherwise as it
// was.
spec fn Descent.is_placed_from(self, before: Descent, first: Int, node: Int) -> Bool {
  0 <= node < min(@marks.size, @component_of.size)
    and node < min(before.marks.size, before.component_of.size)
    and if before.marks[node] is :open(at) and at >= first {
      @marks[node] is :placed and @component_of[node] == before.next_component
    } else {
      @marks[node] == before.marks[node] and @component_of[node] == before.component_of[node]
    }
}

// Whether `node` is placed, or is open at position `low` or later.
spec fn Descent.is_past(self, node: Size, low: Size) -> Bool {
  node < @marks.size and match @marks[node] {
    :unseen => false
    :open(at) => at >= low
    :placed => true
  }
}

// Where the open nodes end that were entered from `path[depth]`, and have been left since.
spec fn Descent.end_of(self, depth: Int) -> Int {
  if 0 <= depth + 1 < @path.size { @path[depth + 1].at } else { @open.size }
}

// Whether the links of a placed node lead only to placed nodes, and to no higher component.
spec fn Descent.has_sound_components(self, links: [List<Size>]) -> Bool {
  @marks.size == links.size and @component_of.size == links.size and every from, targets in links {
    if @marks[from] is :placed {
      @component_of[from] < @next_component and every to in targets {
        to < links.size and @marks[to] is :placed and @component_of[to] <= @component_of[from]
      }
    }
  }
}

// Whether the frames lie in order in `open`, starting at its first node.
spec fn Descent.has_sound_path(self) -> Bool {
  (if @path.is_empty() { @open.is_empty() } else { @path[0].at == 0 })
    and (every frame in @path { frame.low <= frame.at < @open.size })
    and every later in 0..@path.size {
      every earlier in 0..later { @path[earlier].at < @path[later].at }
    }
}

// A frame's `low` is a bound on where links lead, both those of its own that have been dealt with
// and all those of the nodes that it has left open. So if that's its own position, no link leads
// from those nodes to an earlier open one, and they can be placed.
spec fn Descent.is_descent_of(self, links: [List<Size>]) -> Bool {
  is_well_formed(links)
    and @is_consistent()
    and @has_sound_components(links)
    and @has_sound_path()
    and (every frame in @path {
      targets = links[@open[frame.at]]
      frame.followed <= targets.size
        and every done in 0..frame.followed { @is_past(targets[done], frame.low) }
    })
    and every depth, frame in @path {
      every left in frame.at + 1..@end_of(depth) {
        every next in links[@open[left]] { @is_past(next, frame.low) }
      }
    }
}
