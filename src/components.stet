// Makes each loop, and each node that's on none, a component of its own. The components are
// numbered so that no link leads to a higher one.
//
// This is Tarjan's algorithm for strongly connected components, without recursion. Stet's `graph`
// library has one too, but its order isn't proved, and it may panic.

part proofs/components

import ./adjacency { is_well_formed }

// An open node has been entered, but not yet placed in a component. Its mark holds its position in
// `Descent.open`.
type Mark = unseen | open(Size) | placed

// The node at position `at` of `Descent.open`, which has had `followed` of its links dealt with.
// `low` is the lowest position that it's known to reach, or else its own.
type Frame { at: Size, followed: Size, low: Size }

// A depth-first search. `path` leads from where it began to the node that it's at.
type Descent {
  marks: List<Mark>,
  component_of: List<u32>,
  next_component: u32 = 0,
  open: List<Size> = [],
  path: List<Frame> = [],
}

// Returns each node's component. Two nodes share one if each reaches the other.
pub fn components_of(links: [List<Size>]) -> List<u32> {
  proved require is_well_formed(links)
  claim is_descending(links, result)

  var descent = Descent {
    marks: List.filled(links.size, Mark.unseen),
    component_of: List.filled(links.size, u32(0)),
  }

  for root in 0..links.size {
    invariant every earlier in 0..root { descent.marks[earlier] is not :unseen }

    if descent.marks[root] is :unseen { descent.place_from(links, root) }
  }

  descent.component_of
}

// Places `root`, and all that it reaches.
fn Descent.place_from(edit self, links: [List<Size>], root: Size) {
  proved require @is_descent_of(links), @path.is_empty(), root < links.size, @marks[root] is :unseen
  claim @is_descent_of(links) and @path.is_empty()
  claim @has_seen_all_of(old self) and @marks[root] is not :unseen

  @enter(links, root)
  while @path.last() is some(frame) {
    invariant @is_descent_of(links) and @has_seen_all_of(old self) and @marks[root] is not :unseen
    decreases (@unseen_count(), @path.size, @links_left(links))

    if links[@open[frame.at]].get(frame.followed) is some(next) {
      // A link that's entered is looked at again on the way back.
      if @marks[next] is :unseen { @enter(links, next) } else { @pass(links, next) }
    } else {
      @leave(links)
    }
  }
}

fn Descent.enter(edit self, links: [List<Size>], node: Size) {
  proved require @is_descent_of(links), node < links.size, @marks[node] is :unseen
  claim @is_descent_of(links) and @has_seen_all_of(old self) and @marks[node] is not :unseen
  claim @unseen_count() < (old self).unseen_count()

  at = @open.size
  @marks[node] = :open(at)
  @open.push(node)
  @path.push(Frame { at, followed: 0, low: at })
}

// Deals with the current node's next link, which leads to a node that has been seen.
fn Descent.pass(edit self, links: [List<Size>], next: Size) {
  proved require @is_descent_of(links),
    @path.last() is some(frame)
      and links[@open[frame.at]].get(frame.followed) == next
      and @marks[next] is not :unseen
  claim @is_descent_of(links) and @marks == old @marks and @path.size == old @path.size
  claim @links_left(links) < (old self).links_left(links)

  edit top = @path[@path.size - 1]
  top.followed += 1
  if @marks[next] is :open(at) { top.low = min(top.low, at) }
}

// Goes back from a node that has no links left.
fn Descent.leave(edit self, links: [List<Size>]) {
  proved require @is_descent_of(links), not @path.is_empty(), @links_left(links) == 0
  claim @is_descent_of(links) and @has_seen_all_of(old self)
  claim @unseen_count() == (old self).unseen_count() and @path.size < old @path.size

  frame = @path.remove(@path.size - 1)
  if frame.low < frame.at {
    edit parent = @path[@path.size - 1]
    parent.low = min(parent.low, frame.low)
  } else {
    @close_component(frame.at)
  }
}

// Makes the next component of the open nodes from position `first` on.
fn Descent.close_component(edit self, first: Size) {
  proved require @is_consistent(), first < @open.size
  claim @is_consistent() and @path == old @path and @open == old @open[..first]
  claim @marks.size == old @marks.size and @next_component == old @next_component + 1
  claim @unseen_count() == (old self).unseen_count()
  claim every node in 0..@marks.size { @is_placed_from(old self, first, node) }

  while @open.size > first {
    invariant @is_consistent() and first <= @open.size <= old @open.size
    invariant every node in 0..@marks.size { @is_placed_from(old self, @open.size, node) }

    node = @open.remove(@open.size - 1)
    @marks[node] = :placed
    @component_of[node] = @next_component
  }

  @next_component += 1
}

// Whether each node's component is below the count of nodes, and no link leads to a higher one.
pub spec fn is_descending(links: [List<Size>], component_of: [u32]) -> Bool {
  component_of.size == links.size and every from, targets in links {
    component_of[from] < links.size
      and every to in targets { to < links.size and component_of[to] <= component_of[from] }
  }
}
