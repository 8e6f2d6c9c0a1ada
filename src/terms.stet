// Lays a graph out in terms, so that each link leads to the very next term wherever it can.
//
// Counting from the top wouldn't do, since a track may start in any term. So the nodes are joined
// into groups from the bottom up, and a whole group slides into place when a node first links to
// it.

// A forest with a tree for each group. A root is its own parent, and `offsets` says how many terms
// each node comes after its parent.
type Layout { parents: List<Size>, offsets: List<Int> }

// A node's group, and how many terms it comes after that group's root.
data Place { root: Size, term: Int }

// Returns each node's term. `order` should list a node after those that it links to.
//
// Without loops, every link leads to a later term. So a link that lines up two groups is never a
// shortcut, and shortcuts can't spoil the layout.
pub fn terms_of(links: [List<Size>], order: [Size]) -> List<Int> {
  var layout = Layout.new(links.size), targets = List<(Int, Size)>()
  for from in order {
    targets.clear()
    for to in links[from] { targets.push((layout.place_of(to).term, to)) }

    // Of the targets in one group, it's the earliest that has to come just after `from`.
    targets.sort_by_int(((term, _)) => term)
    for (_, to) in targets { layout.line_up(from, to) }
  }

  var terms = List<Int>()
  for node in 0..links.size { terms.push(layout.place_of(node).term) }
  terms
}

fn Layout.new(node_count: Size) -> Layout {
  Layout {
    parents: List.filled_by(node_count, node => Size(node)),
    offsets: List.filled(node_count, 0),
  }
}

// Joins the two nodes' groups so that `to` is one term after `from`, unless they're joined already.
fn Layout.line_up(edit self, from: Size, to: Size) {
  start = @place_of(from)
  end = @place_of(to)
  if end.root < start.root {
    @parents[end.root] = start.root
    @offsets[end.root] = start.term + 1 - end.term
  } else if start.root < end.root {
    @parents[start.root] = end.root
    @offsets[start.root] = end.term - 1 - start.term
  }
}

// This also halves the way from `node` to its root, which keeps later calls quick.
fn Layout.place_of(edit self, node: Size) -> Place {
  var at = node, term = 0
  while @parents[at] != at {
    parent = @parents[at]
    @offsets[at] += @offsets[parent]
    @parents[at] = @parents[parent]
    term += @offsets[at]
    at = @parents[at]
  }

  Place { root: at, term }
}
