// Lays a graph out in terms, so that each link leads to the very next term wherever it can.
//
// Counting from the top wouldn't do, since a track may start in any term. So the nodes are joined
// into groups from the bottom up, and a whole group slides into place when a node first links to
// it.

part proofs/terms

import ./adjacency { is_closed }

// A forest with a tree for each group. A root is its own parent, and `offsets` says how many terms
// each node comes after its parent.
type Layout { parents: List<Size>, offsets: List<Int>, places: ProofOnly<List<ExactPlace>> }
  claim is_forest(@parents, @offsets, @places) and is_compact(@places)

// A node's group, and how many terms it comes after that group's root.
data Place { root: Size, term: Int }

// Returns each node's term. `order` should list a node after those that it links to.
//
// Without loops, every link leads to a later term. So a link that lines up two groups is never a
// shortcut, and shortcuts can't spoil the layout.
pub fn terms_of(links: [List<Size>], order: [Size]) -> List<Int> {
  proved require is_closed(links), adjacency.are_below(order, links.size)
  claim result.size == links.size

  var layout = Layout.new(links.size), targets = List<(Int, Size)>()
  for from in order {
    targets.clear()
    for to in links[from] {
      invariant every target in targets { target.1 < links.size }

      targets.push((layout.place_of(to).term, to))
    }

    // Of the targets in one group, it's the earliest that has to come just after `from`.
    targets.sort_by_int(((term, _)) => term)
    for (_, to) in targets { layout.line_up(from, to) }
  }

  var terms = List<Int>()
  for node in 0..links.size { terms.push(layout.place_of(node).term) }
  terms
}

fn Layout.new(node_count: Size) -> Layout {
  claim result.parents.size == node_count

  Layout {
    parents: List.filled_by(node_count, node => Size(node)),
    offsets: List.filled(node_count, 0),
    places: proof_only(List.filled_by(node_count, node => ExactPlace { root: node, term: 0 })),
  }
}

// Joins the two nodes' groups so that `to` is one term after `from`, unless they're joined already.
fn Layout.line_up(edit self, from: Size, to: Size) {
  proved require from < @parents.size, to < @parents.size
  claim @parents.size == old @parents.size
  claim never panics

  start = @place_of(from)
  end = @place_of(to)
  if end.root < start.root {
    @slide(end, start, 1)
  } else if start.root < end.root {
    @slide(start, end, -1)
  }
}

// Moves a whole group into that of `anchor`, so that `place` comes `step` terms after it.
fn Layout.slide(edit self, place: Place, anchor: Place, step: Int) {
  proved require @places.has(exact(place)), @places.has(exact(anchor))
  proved require place.root < anchor.root, -1 <= step <= 1
  claim @parents.size == old @parents.size
  claim never panics

  offset = anchor.term + step - place.term
  proof sliding_stays_compact(@places, exact(place), exact(anchor), offset)
  @parents[place.root] = anchor.root
  @offsets[place.root] = offset
  @places = proof_only(slid(@places, place.root, anchor.root, offset))
}

// This also halves the way from `node` to its root, which keeps later calls quick.
fn Layout.place_of(edit self, node: Size) -> Place {
  proved require node < @parents.size
  claim @places == old @places and exact(result) == @places[node]
  claim never panics

  var at = node, term = 0
  while @parents[at] != at {
    invariant is_forest(@parents, @offsets, @places) and at < @parents.size
    invariant @places[at].root == @places[node].root
    invariant @places[at].term + term == @places[node].term
    decreases @parents.size - at

    parent = @parents[at]
    @offsets[at] += @offsets[parent]
    @parents[at] = @parents[parent]
    term += @offsets[at]
    at = @parents[at]
  }

  Place { root: at, term }
}
