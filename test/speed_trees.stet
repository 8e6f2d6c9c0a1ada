// Times wide trees, and the retiring of a node at which they branch. A shape belongs here if just
// one way joins any two of its nodes, whichever way the edges point.

import leangraph { Bridge }
import random
import ./support/charts { Chart, each_form, spare_edges, with_shortcuts, with_spare }
import ./support/plain { numbers_below }
import ./support/timing { Counts, Fault, check_reducing, check_retiring, reduce_each_form }

// Many nodes lead to node `count`, which leads to two. The first of those leads to many more.
fn fork(count: Size) -> Chart {
  edges = List.filled_by(count, at => (at, Int(count)))
    + [(count, count + 1), (count, count + 2)]
    + List.filled_by(count, at => (count + 1, count + 3 + at))
  Chart { nodes: numbers_below(2 * count + 3), edges }
}

// Many nodes each lead to a leaf of their own, and to one node that leads to many more.
fn three_levels(count: Size) -> Chart {
  edges = List.filled_by(count, at => (at, Int(count)))
    + List.filled_by(count, at => (Int(count), count + 1 + at))
    + List.filled_by(count, at => (at, 2 * count + 1 + at))
  Chart { nodes: numbers_below(3 * count + 1), edges }
}

fn retire_fork(edit rng: random.Rng, shape: Str, chart: Chart) {
  counts = Counts { edges: 600_000, bridges: 400_000, dropped: 0 }
  first = [200_001, 200_002].map(to => Bridge<Int> { edge: (0, to), path: [0, 200_000, to] })
  for (title, form) in each_form(edit rng, shape, chart) {
    bridges = check_retiring(title, form, 200_000, counts)
    if form == chart and bridges[..2] != first { fail Fault.wrong_answer }

    // A shortcut over the retired node saves a bridge, and any other goes with that node.
    varied = with_shortcuts(edit rng, form, 5)
    saved = spare_edges(varied).count(((from, to)) => from != 200_000 and to != 200_000)
    _ = check_retiring("{title}, with shortcuts", varied, 200_000, Counts {
      ..counts,
      bridges: counts.bridges - saved,
    })
  }
}

fn main() {
  var rng = random.new(1)
  retire_fork(edit rng, "fork", fork(200_000))
  reduce_each_form(edit rng, "fork", fork(200_000))

  levels = three_levels(200_000)
  reduce_each_form(edit rng, "three levels", levels)
  _ = check_reducing("three levels, with a shortcut", with_spare(levels, [(0, 200_001)]))
}
