// Times plain charts that have nothing to drop, in which many nodes each lead to two courses that
// are side by side. Each is also turned around, shuffled and given a few shortcuts.

import random
import ./support/charts { Chart, with_spare }
import ./support/plain { numbers_below }
import ./support/timing { check_reducing, reduce_each_form }

// The second track starts halfway along the first, and at each step a course leads to both.
fn staggered_tracks(count: Size) -> Chart {
  edges = List.filled_by(2 * count - 1, at => (at, at + 1))
    + List.filled_by(count - 1, at => (2 * count + at, 2 * count + at + 1))
    + numbers_below(count)
      .flat_map(at => [(3 * count + at, count + at), (3 * count + at, 2 * count + at)])
  Chart { nodes: numbers_below(4 * count), edges }
}

// Many nodes each lead to a leaf of their own, and to one node that leads to many more.
fn three_levels(count: Size) -> Chart {
  edges = List.filled_by(count, at => (at, Int(count)))
    + List.filled_by(count, at => (Int(count), count + 1 + at))
    + List.filled_by(count, at => (at, 2 * count + 1 + at))
  Chart { nodes: numbers_below(3 * count + 1), edges }
}

fn main() {
  var rng = random.new(1)
  for (shape, chart, shortcut) in [
    ("staggered tracks", staggered_tracks(100_000), (0, 2)),
    ("three levels", three_levels(200_000), (0, 200_001)),
  ] {
    reduce_each_form(edit rng, shape, chart)
    _ = check_reducing("{shape}, with a shortcut", with_spare(chart, [shortcut]))
  }
}
