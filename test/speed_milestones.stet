// Times charts in which many nodes lead to many more through one. A shape belongs here if those
// nodes also have edges that go past it, which tempt a search through all that it leads to.

import random
import ./support/charts { Chart, each_form, with_spare }
import ./support/plain { numbers_below }
import ./support/timing { Counts, check_retiring, reduce_each_form }

// Many courses lead to one exam, which leads to many more. Each early course also points straight
// at one late course.
fn milestone(count: Size) -> Chart {
  edges = List.filled_by(count, at => (at, Int(count)))
    + List.filled_by(count, at => (Int(count), count + 1 + at))
  spare = List.filled_by(count, at => (at, count + 1 + at))
  with_spare(Chart { nodes: numbers_below(2 * count + 1), edges }, spare)
}

fn main() {
  var rng = random.new(1)
  reduce_each_form(edit rng, "milestone", milestone(100_000))
  for (title, form) in each_form(edit rng, "milestone", milestone(100_000)) {
    _ = check_retiring(title, form, 0, Counts { edges: 199_999, bridges: 0, dropped: 99_999 })
  }
}
