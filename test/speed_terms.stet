// Times charts in terms of equal width. A shape belongs here if each term leads to the next by many
// ways, so that no one node carries them all.

import random
import ./support/charts { Chart, shuffled, turned, with_shortcuts, with_spare }
import ./support/plain { Edge, numbers_below }
import ./support/timing {
  check_each_call, check_reducing, reduce_in_each_order, retire_few_and_most,
}

// A random chart with `width` courses in each term. A course requires `required_count` from the
// term before, so some are dead ends. One in ten also has a shortcut from the term before that.
fn terms(edit rng: random.Rng, course_count: Size, width: Size, required_count: Size) -> Chart {
  var edges = List<Edge>(), spare = List<Edge>(), required = List.filled(course_count, 0)
  for course in width..course_count {
    for _ in 0..required_count {
      required[course] = (course / width - 1) * width + rng.below(width)
      edges.push((required[course], course))
    }

    if course >= 2 * width and rng.below(10) == 0 {
      spare.push((required[required[course]], course))
    }
  }

  Chart { nodes: numbers_below(course_count), edges: edges + spare, spare }
}

// Three terms, with every edge from one term to the next.
fn joined_terms(width: Size) -> Chart {
  edges = numbers_below(2 * width)
    .flat_map(from => List.filled_by(width, at => (from, (from / width + 1) * width + at)))
  Chart { nodes: numbers_below(3 * width), edges }
}

// Nothing that has 8,000,000 edges is quick, so this chart gets just a few forms.
fn reduce_joined_terms(edit rng: random.Rng) {
  chart = joined_terms(2_000)
  _ = check_reducing("joined terms", chart)
  _ = check_reducing("joined terms, with a shortcut", with_spare(chart, [(0, 4_000)]))
  varied = shuffled(edit rng, with_shortcuts(edit rng, turned(chart), 5))
  check_each_call("joined terms, turned and shuffled, with shortcuts", varied)
}

fn main() {
  var rng = random.new(1)
  for (width, required_count) in [(2, 2), (3, 2), (8, 3), (50, 3)] {
    chart = terms(edit rng, 200_000, width, required_count)
    reduce_in_each_order(edit rng, "terms of {width}", chart)
  }

  retire_few_and_most(edit rng, "terms of 50", terms(edit rng, 200_000, 50, 3))
  reduce_joined_terms(edit rng)
}
