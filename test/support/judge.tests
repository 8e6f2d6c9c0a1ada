// A judge that passed everything would go unnoticed, so these tests give it wrong answers.

const ways: List<Edge> = [(0, 1), (1, 2), (2, 3), (0, 4), (4, 3)]

fn with_shortcut() -> Sample { Sample { node_count: 5, edges: ways + [(0, 3)] } }

fn shortcut_by(path: [Int]) -> List<Dropped<Int>> { [Dropped<Int> { edge: (0, 3), path }] }

test "a right answer passes" {
  expect check_reduction(with_shortcut(), ways, shortcut_by([0, 4, 3])) succeeds
}

test "a path has to be a shortest one, along kept edges" {
  sample = with_shortcut()
  expect check_reduction(sample, ways, shortcut_by([0, 1, 2, 3])) fails :not_shortest(_)
  expect check_reduction(sample, ways, shortcut_by([0, 3])) fails :not_a_path(_)
  expect check_reduction(sample, ways, shortcut_by([0, 1, 2])) fails :not_a_path(_)
}

test "each edge has to be listed once, in its order" {
  sample = with_shortcut()
  dropped = shortcut_by([0, 4, 3])
  expect check_reduction(sample, ways.reversed(), dropped) fails :wrong_kept_list
  expect check_reduction(sample, ways + [(3, 0)], dropped) fails :wrong_kept_list
  expect check_reduction(sample, ways, dropped + dropped) fails :wrong_dropped_list
  expect check_reduction(sample, ways, []) fails :wrong_dropped_list
}

test "a shortcut has to stay if it's pinned, and go if it isn't" {
  sample = Sample { ..with_shortcut(), needed: each(none, some(ways)) }
  pinned = Sample { ..sample, pinned: [(0, 3)] }
  expect check_reduction(sample, sample.edges, []) fails :spare_edge((0, 3))
  expect check_reduction(pinned, sample.edges, []) succeeds
  expect check_reduction(pinned, ways, shortcut_by([0, 4, 3])) fails :lost_pin((0, 3))
}
