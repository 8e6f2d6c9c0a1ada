// A judge that passed everything would go unnoticed, so these tests give it wrong answers.

const ways: List<Edge> = [(0, 1), (1, 2), (2, 3), (0, 4), (4, 3)]

fn chart_of(edges: [Edge]) -> Chart { Chart { nodes: [0, 1, 2, 3, 4], edges, spare: none } }

fn with_shortcut() -> Chart { chart_of(ways + [(0, 3)]) }

fn shortcut_by(path: [Int]) -> List<Dropped<Int>> { [Dropped<Int> { edge: (0, 3), path }] }

test "a right answer passes" {
  expect check_reduction(with_shortcut(), ways, shortcut_by([0, 4, 3])) succeeds
}

test "a path has to be a shortest one, along kept edges" {
  chart = with_shortcut()
  expect check_reduction(chart, ways, shortcut_by([0, 1, 2, 3])) fails :not_shortest(_)
  expect check_reduction(chart, ways, shortcut_by([0, 3])) fails :not_a_path(_)
  expect check_reduction(chart, ways, shortcut_by([0, 1, 2])) fails :not_a_path(_)
}

test "each edge has to be listed once, in its order" {
  chart = with_shortcut()
  dropped = shortcut_by([0, 4, 3])
  expect check_reduction(chart, ways.reversed(), dropped) fails :wrong_kept_list
  expect check_reduction(chart, ways + [(3, 0)], dropped) fails :wrong_kept_list
  expect check_reduction(chart, ways, dropped + dropped) fails :wrong_dropped_list
  expect check_reduction(chart, ways, []) fails :wrong_dropped_list
}

test "a shortcut has to stay if it's pinned, and go if it isn't" {
  chart = Chart { ..with_shortcut(), spare: each(none, some([(0, 3)])) }
  pinned = Chart { ..chart, pinned: [(0, 3)] }
  expect check_reduction(chart, chart.edges, []) fails :spare_edge((0, 3))
  expect check_reduction(pinned, chart.edges, []) succeeds
  expect check_reduction(pinned, ways, shortcut_by([0, 4, 3])) fails :lost_pin((0, 3))
}

// Judges bridges with these paths, as the only change that retiring makes to `ways`.
fn check_bridges(retired: [Int], paths: [List<Int>]) {
  bridges = paths.map(path => Bridge<Int> { edge: (path[0], path[path.size - 1]), path })
  kept = ways.filter(((from, to)) => not retired.has(from) and not retired.has(to))
    + bridges.map(bridge => bridge.edge)
  check_retirement(chart_of(ways), retired, kept, bridges, [])
}

test "a bridge's path has to be a shortest one, through retired nodes" {
  expect check_bridges([1, 2, 4], [[0, 4, 3]]) succeeds
  expect check_bridges([1, 2, 4], [[0, 1, 2, 3]]) fails :not_shortest(_)
  expect check_bridges([1, 2, 4], [[0, 2, 3]]) fails :not_a_path(_)
  expect check_bridges([1, 4], [[0, 1, 2, 3]]) fails :not_a_path(_)
}

test "there have to be just enough bridges, each listed once" {
  expect check_bridges([1, 2, 4], []) fails :lost_relation((0, 3))
  expect check_bridges([1, 2, 4], [[0, 4, 3], [0, 4, 3]]) fails :wrong_bridge_list
  expect check_bridges([4], [[0, 4, 3]]) fails :spare_edge((0, 3))
}
