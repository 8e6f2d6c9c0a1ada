// Draws large charts of the kinds that SPEED.md says are quick, and times the calls on them. It
// draws one of each kind, or as many as its argument says. A family of charts whose very shape is
// random belongs here.

import random
import ./support/charts { Chart, shuffled, turned, with_shortcuts, with_shortcuts_everywhere }
import ./support/plain { Edge, numbers_below }
import ./support/timing { Counts, check_each_call, check_reducing, check_retiring }

// The `size` nodes from number `first` on.
data Group { first: Int, size: Int }

// Each term has two groups of courses, and a group is either tiny or huge. Most groups lead to
// those of the next term, by just enough edges to give one to each course in both.
fn uneven_terms(edit rng: random.Rng) -> Chart {
  var edges = List<Edge>(), node_count = 0, earlier = List<Group>()
  for _ in 0..rng.between(3, 4) {
    var term = List<Group>()
    for size in [rng.between(1, 3), rng.between(60_000, 90_000)] {
      for from in earlier {
        if rng.below(4) == 0 { continue }
        for at in 0..max(from.size, size) {
          edges.push((from.first + at % from.size, node_count + at % size))
        }
      }

      term.push(Group { first: node_count, size })
      node_count += size
    }

    earlier = term
  }

  Chart { nodes: numbers_below(node_count), edges }
}

// Three tracks start and end in any terms. In each term that they share, one more course comes
// before two of them, or after two.
fn joined_tracks(edit rng: random.Rng) -> Chart {
  shared_count = 70_000
  var edges = List<Edge>(), node_count = 0, first_shared = List<Int>()
  for _ in 0..3 {
    head_start = rng.below(shared_count)
    size = head_start + shared_count + rng.below(shared_count)
    for node in node_count + 1..node_count + size { edges.push((node - 1, node)) }
    first_shared.push(node_count + head_start)
    node_count += size
  }

  for term in 0..shared_count {
    (course, is_before) = (node_count + term, rng.below(2) == 0)
    for first in rng.sample(first_shared, 2) {
      edges.push(if is_before { (course, first + term) } else { (first + term, course) })
    }
  }

  Chart { nodes: numbers_below(node_count + shared_count), edges }
}

// A tree whose edges point either way. Half of its nodes hang from the first few.
fn bushy_tree(edit rng: random.Rng) -> Chart {
  nodes = numbers_below(400_000)
  hub_count = rng.between(1, 3)
  edges = nodes[1..].map(node => {
    other = rng.below(if rng.below(2) == 0 { min(node, hub_count) } else { node })
    if rng.below(2) == 0 { (node, other) } else { (other, node) }
  })

  Chart { nodes, edges }
}

// A tree in which many nodes lead to node 0, and that leads to a few branches. Each later node
// hangs from the start of a branch, or from any node in one.
fn retire_from_funnel(edit rng: random.Rng, shape: Str) {
  (branch_count, first_source, source_count) = (rng.between(2, 4), 150_000, 100_000)
  nodes = numbers_below(first_source + source_count)
  edges = nodes[1..].map(node => {
    if node <= branch_count { return (0, node) }
    if node >= first_source { return (node, 0) }
    (1 + rng.below(if rng.below(2) == 0 { branch_count } else { node - 1 }), node)
  })

  bridges = source_count * branch_count
  counts = Counts { edges: edges.size - source_count - branch_count + bridges, bridges, dropped: 0 }
  chart = Chart { nodes, edges }
  _ = check_retiring(shape, chart, 0, counts)
  _ = check_retiring("{shape}, turned and shuffled", shuffled(edit rng, turned(chart)), 0, counts)
}

fn check(edit rng: random.Rng, shape: Str, chart: Chart) {
  varied = shuffled(edit rng, turned(chart))
  for (title, form) in [("{shape}", chart), ("{shape}, turned and shuffled", varied)] {
    check_each_call(title, with_shortcuts(edit rng, form, 5))
    _ = check_reducing("{title}, full of shortcuts", with_shortcuts_everywhere(edit rng, form))
  }
}

fn main() {
  count = if Env.args() is [arg] { arg.to_int() else panic("the count is a number") } else { 1 }
  for seed in 0..count {
    var rng = random.new(seed)
    check(edit rng, "uneven terms {seed}", uneven_terms(edit rng))
    check(edit rng, "joined tracks {seed}", joined_tracks(edit rng))
    check(edit rng, "bushy tree {seed}", bushy_tree(edit rng))
    retire_from_funnel(edit rng, "funnel {seed}")
  }
}
