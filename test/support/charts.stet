// A large graph for a test, and ways to vary it. Nothing here calls the package.

import random
import ./plain { Edge }

pub data Chart {
  nodes: List<Int>,
  edges: List<Edge>,
  pinned: List<Edge> = [],
  // The edges that should be dropped unless they're pinned, or none if the shape doesn't say which.
  spare: List<Edge>? = [],
}

pub fn spare_edges(chart: Chart) -> List<Edge> {
  chart.spare else panic("the shape says which edges are spare")
}

pub fn needed_edges(chart: Chart) -> List<Edge> {
  spare = Set.of(spare_edges(chart))
  chart.edges.filter(edge => not spare.has(edge))
}

pub fn shuffled(edit rng: random.Rng, take chart: Chart) -> Chart {
  rng.shuffle(edit chart.nodes)
  rng.shuffle(edit chart.edges)
  chart
}

pub fn turned(chart: Chart) -> Chart {
  Chart {
    nodes: chart.nodes,
    edges: backward(chart.edges),
    pinned: backward(chart.pinned),
    spare: chart.spare.map(spare => backward(spare)),
  }
}

fn backward(edges: [Edge]) -> List<Edge> { edges.map(((from, to)) => (to, from)) }

pub fn with_spare(take chart: Chart, spare: [Edge]) -> Chart {
  known = Set.of(spare_edges(chart))
  added = Set.of(spare).keys().filter(edge => not known.has(edge))
  chart.edges.extend(added)
  chart.spare = spare_edges(chart) + added
  chart
}

// Adds up to `count` random shortcuts over one node.
pub fn with_shortcuts(edit rng: random.Rng, take chart: Chart, count: Size) -> Chart {
  targets = needed_targets(chart)
  steps = rng.sample(needed_edges(chart).filter(((_, to)) => not targets[to].is_empty()), count)
  with_spare(chart, steps.filter_map(((from, to)) => (from, try rng.choice(targets[to]))))
}

// Takes a random walk of two edges from each node, and adds a shortcut for each walk that gets
// there.
pub fn with_shortcuts_everywhere(edit rng: random.Rng, take chart: Chart) -> Chart {
  targets = needed_targets(chart)
  spare = chart.nodes.filter_map(from => {
    middle = try rng.choice(targets[from])
    (from, try rng.choice(targets[middle]))
  })

  with_spare(chart, spare)
}

pub fn each_form(edit rng: random.Rng, shape: Str, chart: Chart) -> List<(Text, Chart)> {
  [
    ("{shape}", chart),
    ("{shape}, turned", turned(chart)),
    ("{shape}, shuffled", shuffled(edit rng, chart)),
    ("{shape}, turned and shuffled", shuffled(edit rng, turned(chart))),
  ]
}

// The nodes have to be numbered from 0.
fn needed_targets(chart: Chart) -> List<List<Int>> {
  var targets = List.filled(chart.nodes.size, List<Int>())
  for (from, to) in needed_edges(chart) { targets[from].push(to) }
  targets
}
