#!/bin/sh
# Releases a program whose own claims follow from this package's, though the package doesn't state
# them in these words. Its release proves the package again, which takes over a minute. Run it from
# the top.
set -eu

package=$PWD
work=$(mktemp -d)
trap 'rm -rf "$work"' EXIT

stet new "$work/importer" tool empty
cd "$work/importer"
stet add "$package" local/leangraph
cat > src/main.stet <<'END'
import local/leangraph {
  Graph, NeededUnwanted, PinnedUnwanted, Reduction, RetiredPin, Retirement, UnknownPin,
  UnknownRetiree, UnknownUnwanted,
}

data Course { name: Text, year: u16 }

fn built<N: Key + Copy + Owned>(nodes: [N], edges: [(N, N)]) -> Graph<N> {
  claim if succeeds {
    every node: N { result.nodes.has(node) == nodes.has(node) }
  }

  claim if succeeds {
    every edge: (N, N) { result.edges.has(edge) == edges.has(edge) }
  }

  Graph<N>.new(nodes, edges)
}

fn reduced<N: Key + Copy + Owned>(
  graph: Graph<N>,
  pinned: [(N, N)],
  unwanted: [(N, N)],
) -> Reduction<N> {
  claim never panics
  claim terminates
  claim if pinned.is_empty() and unwanted.is_empty() { succeeds }
  claim if succeeds { graph.accepts(pinned, unwanted) }
  claim if succeeds {
    every edge in graph.edges {
      result.graph.edges.has(edge) or any dropped in result.dropped { dropped.edge == edge }
    }
  }

  claim if fails failure {
    match failure {
      UnknownPin(unknown) => pinned.has(unknown.edge) and not graph.edges.has(unknown.edge)
      UnknownUnwanted(unknown) => graph.fails_on_unwanted(pinned, unwanted, unknown.edge)
      PinnedUnwanted(pin) => pinned.has(pin.edge) and unwanted.has(pin.edge)
      NeededUnwanted(needed) => unwanted.has(needed.edge)
    }
  }

  graph.reduce(pinned, unwanted)
}

fn retired<N: Key + Copy + Owned>(graph: Graph<N>, node: N, pinned: [(N, N)]) -> Retirement<N> {
  claim if pinned.is_empty() and graph.nodes.has(node) { succeeds }
  claim if fails failure {
    match failure {
      UnknownRetiree(unknown) => unknown.node == node and not graph.nodes.has(node)
      UnknownPin(unknown) => graph.fails_on_pin([node], pinned, unknown.edge, none)
      RetiredPin(pin) => pinned.has(pin.edge) and graph.edges.has(pin.edge)
    }
  }

  graph.retire([node], pinned)
}

fn is_right<N: Key + Copy + Owned>(first: N, last: N) -> Bool {
  graph = built<N>([first, last], [(first, last)]) catch _ { return false }
  reduction = reduced(graph, [], []) catch _ { return false }
  retirement = retired(graph, last, []) catch _ { return false }
  reduction.graph.edges == graph.edges and retirement.graph.nodes == [first]
}

fn course(year: u16) -> Course { Course { name: "algebra", year } }

fn main() {
  Console.print("{is_right<Text>("A", "B") and is_right<Course>(course(1), course(2))}")
}
END
stet release
test "$(out/main)" = true
