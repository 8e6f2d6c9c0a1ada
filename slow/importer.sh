#!/bin/sh
# Releases a program that claims that retiring ends and never panics, with several types of node.
# Its release proves the package again for each type, which takes minutes. Run it from the top.
set -eu

package=$PWD
work=$(mktemp -d)
trap 'rm -rf "$work"' EXIT

stet new "$work/importer" tool empty
cd "$work/importer"
stet add "$package" local/leangraph
cat > src/main.stet <<'END'
must only panic explicitly

import local/leangraph { Graph }

data Course { name: Text, year: u16 }

fn bridge_count<N: Key + Copy + Owned>(first: N, middle: N, last: N) -> Size {
  claim never panics
  claim terminates

  edges = [(first, middle), (middle, last)]
  Graph<N>.new([first, middle, last], edges).retire([middle]).bridges.size catch _ { 0 }
}

fn course(year: u16) -> Course { Course { name: "algebra", year } }

fn main() {
  counts = [
    bridge_count<Text>("A", "X", "B"),
    bridge_count<u8>(1, 2, 3),
    bridge_count<(Int, Int)>((0, 1), (0, 2), (0, 3)),
    bridge_count<Course>(course(1), course(2), course(3)),
  ]

  Console.print("{counts.all(count => count == 1)}")
}
END
stet release
test "$(out/main)" = true
