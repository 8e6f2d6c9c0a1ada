#!/bin/sh
# Releases README.md's examples in a new project that adds this package, and checks their output.
# An importer's release checks the generic code again, so it can fail where our own proofs pass.
set -eu

package=$PWD
work=$(mktemp -d)
trap 'rm -rf "$work"' EXIT

# Prints one of the README's code blocks, given its language and its number among those.
block() {
  awk -v language="$1" -v wanted="$2" '
    $0 == "```" { inside = 0 }
    inside { print }
    $0 == "```" language { inside = ++count == wanted }
  ' "$package/README.md"
}

stet new "$work/importer" tool empty
cd "$work/importer"
stet add "$package" local/leangraph
block stet 1 > src/main.stet
mkdir src/unwanted src/retiring
block stet 2 > src/unwanted/main.stet
block stet 3 > src/retiring/main.stet
stet release

out/main > printed.txt
block text 1 | diff - printed.txt
out/unwanted > printed.txt
block text 2 | diff - printed.txt
out/retiring > printed.txt
block text 3 | diff - printed.txt
rm -r src/unwanted src/retiring

# The README offers these lines to a program that can't say `must not panic` or `must terminate`.
cat > src/main.stet <<'END'
must only panic explicitly

import local/leangraph { Graph }

fn is_lean(nodes: [Text], edges: [(Text, Text)]) -> Bool {
  claim never panics
  claim terminates

  Graph<Text>.new(nodes, edges).reduce().dropped.is_empty()
}

fn main() { Console.print("{is_lean(["A", "B"], [("A", "B")])}") }
END
stet release
test "$(out/main)" = true
