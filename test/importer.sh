#!/bin/sh
# Releases README.md's example in a new project that adds this package, and checks what it prints.
# An importer's release checks the generic code again, so it can fail where our own proofs pass.
set -eu

package=$PWD
work=$(mktemp -d)
trap 'rm -rf "$work"' EXIT

# Prints the README's code block in the given language.
block() { sed -n "/^\`\`\`$1\$/,/^\`\`\`\$/p" "$package/README.md" | sed '1d;$d'; }

stet new "$work/importer" tool empty
cd "$work/importer"
stet add "$package" local/leangraph
block stet > src/main.stet
stet release

out/main > printed.txt
block text | diff - printed.txt

# The README offers these lines to a program that can't say `must not panic` or `must terminate`.
cat > src/main.stet <<'END'
must only panic explicitly

import local/leangraph { Graph }

fn is_lean(nodes: [Text], edges: [(Text, Text)]) -> Bool {
  claim never panics
  claim terminates

  Graph<Text>.new(nodes, edges).reduce().dropped.is_empty()
}

fn main() { Console.print("{is_lean(["A", "B"], [("A", "B")])}") }
END
stet release
test "$(out/main)" = true
