#!/bin/sh
# Releases README.md's example in a new project that adds this package, and checks what it prints.
# An importer's release checks the generic code again, so it can fail where our own proofs pass.
set -eu

package=$PWD
work=$(mktemp -d)
trap 'rm -rf "$work"' EXIT

# Prints the README's code block in the given language.
block() { sed -n "/^\`\`\`$1\$/,/^\`\`\`\$/p" "$package/README.md" | sed '1d;$d'; }

stet new "$work/importer" tool empty
cd "$work/importer"
stet add "$package" local/leangraph
block stet > src/main.stet
stet release

out/main > printed.txt
block text | diff - printed.txt
