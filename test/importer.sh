#!/bin/sh
# Runs the README's example in a new project, and proves it there. An importer proves the package's
# preconditions again without the rest of its claims, which can fail even if they pass here.
set -eu
package=$PWD
work=$(mktemp -d)
trap 'rm -rf "$work"' EXIT

block() { awk -v start="\`\`\`$1" '/^```/ { inside = $0 == start; next } inside' "$package/README.md"; }

cd "$work"
stet new app tool empty
cd app
stet add "$package" local/pagecut
rm -f src/*.tests
block stet > src/main.stet
block text > ../expected
stet run src/main.stet > ../printed
diff ../expected ../printed
stet prove --thorough
