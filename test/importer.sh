#!/bin/sh
# Runs the README's examples in a new project, and proves the first there. An importer proves the
# package's preconditions again without the rest of its claims, which can fail even if they pass
# here.
set -eu
package=$PWD
work=$(mktemp -d)
trap 'rm -rf "$work"' EXIT

# Prints one of the README's blocks, given its language and which of those it is.
block() {
  awk -v start="\`\`\`$1" -v wanted="$2" \
    '/^```/ { inside = $0 == start && ++seen == wanted; next } inside' "$package/README.md"
}

cd "$work"
stet new app tool empty
cd app
stet add "$package" local/pagecut
rm -f src/*.tests
for example in 2 1; do
  block stet "$example" > src/main.stet
  block text "$example" > ../expected
  stet run src/main.stet > ../printed
  diff ../expected ../printed
done
stet prove --thorough
