#!/bin/sh
# Runs README.md's examples as they're shown, in a copy of the package.
set -eu

work=$(mktemp -d)
trap 'rm -rf "$work"' EXIT
cp -R README.md package.stet cabinet.stet src proofs hosts designs "$work"
cd "$work"

# Prints the lines of every block in one language.
blocks() { sed -n "/^\`\`\`$1\$/,/^\`\`\`\$/p" README.md | grep -v '^```'; }

mkdir dist
blocks cpp > dist/example.cpp
blocks sh > commands.sh
blocks text > shown.txt
sh -eu commands.sh > printed.txt

if grep -vxFf printed.txt shown.txt; then
  echo "README.md shows those lines, but its examples don't print them"
  exit 1
fi
