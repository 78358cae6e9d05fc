#!/bin/sh
# README.md's first example has to print what README.md shows.
set -eu

mkdir -p tmp
work=$(mktemp -d tmp/readme_XXXXXX)
trap 'rm -rf "$work"' EXIT

first_block() {
  awk -v start='```'"$1" '$0 == start { inside = 1; next } inside && /^```/ { exit } inside' README.md
}

# Inside its own folder, the package is imported without a scope.
first_block stet | sed 's|local/knots|knots|' >"$work/main.stet"
stet build "$work/main.stet" --dev -o "$work/example"
"$work/example" >"$work/printed"
first_block text | diff - "$work/printed"
