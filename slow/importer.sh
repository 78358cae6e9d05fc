#!/bin/sh
# Adds the package to a new program, and releases that. Run it from the package's folder.
#
# An importer's release proves the claims that the package's guards rest on, without proofs/found
# or this machine's cache. So a proof can pass here and still stop their release.
set -eu

package=$PWD
work=$(mktemp -d)
trap 'rm -rf "$work"' EXIT
export STET_CACHE="$work/cache"

stet new "$work/importer" tool empty
cd "$work/importer"
stet add "$package" local/knots >"$work/added"
cat "$work/added"

# The only warning is of the search for a clear view.
grep -q 'has 1 loop that may not terminate' "$work/added"

cat >src/main.stet <<'END'
import local/knots { Link, Point, View }

fn main() {
  link = Link([
    [Point(0, 0, 0), Point(4, 0, 0), Point(4, 4, 0), Point(0, 4, 0)],
    [Point(2, 1, -1), Point(2, 3, 1), Point(8, 2, 0)],
  ])

  diagram = link.simplified().diagram()
  flipped = link.reversed(0).diagram_from(View(0, 0, 1)).linking_number(0, 1)
  pairs = diagram.linking_numbers().size
  Console.print("{flipped} {pairs} {diagram.coloring_count()} {link.verdict(0)}")
}
END

stet release
test "$(out/main)" = "-1 1 3 inconclusive"
stet prove deps
