#!/bin/sh
# Adds the package to a new program, and releases that. Run it from the package's folder.
#
# An importer's release proves the claims that the package's guards rest on, without proofs/found
# or this machine's cache. So a proof can pass here and still stop their release.
set -eu

package=$PWD
work=$(mktemp -d)
trap 'rm -rf "$work"' EXIT
export STET_CACHE="$work/cache"

stet new "$work/importer" tool empty
cd "$work/importer"
stet add "$package" local/knots >"$work/added"
cat "$work/added"

# The only warning is of the search for a clear view.
grep -q 'has 1 loop that may not terminate' "$work/added"

cat >src/main.stet <<'END'
import local/knots { Link, Point, View }

// This is README.md's example.
fn tally(rings: [List<Point>]) -> Map<Text, Int> {
  var counts = Map<Text, Int>()
  for ring in rings {
    polynomial = Link([ring]).alexander_polynomial(0)
    unmatched = if polynomial.coefficients.size > 1 { "another knot" } else { "inconclusive" }
    counts.increment(polynomial.matching_knot() else unmatched)
  }

  counts
}

fn main() {
  link = Link([
    [Point(0, 0, 0), Point(4, 0, 0), Point(4, 4, 0), Point(0, 4, 0)],
    [Point(2, 1, -1), Point(2, 3, 1), Point(8, 2, 0)],
  ])

  diagram = link.simplified().diagram()
  flipped = link.reversed(0).diagram_from(View(0, 0, 1)).linking_number(0, 1)
  pairs = diagram.linking_numbers().size
  Console.print("{flipped} {pairs} {diagram.coloring_count()} {link.verdict(0)}")

  corners = [(9, 8, 8), (2, 2, 2), (3, 0, 9), (6, 8, 8), (4, 3, 1), (4, 5, 9)]
  trefoil = corners.map(((x, y, z)) => Point(x, y, z))
  polynomial = Link([trefoil]).alexander_polynomial(0)
  is_same = polynomial == diagram.alexander_polynomial(0)
  Console.print("{polynomial} {polynomial.determinant()} {is_same}")
  for name, count in tally(link.loops + [trefoil]) { Console.print("{name} {count}") }

  coarse = Link([link.loops[0]]).simplified_to(3)
  Console.print("{coarse.loops[0].size} {Link([trefoil]).simplified_to(3).loops[0].size}")
}
END

stet release
out/main >"$work/printed"
diff - "$work/printed" <<'END'
-1 1 3 inconclusive
1,-1,1 3 false
inconclusive 2
3_1 1
3 6
END

stet prove deps
