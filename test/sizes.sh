#!/bin/sh
# Three of the benchmark's jobs are promised to take under ten seconds each: the polynomials of a
# trefoil of a million vertices and a walk of 3,000, and the verdict of a walk of 100,000. The limit
# is on processor time for the whole run, so that a busy machine doesn't fail it.
set -eu

work=$(mktemp -d)
trap 'rm -rf "$work"' EXIT

stet build bench/polynomials.stet -o "$work/polynomials"
(ulimit -t 30 && "$work/polynomials") >"$work/printed"
cat "$work/printed"

grep -v ' ms$' "$work/printed" >"$work/answers"
diff - "$work/answers" <<'END'
rope, 1000000 vertices
  3 coefficients
walk, 3000 vertices
  55 coefficients
walk, 100000 vertices
  1 of 1 knotted
rings, 300 vertices
  630 of 1000 knotted
snarl, 1000 vertices
  1 of 1 knotted
walk, 10000 vertices
  89 coefficients
END
