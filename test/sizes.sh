#!/bin/sh
# Three of these jobs are promised to take under ten seconds each: the polynomials of a trefoil of a
# million vertices and a walk of 3,000, and the verdict of a walk of 100,000.
. checks/common.sh

build polynomials
all_within 30 >"$work/printed"
cat "$work/printed"

grep -v ' ms$' "$work/printed" >"$work/answers"
diff - "$work/answers" <<'END'
rope, 1000000 vertices
  3 coefficients
walk, 3000 vertices
  55 coefficients
walk, 100000 vertices
  1 of 1 knotted
rings, 300 vertices
  630 of 1000 knotted
snarl, 1000 vertices
  1 of 1 knotted
walk, 10000 vertices
  89 coefficients
END
