#!/bin/sh
# Four times the vertices must take less than seven times the work, where a square law would take
# sixteen. Work is counted and not timed, so the machine's speed doesn't matter.
set -eu

count=$(stet eval tests/growth.tests shape_count | sed -n 's/^shape_count => //p')
test "$count" -gt 0

for number in $(seq 0 $((count - 1))); do
  echo "simplifying_keeps_invariants(shape($number, each(1000, 4000)))"
  echo "target_keeps_linking(shape($number, each(1000, 4000)))"
done | stet eval tests/growth.tests --cost --for 5m | awk -v count="$count" '
  /cost for 1000:/ { small = $4 }
  /cost for 4000:/ {
    printf "shape %d, %s: %.1f times the work\n", job / 2, job % 2 ? "target" : "no target", $4 / small
    job++
    if ($4 < 7 * small) passed++
  }
  END { exit passed != 2 * count }
'
