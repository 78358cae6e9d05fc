#!/bin/sh
# A row of 130 small knots is promised to give its polynomial in under ten seconds, from the link or
# its diagram. The limit is on processor time, so that a busy machine doesn't fail it.
set -eu

work=$(mktemp -d)
trap 'rm -rf "$work"' EXIT

stet build bench/rows.stet -o "$work/rows"
for job in trefoils reversed swapped mirrored restarted $(seq 40); do
  (ulimit -t 10 && "$work/rows" "$job")
done
