#!/bin/sh
# Two strands that repeat a pattern on a grid, with 50,000 vertices in all, are promised to come down
# to a target in under ten seconds. The limit is on processor time, so that a busy machine doesn't
# fail it.
set -eu

work=$(mktemp -d)
trap 'rm -rf "$work"' EXIT

stet build bench/strands.stet -o "$work/strands"
for job in zigzag saw $(seq 40); do
  (ulimit -t 10 && "$work/strands" "$job")
done
