#!/bin/sh
# A trefoil of a million vertices is promised to come down to 1,000 in under 30 seconds. The limit
# is on processor time, so that a busy machine doesn't fail it.
set -eu

work=$(mktemp -d)
trap 'rm -rf "$work"' EXIT

stet build bench/targets.stet -o "$work/targets"
(ulimit -t 30 && "$work/targets") >"$work/printed"
cat "$work/printed"

grep -qx '  1000 vertices left' "$work/printed"
