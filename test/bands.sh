#!/bin/sh
# A rubber band with 40,000 twists is promised to give its polynomial in under ten seconds, from the
# link or its diagram. The limit is on processor time, so that a busy machine doesn't fail it.
set -eu

work=$(mktemp -d)
trap 'rm -rf "$work"' EXIT

stet build bench/bands.stet -o "$work/bands"
for job in band long $(seq 6); do
  (ulimit -t 10 && "$work/bands" "$job")
done
