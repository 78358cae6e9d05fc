#!/bin/sh
# A hoop of some 400 turns is promised to give its polynomial in under ten seconds, from the link or
# its diagram, and one of 1,001 its verdict. The limit is on processor time, so that a busy machine
# doesn't fail it.
set -eu

work=$(mktemp -d)
trap 'rm -rf "$work"' EXIT

stet build bench/hoops.stet -o "$work/hoops"
for job in long twisted verdict $(seq 8); do
  (ulimit -t 10 && "$work/hoops" "$job")
done
