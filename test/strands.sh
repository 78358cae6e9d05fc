#!/bin/sh
# Two strands that repeat a pattern on a grid, with 50,000 vertices in all, are promised to come
# down to a target in under ten seconds.
. checks/common.sh

build strands
each_within 10 zigzag saw $(seq 40)
