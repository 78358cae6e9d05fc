#!/bin/sh
# A row of 130 small knots is promised to give its polynomial in under ten seconds, from the link or
# its diagram.
. checks/common.sh

build rows
each_within 10 trefoils reversed swapped mirrored restarted $(seq 40)
