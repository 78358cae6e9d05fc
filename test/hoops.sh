#!/bin/sh
# A hoop of some 400 turns is promised to give its polynomial in under ten seconds, from the link or
# its diagram, and one of 1,001 its verdict.
. checks/common.sh

build hoops
each_within 10 long twisted verdict $(seq 8)
