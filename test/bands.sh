#!/bin/sh
# A rubber band with 40,000 twists is promised to give its polynomial in under ten seconds, from the
# link or its diagram.
. checks/common.sh

build bands
each_within 10 band long $(seq 6)
