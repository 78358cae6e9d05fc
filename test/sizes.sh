#!/bin/sh
# Three of these jobs are promised to take under ten seconds each: the polynomials of a trefoil of a
# million vertices and a walk of 3,000, and the verdict of a walk of 100,000. All of the jobs share
# one limit.
. checks/common.sh

build polynomials
all_within 30
