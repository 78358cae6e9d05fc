#!/bin/sh
# A trefoil of a million vertices is promised to come down to 1,000 in under 30 seconds.
. checks/common.sh

build targets
all_within 30 rope
