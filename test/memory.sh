#!/bin/sh
# The reported size is within a quarter of the memory that a pronouncer takes. Each dictionary gets
# a process of its own, since one would reuse the memory that another had freed.
set -e
stet build bench/memory.stet -o tmp/memory
status=0
for name in $(tmp/memory --list); do tmp/memory "$name" || status=1; done
exit $status
