#!/bin/sh
# The reported size is within a quarter of the memory that a pronouncer takes.
set -e
stet build bench/memory.stet -o tmp/memory
tmp/memory merged
