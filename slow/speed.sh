#!/bin/sh
set -e

# Fails unless every bulk operation beats a loop over the elements, at every width and then on a
# billion 19-bit numbers. Run it from the project's top, on a quiet machine with 12 GB free.
mkdir -p tmp
stet build bench/main.stet -o tmp/bench
tmp/bench 500 64 rising
for width in $(seq 1 64); do tmp/bench 1000000 "$width"; done
tmp/bench 1000000000 19
