#!/bin/sh
set -e

# Fails unless every bulk operation beats a loop over the elements, at every width, on short and
# long arrays, whatever the values are like, and then on a billion 19-bit numbers. Searches also have
# to win wherever they start, and wherever their match is. Run it from the project's top, on a quiet
# machine with 15 GB free.
mkdir -p tmp
stet build bench/main.stet -o tmp/bench
status=0
for size in 500 5000 1000000; do
  for shape in level rising falling mixed zeros; do
    for width in $(seq 1 64); do tmp/bench "$size" "$width" "$shape" || status=1; done
  done
done

stet build bench/near.stet -o tmp/near
for width in 1 2 8 13 19 32 33 47 58 64; do
  for cores in 1 4; do STET_CORES=$cores tmp/near "$width" || status=1; done
done

tmp/bench 1000000000 19
exit "$status"
