#!/bin/sh
set -e

# Needs 8 GB of memory, and Linux's figures for a process.
if [ ! -r /proc/self/status ]; then
  echo "this system doesn't report a process's memory as Linux does" > "$SKIP_FILE"
  exit 0
fi

mkdir -p tmp
stet build checks/memory.stet -o tmp/memory
STET_CORES=4 tmp/memory change 100000000  # One segment.
STET_CORES=4 tmp/memory change 500000000  # Four of them.
STET_CORES=4 tmp/memory truncate 100000000
STET_CORES=4 tmp/memory truncate 500000000
STET_CORES=4 tmp/memory save 1000000000

# The numbers are the size of both arrays, the width that's saved, and the column's width.
STET_CORES=4 tmp/memory append 100000000 19 19
STET_CORES=4 tmp/memory append 100000000 64 19
STET_CORES=4 tmp/memory append 100000000 1 64

# The numbers are the column's size, the values added, the column's width, and the bits that the
# first and the last of those values need.
STET_CORES=4 tmp/memory widen 100000000 100000000 19 20 20
STET_CORES=4 tmp/memory widen 1000000000 1000000 19 20 24
STET_CORES=4 tmp/memory widen 120000000 150000000 1 2 64
STET_CORES=4 tmp/memory widen 1000 12000000 32 33 64

stet build checks/moves.stet -o tmp/moves
STET_CORES=4 tmp/moves remove_and_copy_back

# The numbers are a width, and how many of a billion values are removed.
for cores in 1 4; do
  STET_CORES=$cores tmp/moves remove 64 256
  STET_CORES=$cores tmp/moves remove 19 800
done

for width in 1 5 19 33 64; do STET_CORES=4 tmp/moves distances "$width"; done
