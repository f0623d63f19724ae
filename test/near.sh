#!/bin/sh
set -e

# Needs 1.2 GB of memory.
mkdir -p tmp
stet build bench/near.stet -o tmp/near
STET_CORES=4 tmp/near
STET_CORES=1 tmp/near
