#!/bin/sh
set -e

mkdir -p tmp
stet build bench/near.stet -o tmp/near
STET_CORES=4 tmp/near
STET_CORES=1 tmp/near
