#!/bin/sh
set -e

# Needs 1.5 GB of memory.
mkdir -p tmp
stet build checks/every_width.stet -o tmp/every_width
STET_CORES=4 tmp/every_width
