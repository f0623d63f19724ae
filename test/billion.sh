#!/bin/sh
set -e

# Needs 2.5 GB of memory. The program is built first, since it's several times slower unoptimized.
mkdir -p tmp
stet build checks/billion.stet -o tmp/billion
tmp/billion
