#!/bin/sh
set -e

# Needs 1.5 GB of memory, and Linux's figures for a process.
if [ ! -r /proc/self/status ]; then
  echo "this system doesn't report a process's memory as Linux does" > "$SKIP_FILE"
  exit 0
fi

mkdir -p tmp
stet build bench/wrong_values.stet -o tmp/wrong_values
export STET_CORES=4
for case in one ten signed good; do tmp/wrong_values "$case"; done
