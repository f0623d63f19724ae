#!/bin/sh
set -e

# Needs 2.5 GB of memory, and Linux's figures for a process.
if [ ! -r /proc/self/status ]; then
  echo "this system doesn't report a process's memory as Linux does" > "$SKIP_FILE"
  exit 0
fi

mkdir -p tmp
stet build checks/wrong_values.stet -o tmp/wrong_values
export STET_CORES=4
tmp/wrong_values first_value_wrong
tmp/wrong_values ten_values_wrong
tmp/wrong_values ten_signed_values_wrong
tmp/wrong_values first_value_wide
tmp/wrong_values wrong_throughout

for kind in damaged good; do
  for seed in $(seq 1 12); do tmp/wrong_values drawn "$seed" "$kind"; done
  for width in 1 2; do tmp/wrong_values segments "$width" "$kind"; done
done
