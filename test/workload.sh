#!/bin/sh
set -e

# Runs a third of bench/workload.stet, which still takes three segments. `stet test` runs parts in
# order, so this is where the cores really work on one array at the same time. The answers are those
# of the first version of this package, which had one list of words and used one thread.
mkdir -p tmp
stet build bench/workload.stet -o tmp/workload
STET_CORES=4 tmp/workload 3 > tmp/workload.out
diff - tmp/workload.out <<END
1 bits: 4166680 bytes, digest dbcab409e00cd57c
7 bits: 29166680 bytes, digest e3022aef92bcc630
12 bits: 50000008 bytes, digest f6fc9daa3114bb66
33 bits: 137500008 bytes, digest 80aedd55fb7f7e72
60 bits: 250000008 bytes, digest 7721466d972df1bb
19 bits: 791666680 bytes, digest 3aa2ee899b0ac9e7
6 columns
END
