#!/bin/sh
# Runs the catalog's load on a heap of 50 MiB, which is large enough to use every core and to read
# ahead. The answers mustn't depend on the cores. The expected ones are from the first collector,
# which copied one object at a time into a second space, except for the counts of lines. Those are
# this collector's own, and change with the order of the layout.
set -e
folder=$(mktemp -d)
trap 'rm -r "$folder"' EXIT
stet build bench/broadcast.stet -o "$folder/broadcast"
for cores in 1 4; do
  STET_CORES=$cores "$folder/broadcast" 4000 > "$folder/answers"
  diff test/broadcast.expected "$folder/answers"
done
