#!/bin/sh
# The benchmark's whole load has to give the checksums that it gave before the pool was tuned.
set -e
mkdir -p tmp/life
trap 'rm -r tmp/life' EXIT

stet build bench/life.stet -o tmp/life/main
tmp/life/main > tmp/life/output
diff - tmp/life/output <<CHECKSUMS
append: 140594232
edit: 17097058313065
append and pop: 50000197234280
read in order: 11097220226308289660
read at random: 10203224601425801301
read frozen in order: 11097220226308289660
read frozen at random: 4837941560396495722
grow in rounds: 256000000
cut down: 28776136
read the short lists: 16731013012729382724
CHECKSUMS
