#!/bin/sh
# Takes a full store through a trial and a fallback in optimized code, and then through batches.
# The benchmark checks each record.
set -e
stet build bench/main.stet -o tmp/bench

# Prints what the fallback read, wrote and erased.
fallback_cost() {
  tmp/bench "$1" "$2" > tmp/bench.txt || exit 1
  awk '/^fall back/ { print $4, $5, $6 }' tmp/bench.txt
}

small=$(fallback_cost 6500 5000)
large=$(fallback_cost 1300000 5000)
test -n "$small"
test "$small" = "$large"

# This trial is long enough to be compacted many times.
tmp/bench 100000 1000000
