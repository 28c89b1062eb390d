#!/bin/sh
# Times plans whose regions all share the same capped clusters, so that exact shares are very long.
# Each takes a second or two, and the limit leaves room for a slow machine.
set -eu

# The arguments are the numbers of clusters and regions.
write_plan() {
  awk -v clusters="$1" -v regions="$2" '
    function below(n) { seed = seed * 16807 % 2147483647; return seed % n }
    BEGIN {
      seed = 1
      print "buckets 65536"
      even = int(65536 / clusters)
      for (i = 0; i < clusters; i++) print "cluster c" i, "cap", int(even / 2) + below(even), "buckets"
      print "cluster overflow\nfallback\n split"
      for (region = 0; region < regions; region++) {
        print "  " 1 + below(1000), "split"
        for (i = 0; i < clusters; i++) print "   " 1 + below(100), "c" i
      }
      print " overflow"
    }' > plan
}

expect_quick() {
  write_plan "$@"
  timeout 20 "$PROGRAM" plan table > report || { echo "$*: exit code $?"; exit 1; }
  [ "$(wc -l < table)" -eq 65536 ]
}

expect_quick 90 30
