#!/bin/sh
# Times plans whose regions share capped clusters, so that exact shares are very long.
# Each takes a second or two, and the limit leaves room for a slow machine.
set -eu

# The arguments are the numbers of clusters and regions, how many of the clusters each region uses,
# and the kind of rule that a region is.
write_plan() {
  awk -v clusters="$1" -v regions="$2" -v used="$3" -v kind="$4" '
    function below(n) { seed = seed * 16807 % 2147483647; return seed % n }
    BEGIN {
      seed = 1
      print "buckets 65536"
      even = int(65536 / clusters)
      for (i = 0; i < clusters; i++)
        print "cluster c" i, "cap", int(even / 2) + below(even), "buckets"
      print "cluster overflow\nfallback\n split"
      for (region = 0; region < regions; region++) {
        print "  " 1 + below(1000), (kind == "split" ? "split" : "fallback")
        first = below(clusters)
        if (kind == "home") print "   c" first "\n   split"
        for (i = 0; i < used; i++)
          print "    " (kind == "list" ? "" : 1 + below(100)), "c" (first + i * 7) % clusters
      }
      print " overflow"
    }' > plan
}

expect_quick() {
  write_plan "$@"
  timeout 20 "$PROGRAM" plan table > report || { echo "$*: exit code $?"; failed=1; return; }
  [ "$(wc -l < table)" -eq 65536 ]
}

failed=0
expect_quick 90 30 90 split  # Every region uses every cluster.
expect_quick 150 150 8 split  # Many regions use a few each.
expect_quick 90 30 90 home  # Each has a cluster of its own, and then spills to all of them.
expect_quick 200 1000 10 list  # Each tries its clusters in order.
exit $failed
