#!/bin/sh
# Drains a region in a plan of a million buckets and 500 capped clusters, which its regions share.
set -eu

write_plan() {
  awk -v drained="$1" 'BEGIN {
    print "buckets 1000000"
    for (i = 0; i < 500; i++)
      print "cluster c" i, "cap", 1000 + i * 7919 % 2000, "buckets", (i < drained ? "drained" : "")
    print "cluster overflow\nfallback\n split"
    for (region = 0; region < 20; region++) {
      print "  " 50 + region, "split"
      for (site = 0; site < 27; site++)
        print "   " 1 + (region * 131 + site * 37) % 997, "c" (region * 25 + site) % 500
    }
    print " overflow"
  }' > plan
}

write_plan 0
"$PROGRAM" plan table > report
cp table previous
write_plan 25
"$PROGRAM" plan table > report

paste previous table | awk '
  NR == FNR { if ($3 == "cap") limit[$2] = ($6 == "drained" ? 0 : $4); next }
  $3 != FNR - 1 || NF != 4 { print "bad line " FNR; bad = 1 }
  { before[$2]++; after[$4]++; moved += ($2 != $4) }
  END {
    for (name in after) {
      if (name in limit && after[name] > limit[name]) { print name " is over its limit"; bad = 1 }
      if (after[name] > before[name]) needed += after[name] - before[name]
    }
    print FNR " buckets, " moved " moved, " needed " needed to"
    exit (bad || FNR != 1000000 || moved != needed || moved == 0)
  }
' plan -
