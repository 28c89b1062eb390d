#!/bin/sh
# Previews, saves and then replaces a table with as many buckets as a plan may have.
set -eu

printf 'buckets 16777216\ncluster a cap 20000000 buckets\na\n' > plan
"$PROGRAM" plan table --dry-run > report
diff - report <<'END'
cluster  share   buckets  before     change
a         100%  16777216       0  +16777216

a: 16777216 buckets
  Line 3 sends it 100%

There's no previous table, so every bucket is new.

Dry run: nothing was written.
END

"$PROGRAM" plan table > report
[ "$(tail -n 1 table)" = '16777215 a' ]

printf 'buckets 16777216\ncluster a\ncluster b\nsplit\n 1 a\n 1 b\n' > plan
"$PROGRAM" plan table > report
grep -qF 'a -> b: 8388608 buckets (8388608-16777215)' report
[ "$(grep -c ' b$' table)" = 8388608 ]

printf 'buckets 16777216\ncluster a leaving\ncluster b\nb\n' > plan
code=0
"$PROGRAM" plan table --step 12.5% > report || code=$?
[ "$code" = 4 ]
grep -qF 'Still to move: 6291456 buckets (37.5%), in 3 more steps.' report
[ "$(grep -c ' a$' table)" = 6291456 ]

# Many long ranges overlap. Together they keep all but the lowest 1,000 of a's buckets.
awk 'BEGIN { for (i = 100999; i >= 1000; i--) print "keep " i "-16777215" }' > plan
printf 'buckets 16777216\ncluster a\ncluster b\nsplit\n 1 a\n 3 b\n' >> plan
"$PROGRAM" plan table > report
grep -qF 'a -> b: 2097152 buckets (0-999, 4195304-6291455)' report
grep -qF 'Kept, but moved: 2096152 buckets (4195304-6291455)' report
