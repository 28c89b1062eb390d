#!/bin/sh
# Tests the files and exit codes of the built program, $PROGRAM. It runs in an empty folder.
set -eu

# Runs the program, saves what it prints in the files out and err, and checks its exit code.
expect_exit() {
  expected_code=$1
  shift
  code=0
  "$PROGRAM" "$@" > out 2> err || code=$?
  if [ "$code" != "$expected_code" ]; then
    echo "$*: expected exit code $expected_code, but got $code: $(cat err)"
    exit 1
  fi
}

write_plan() {
  printf 'buckets 3\ncluster a %s\ncluster b %s\nfallback\n  a\n  b\n' "$1" "$2" > plan
}

mkdir live
write_plan 'cap 2 buckets' ''
expect_exit 0 plan live/table
printf '0 a\n1 a\n2 b\n' | diff - live/table

write_plan drained 'cap 99%'
expect_exit 1 plan live/table
write_plan drained ''
expect_exit 0 plan live/table --dry-run
printf '0 a\n1 a\n2 b\n' | diff - live/table

expect_exit 0 plan live/table
printf '0 b\n1 b\n2 b\n' | diff - live/table
[ "$(ls -A live)" = table ]

write_plan '' drained
expect_exit 0 plan named
mv out named.out
cat plan | expect_exit 0 /dev/stdin piped
diff named.out out
expect_exit 0 /dev/stdin redirected < plan
printf '0 a\n1 a\n2 a\n' | diff - piped
diff piped redirected

printf 'buckets 1000000000000\ncluster a\na\n' > zeros
expect_exit 2 zeros live/new
grep -q 'zeros:1: .*16777216' err
[ ! -s out ]
[ "$(ls -A live)" = table ]

expect_exit 2 missing live/table
expect_exit 2 plan missing/table
expect_exit 2 plan live
expect_exit 2 plan live --dry-run
expect_exit 0 --help
grep -q usage out
