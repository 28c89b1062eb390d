#!/bin/sh
# Overlaps real runs on the largest table. A run is stopped for a while to choose the order of turns.
set -eu

printf 'buckets 16777216\ncluster a\ncluster b\nsplit\n 1 a\n 1 b\n' > even
sed 's/cluster a/& drained/' even > drain
mkdir live
holder='' waiter='' drainer=''
trap 'kill -KILL $holder $waiter $drainer 2> /dev/null || true' EXIT

expect_exit() {
  code=0
  wait "$2" || code=$?
  [ "$code" = "$1" ] || { echo "expected exit code $1, but got $code"; exit 1; }
}

# Starts an even split, and stops it in its turn, which is while it has a draft beside the table.
hold_turn() {
  "$PROGRAM" even live/table > /dev/null &
  holder=$!
  timeout 20 sh -c 'until ls -A live | grep -qvx table; do sleep 0.01; done'
  sleep 0.05
  kill -STOP $holder
}

start_drain() {
  "$PROGRAM" drain live/table > /dev/null &
  drainer=$!
}

expect_drained() {
  [ "$(grep -c ' b$' live/table)" = 16777216 ] || { echo "the drain was undone"; exit 1; }
  [ "$(ls -A live)" = table ]
}

echo "A run that has waited longer gets its turn after the drain."
hold_turn
"$PROGRAM" even live/table > out 2> err &
waiter=$!
sleep 1
kill -STOP $waiter
start_drain
kill -CONT $holder
expect_exit 0 $holder
expect_exit 0 $drainer
kill -CONT $waiter
expect_exit 5 $waiter
expect_drained
[ ! -s out ]
grep -qF 'started later' err

echo "A killed run doesn't hold up the drain, whether it had its turn or was waiting."
hold_turn
"$PROGRAM" even live/table > /dev/null &
waiter=$!
start_drain
sleep 0.2
kill -KILL $waiter $holder
expect_exit 0 $drainer
expect_drained

echo "A run starts once it has read its pipe, so this one is later than the drain."
mkfifo pipe
"$PROGRAM" pipe live/table > /dev/null &
waiter=$!
{ "$PROGRAM" drain live/table > /dev/null; cat even; } > pipe
expect_exit 0 $waiter
[ "$(grep -c ' a$' live/table)" = 8388608 ]
trap - EXIT
