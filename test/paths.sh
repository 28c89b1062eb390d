#!/bin/sh
# For each kind of path with no table at it, a dry run has to end as the real run does.
set -eu

printf 'buckets 2\ncluster a\na\n' > plan
failed=0

make_tree() {
  rm -rf top
  mkdir -p top/folder
  echo > top/file
  ln -s folder top/to-folder
  ln -s lost top/to-lost
  ln -s folder/table top/into-folder
  ln -s lost/table top/into-lost
  ln -s into-folder top/twice-into-folder
  ln -s into-lost top/twice-into-lost
  ln -s ../table top/folder/up
}

# Takes the exit code that both runs should have, and then the paths.
expect_both() {
  expected=$1
  shift
  for path in "$@"; do
    make_tree
    ls -AR top > before
    dry=0 real=0
    "$PROGRAM" plan "$path" --dry-run > dry.out 2> dry.err || dry=$?
    ls -AR top | diff before -
    "$PROGRAM" plan "$path" > real.out 2> real.err || real=$?
    if [ "$dry $real" != "$expected $expected" ]; then
      echo "$path: expected $expected, but the dry run gave $dry and the real one $real"
      failed=1
    elif [ "$expected" != 0 ]; then
      diff dry.out /dev/null
      grep -qF "splits: $(echo "$path" | sed 's|/\./|/|'): " dry.err  # Messages leave out a /./
      [ "$(tail -n 1 dry.err)" = "$(tail -n 1 real.err)" ]
    fi
  done
}

for top in top ./top top/. "$PWD/top"; do
  expect_both 0 "$top/table" "$top/folder/table" "$top/folder//table" "$top/folder/../table"
  expect_both 0 "$top/to-folder/table" "$top/into-folder" "$top/twice-into-folder" "$top/folder/up"
  expect_both 2 "$top/lost/table" "$top/lost/lost/table" "$top/folder/lost/table"
  expect_both 2 "$top/lost/../table" "$top/file/table" "$top/lost/" "$top/lost/." "$top/lost/.."
  expect_both 2 "$top/to-lost/table" "$top/into-lost" "$top/twice-into-lost"
done

exit $failed
