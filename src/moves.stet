// Compares two tables of the same size, by their clusters' names.
import ./bucket_table { BucketTable }

// The buckets that went from one cluster to another.
pub data Move { from: Text, to: Text, buckets: List<Size> }

// Returns the moves in the order of their first buckets.
pub fn between(previous: BucketTable, next: BucketTable) -> List<Move> {
  require previous.owners.size == next.owners.size

  var by_pair = Map<(Size, Size), Move>()
  for bucket, is_now in next.owners {
    was = previous.owners[bucket]
    from = previous.names[was]
    to = next.names[is_now]
    if from == to { continue }
    by_pair
      .get_or_insert_by((was, is_now), () => Move { from, to, buckets: [] }).buckets
      .push(bucket)
  }

  by_pair.values()
}

// Writes rising numbers as in "0-3, 7, 9-10".
pub fn as_ranges(buckets: [Size]) -> Text {
  var ranges = List<Text>(), start = 0
  for at, bucket in buckets {
    if buckets.get(at + 1) == bucket + 1 { continue }
    ranges.push(if start == at { "{bucket}" } else { "{buckets[start]}-{bucket}" })
    start = at + 1
  }

  ranges.join(", ")
}

expect as_ranges([0, 1, 2, 3, 7, 9, 10]) == "0-3, 7, 9-10"

test "moves are grouped by their two clusters" {
  previous = BucketTable { names: ["b", "gone", "a"], owners: [0, 1, 2, 0, 0] }
  next = BucketTable { names: ["a", "b"], owners: [0, 1, 0, 1, 0] }
  expect between(previous, next)
    == [Move { from: "b", to: "a", buckets: [0, 4] }, Move { from: "gone", to: "b", buckets: [1] }]
}
