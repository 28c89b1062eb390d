type Cluster = Int where 0 <= it <= 3

fn only(kept: [Int], size: Size) -> List<Bool> { List.filled_by(size, bucket => kept.has(bucket)) }

fn changes(previous: [Size?], owners: [Size]) -> Int {
  var changed = 0
  for bucket, owner in owners {
    if previous[bucket] != owner { changed += 1 }
  }

  changed
}

test "a first table is laid out in runs" {
  expect assign([none, none, none, none], only([], 4), [1, 0, 3]) == [0, 2, 2, 2]
}

test "a cluster's lowest buckets stay, and only its surplus moves" {
  expect assign([1, 0, 1, 0, 1, none], only([], 6), [2, 1, 3]) == [1, 0, 2, 0, 2, 2]
}

test "the same counts move nothing" {
  expect assign([2, 0, 1, 0], only([], 4), [2, 1, 1]) == [2, 0, 1, 0]
}

test "a cluster gives up its highest buckets that aren't kept, and then its highest kept ones" {
  (count, owners) = each(
    (4, [0, 0, 0, 1, 0]),
    (3, [0, 0, 1, 1, 0]),
    (2, [1, 0, 1, 1, 0]),
    (1, [1, 0, 1, 1, 1]),
    (0, [1, 1, 1, 1, 1]),
  )
  expect assign([0, 0, 0, 0, 0], only([1, 4], 5), [count, 5 - count]) == owners
}

// Each item is a bucket's previous owner, whether it's kept, and its owner in a rival table.
test "no table with the same counts moves fewer buckets" (
  buckets: List<(Cluster?, Bool, Cluster)>,
) {
  var previous = List<Size?>(), rival = List<Size>(), counts = List<Size>.filled(4, 0)
  for (was, _, now) in buckets {
    previous.push(was.map(cluster => Size(cluster)))
    rival.push(now)
    counts[now] += 1
  }

  owners = assign(previous, buckets.map(bucket => bucket.1), counts)
  expect owners.sorted() == rival.sorted()
  expect changes(previous, owners) <= changes(previous, rival)
}
