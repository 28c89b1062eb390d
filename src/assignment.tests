type Cluster = Int where 0 <= it <= 3

fn changes(previous: [Size?], owners: [Size]) -> Int {
  var changed = 0
  for bucket, owner in owners {
    if previous[bucket] != owner { changed += 1 }
  }

  changed
}

test "a first table is laid out in runs" {
  expect assign([none, none, none, none], [1, 0, 3]) == [0, 2, 2, 2]
}

test "a cluster keeps its lowest buckets, and only its surplus moves" {
  expect assign([1, 0, 1, 0, 1, none], [2, 1, 3]) == [1, 0, 2, 0, 2, 2]
}

test "the same counts move nothing" { expect assign([2, 0, 1, 0], [2, 1, 1]) == [2, 0, 1, 0] }

// Each pair is a bucket's previous owner, and its owner in a rival table.
test "no table with the same counts moves fewer buckets" (buckets: List<(Cluster?, Cluster)>) {
  var previous = List<Size?>(), rival = List<Size>(), counts = List<Size>.filled(4, 0)
  for (was, now) in buckets {
    previous.push(was.map(cluster => Size(cluster)))
    rival.push(now)
    counts[now] += 1
  }

  owners = assign(previous, counts)
  expect owners.sorted() == rival.sorted()
  expect changes(previous, owners) <= changes(previous, rival)
}
