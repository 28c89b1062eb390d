// Gives each bucket an owner, and moves as few as the new counts allow.
//
// A cluster is its position in `counts`. A bucket's previous owner is none if there was no table,
// or if that cluster has left the plan.

// How many buckets `cluster` had.
pub spec fn held(previous: [Size?], cluster: Int) -> Int {
  previous.count(owner => owner is some(each) and each == cluster)
}

// How many buckets `cluster` has.
pub spec fn owned(owners: [Size], cluster: Int) -> Int { owners.count(owner => owner == cluster) }

// How many buckets have changed owner.
pub spec fn moved(previous: [Size?], owners: [Size]) -> Int {
  if previous.size == 0 or owners.size == 0 { return 0 }
  (was, now) = (previous.size - 1, owners.size - 1)
  moved(previous[..was], owners[..now]) + Int(previous[was] != owners[now])
}

// Says that `owners` is a table of this size, in which every cluster has exactly its count.
pub spec fn has_counts(owners: [Size], size: Int, counts: [Size]) -> Bool {
  owners.size == size
    and (every owner in owners { owner < counts.size })
    and (every cluster, count in counts { owned(owners, cluster) == count })
}

// Says that no table with these counts is closer to `previous` than `owners` is.
pub spec fn moves_fewest(previous: [Size?], owners: [Size], counts: [Size]) -> Bool {
  every rival: List<Size> {
    if has_counts(rival, previous.size, counts) {
      moved(previous, owners) <= moved(previous, rival)
    }
  }
}

// Says that `gains` is how many more buckets each cluster gets than it had.
pub spec fn are_gains(previous: [Size?], counts: [Size], gains: [Size]) -> Bool {
  gains.size == counts.size
    and every cluster, gain in gains { gain == max(counts[cluster] - held(previous, cluster), 0) }
}

// Says that a cluster which loses a kept bucket ends with nothing but kept buckets that it had.
pub spec fn moves_kept_last(previous: [Size?], is_kept: [Bool], owners: [Size]) -> Bool {
  previous.size == is_kept.size == owners.size and every bucket, was in previous {
    if is_kept[bucket] and was != owners[bucket] {
      every other, now in owners {
        if was == now { is_kept[other] and previous[other] == now }
      }
    }
  }
}

// `is_kept` marks the buckets that a cluster gives up last.
pub fn assign(previous: [Size?], is_kept: [Bool], counts: [Size]) -> List<Size> {
  require counts.sum() == previous.size and is_kept.size == previous.size
  claim has_counts(result, previous.size, counts)
  claim moves_fewest(previous, result, counts)
  claim moves_kept_last(previous, is_kept, result)
  claim every gains: List<Size> {
    if are_gains(previous, counts, gains) { moved(previous, result) <= gains.sum() }
  }

  var wanted = copy counts
  staying = choose_staying(previous, is_kept, edit wanted)
  owners = fill_gaps(staying, wanted)

  // Only the gaps move. There are as many as the clusters still want, and any rival moves those
  // too.
  proof only_gaps_move(previous, staying, owners)
  prove every rival: List<Size> {
    if has_counts(rival, previous.size, counts) { wanted.sum() <= moved(previous, rival) }
  } by {
    if has_counts(rival, previous.size, counts) { gains_are_moves(previous, rival, wanted) }
  }

  owners
}

spec fn gaps(staying: [Size?]) -> Int { staying.count(owner => owner is none) }

// How many buckets `cluster` had that are kept, or that aren't if `kept` is false.
spec fn held_of_kind(previous: [Size?], is_kept: [Bool], kept: Bool, cluster: Int) -> Int {
  claim result >= 0

  if previous.size == 0 or is_kept.size == 0 { return 0 }
  (was, mark) = (previous.size - 1, is_kept.size - 1)
  held_of_kind(previous[..was], is_kept[..mark], kept, cluster)
    + Int(is_kept[mark] == kept and previous[was] is some(owner) and owner == cluster)
}

// Leaves each cluster as many of its buckets as it wants: first those that are kept, and then the
// others. Takes them off `wanted`, and leaves a gap for every other bucket.
fn choose_staying(previous: [Size?], is_kept: [Bool], edit wanted: List<Size>) -> List<Size?> {
  proved require is_kept.size == previous.size
  claim result.size == previous.size and wanted.size == old wanted.size
  claim every bucket, owner in result {
    if owner is some(cluster) { previous[bucket] == cluster and cluster < wanted.size }
  }

  claim every cluster, count in wanted {
    count == max((old wanted)[cluster] - held(previous, cluster), 0)
      and count + held(result, cluster) == (old wanted)[cluster]
  }

  claim wanted.sum() + previous.size - gaps(result) == (old wanted).sum()

  // A cluster that loses a kept bucket wants no more, and has none left that isn't kept.
  claim every bucket, owner in previous {
    if is_kept[bucket] and result[bucket] is none and owner is some(cluster) {
      cluster < wanted.size
        and wanted[cluster] == 0
        and every other, stays in result { is_kept[other] or stays != cluster }
    }
  }

  proof kinds_add_up(previous, is_kept)
  var staying = List<Size?>.filled(previous.size, none)
  let_stay(previous, is_kept, edit staying, edit wanted, kept: true)
  let_stay(previous, is_kept, edit staying, edit wanted, kept: false)
  staying
}

// Says that a bucket stays only with its owner, if that wanted one at the start, and leaves only if
// its owner wants no more.
spec fn is_settled(owner: Size?, stays: Size?, at_start: [Size], wanted: [Size]) -> Bool {
  cluster = owner else return stays is none
  cluster < wanted.size == at_start.size
    and if stays is none {
      wanted[cluster] == 0
    } else {
      stays == cluster and at_start[cluster] > 0
    }
}

// Goes up through the buckets of one kind, and lets each stay if its cluster still wants one.
fn let_stay(
  previous: [Size?],
  is_kept: [Bool],
  edit staying: List<Size?>,
  edit wanted: List<Size>,
  kept: Bool,
) {
  proved require previous.size == is_kept.size == staying.size
  proved require every bucket, owner in staying { owner is none or is_kept[bucket] != kept }
  claim staying.size == previous.size and wanted.size == old wanted.size
  claim every bucket, owner in staying {
    if is_kept[bucket] == kept {
      is_settled(previous[bucket], owner, old wanted, wanted)
    } else {
      owner == (old staying)[bucket]
    }
  }

  claim every cluster, count in wanted {
    count == max((old wanted)[cluster] - held_of_kind(previous, is_kept, kept, cluster), 0)
      and count + held(staying, cluster) == (old wanted)[cluster] + held(old staying, cluster)
  }

  claim wanted.sum() - gaps(staying) == (old wanted).sum() - gaps(old staying)

  for bucket, owner in previous {
    invariant every cluster, count in wanted {
      count == max(
        (old wanted)[cluster] - held_of_kind(previous[..bucket], is_kept[..bucket], kept, cluster),
        0,
      ) and count + held(staying, cluster) == (old wanted)[cluster] + held(old staying, cluster)
    }

    if is_kept[bucket] == kept and owner is some(cluster) and wanted[cluster] > 0 {
      wanted[cluster] -= 1
      staying[bucket] = cluster
    }
  }
}

// Hands out the gaps in order, to the clusters that still want buckets.
fn fill_gaps(staying: [Size?], wanted: [Size]) -> List<Size> {
  proved require wanted.sum() == gaps(staying)
  claim result.size == staying.size
  claim every bucket, owner in result {
    if staying[bucket] is some(cluster) {
      owner == cluster
    } else {
      owner < wanted.size and wanted[owner] > 0
    }
  }

  claim every cluster, count in wanted { owned(result, cluster) == held(staying, cluster) + count }

  var owners = List<Size>(), left = copy wanted, next: Size = 0
  for bucket, owner in staying {
    invariant every cluster, count in left {
      owned(owners, cluster) + count == held(staying[..bucket], cluster) + wanted[cluster]
    }

    invariant left.sum() + gaps(staying[..bucket]) == wanted.sum()

    if owner is some(cluster) {
      owners.push(cluster)
    } else {
      while left[next] == 0 { next += 1 }
      left[next] -= 1
      owners.push(next)
    }
  }

  owners
}

proof fn kinds_add_up(previous: [Size?], is_kept: [Bool]) {
  require previous.size == is_kept.size
  claim every cluster: Int {
    held(previous, cluster)
      == held_of_kind(previous, is_kept, true, cluster)
        + held_of_kind(previous, is_kept, false, cluster)
  }

  if previous.size > 0 {
    last = previous.size - 1
    kinds_add_up(previous[..last], is_kept[..last])
  }
}

proof fn only_gaps_move(previous: [Size?], staying: [Size?], owners: [Size]) {
  require previous.size == staying.size == owners.size
  require every bucket, owner in staying { owner is none or previous[bucket] == owners[bucket] }
  claim moved(previous, owners) <= gaps(staying)

  if staying.size > 0 {
    last = staying.size - 1
    only_gaps_move(previous[..last], staying[..last], owners[..last])
  }
}

// Every bucket that a cluster gains has changed owner. `gains` says how many each gains at least.
proof fn gains_are_moves(previous: [Size?], owners: [Size], gains: [Size]) {
  decreases owners.size
  require previous.size == owners.size
  require every cluster, gain in gains {
    gain == 0 or gain <= owned(owners, cluster) - held(previous, cluster)
  }

  claim gains.sum() <= moved(previous, owners)

  if owners.size > 0 {
    last = owners.size - 1
    owner = owners[last]
    if previous[last] != owner and owner < gains.size and gains[owner] > 0 {
      gains_are_moves(previous[..last], owners[..last], gains.with_item_at(owner, gains[owner] - 1))
    } else {
      gains_are_moves(previous[..last], owners[..last], gains)
    }
  }
}
