// The code knows a cluster by its position in the plan, and the promises know it by its name. These
// lemmas carry facts from one to the other.
part of compiler

// Says that `owners` has the name of the cluster at each position in `ids`.
spec fn is_named(clusters: [Cluster], ids: [Size], owners: [[u8]]) -> Bool {
  ids.size == owners.size
    and every bucket, id in ids { id < clusters.size and owners[bucket] == clusters[id].name }
}

proof fn counts_agree(clusters: [Cluster], ids: [Size], owners: [[u8]], id: Int) {
  decreases ids.size
  require plan.has_good_names(clusters), is_named(clusters, ids, owners), 0 <= id < clusters.size
  claim owners.count_of(clusters[id].name) == owned(ids, id)

  if ids.size > 0 {
    last = ids.size - 1
    counts_agree(clusters, ids[..last], owners[..last], id)
  }
}

spec fn are_allowed(input: Plan, counts: [Size]) -> Bool {
  counts.size == input.clusters.size
    and every id, cluster in input.clusters { cluster.allows_in_step(counts[id], input.buckets) }
}

proof fn counts_by_name(input: Plan, ids: [Size], owners: [[u8]], counts: [Size]) {
  require is_named(input.clusters, ids, owners)
  require has_counts(ids, input.buckets, counts), are_allowed(input, counts)
  claim every id, cluster in input.clusters { owners.count_of(cluster.name) == counts[id] }
  claim promises.covers_every_bucket(input, owners)
  claim promises.avoids_drained(input, owners) and promises.obeys_caps(input, owners)
}

proof fn moves_agree(
  clusters: [Cluster],
  was: [Size?],
  before: [[u8]],
  ids: [Size],
  after: [[u8]],
) {
  decreases ids.size
  require is_matched(clusters, was, before), is_named(clusters, ids, after), was.size == ids.size
  claim promises.changes(before, after) == assignment.moved(was, ids)

  if ids.size > 0 {
    last = ids.size - 1
    moves_agree(clusters, was[..last], before[..last], ids[..last], after[..last])
  }
}

spec fn positions(clusters: [Cluster], owners: [[u8]]) -> List<Size> {
  owners.map(owner => Size.of(clusters.find_where(cluster => cluster.name == owner) else 0) else 0)
}

// Each rival table of names is also one of positions, with the same counts and the same moves.
proof fn fewest_by_name(
  input: Plan,
  was: [Size?],
  before: [[u8]],
  ids: [Size],
  after: [[u8]],
  counts: [Size],
) {
  require is_matched(input.clusters, was, before), is_named(input.clusters, ids, after)
  require counts.size == input.clusters.size, has_counts(ids, was.size, counts)
  require assignment.moves_fewest(was, ids, counts)
  claim promises.moves_fewest(before, after)

  clusters = input.clusters
  moves_agree(clusters, was, before, ids, after)
  prove every rival: List<List<u8>> {
    if is_permutation(rival, after) {
      promises.changes(before, after) <= promises.changes(before, rival)
    }
  } by {
    rival_ids = positions(clusters, rival)
    prove every id, count in counts { owned(rival_ids, id) == count } by {
      counts_agree(clusters, ids, after, id)
      counts_agree(clusters, rival_ids, rival, id)  // Both tables have this name as often.
    }

    prove has_counts(rival_ids, was.size, counts)         // So the rival has the same counts.
    moves_agree(clusters, was, before, rival_ids, rival)  // So `assign`'s claim covers this rival.
  }
}

proof fn held_by_name(clusters: [Cluster], was: [Size?], before: [[u8]]) {
  decreases was.size
  require is_matched(clusters, was, before)
  claim every id, cluster in clusters { before.count_of(cluster.name) == assignment.held(was, id) }

  if was.size > 0 {
    held_by_name(clusters, was[..was.size - 1], before[..was.size - 1])
  }
}

proof fn forced_by_name(input: Plan, before: [[u8]], unforced: [Size]) {
  require unforced.size == input.clusters.size
  require every id, cluster in input.clusters {
    unforced[id] == cluster.unforced(before.count_of(cluster.name), input.buckets)
  }

  claim promises.forced_moves(input, before) == before.size - unforced.sum()
}

// A cluster is only forced down as far as its limit, and its goal is within that. So a count that's
// between what's unforced and the goal hasn't gone past the share, or away from it.
proof fn steps_toward(
  input: Plan,
  shares: [Fraction],
  holdings: [Holding],
  goal: [Size],
  counts: [Size],
) {
  require input.clusters.size == shares.size == holdings.size == goal.size == counts.size
  require every id, cluster in input.clusters {
    unforced = cluster.unforced(holdings[id].held, input.buckets)
    shares[id].is_near(goal[id])
      and goal[id] <= cluster.goal_limit(input.buckets)
      and min(unforced, goal[id]) <= counts[id] <= max(unforced, goal[id])
  }

  claim every id, share in shares { promises.approaches(share, holdings[id].held, counts[id]) }
}
