// The rules of NOTES.md, for claims to use.
//
// They speak of a table as a load balancer sees it, which is a name for each bucket. Apart from
// `flow.pour`, which gives the exact shares, they call none of the program's code, so that a slip
// there can't change what they mean.
import ./bucket_table
import ./flow
import ./fraction { Fraction }
import ./plan { Plan }
import ./step_size { StepSize }

// Rule 1: every bucket has exactly one destination, and it's a cluster of the plan.
pub spec fn covers_every_bucket(input: Plan, owners: [[u8]]) -> Bool {
  owners.size == input.buckets and every owner in owners {
    any cluster in input.clusters { cluster.name == owner }
  }
}

// Rule 2: a drained cluster gets no bucket.
pub spec fn avoids_drained(input: Plan, owners: [[u8]]) -> Bool {
  every cluster in input.clusters {
    if cluster.status is :drained { not owners.has(cluster.name) }
  }
}

// A leaving one gains none.
pub spec fn never_grows_leaving(input: Plan, before: [[u8]], after: [[u8]]) -> Bool {
  every cluster in input.clusters {
    if cluster.status is :leaving {
      after.count_of(cluster.name) <= before.count_of(cluster.name)
    }
  }
}

// And it has none once the goal is reached.
pub spec fn avoids_leaving(input: Plan, owners: [[u8]]) -> Bool {
  every cluster in input.clusters {
    if cluster.status is :leaving { not owners.has(cluster.name) }
  }
}

// Rule 3: no cluster gets more than its cap, not even by rounding.
pub spec fn obeys_caps(input: Plan, owners: [[u8]]) -> Bool {
  every cluster in input.clusters {
    if cluster.cap is some(cap) { cap.allows(owners.count_of(cluster.name), input.buckets) }
  }
}

// Rule 5: no table that gives each name as many buckets as `after` does is closer to `before`.
pub spec fn moves_fewest(before: [[u8]], after: [[u8]]) -> Bool {
  before.size == after.size and every rival: List<List<u8>> {
    if is_permutation(rival, after) { changes(before, after) <= changes(before, rival) }
  }
}

// How many buckets have changed owner, between two tables of the same size.
pub spec fn changes(before: [[u8]], after: [[u8]]) -> Int {
  claim 0 <= result <= after.size

  if before.size == 0 or after.size == 0 { return 0 }
  (was, now) = (before.size - 1, after.size - 1)
  changes(before[..was], after[..now]) + Int(before[was] != after[now])
}

// Rule 6: each cluster gets its exact share, rounded up or down to a whole bucket.
pub spec fn follows_shares(input: Plan, shares: [Fraction], owners: [[u8]]) -> Bool {
  shares.size == input.clusters.size
    and every id, cluster in input.clusters { shares[id].is_near(owners.count_of(cluster.name)) }
}

// Until then, a count lies between what it was and its share.
pub spec fn approaches_shares(
  input: Plan,
  shares: [Fraction],
  before: [[u8]],
  after: [[u8]],
) -> Bool {
  shares.size == input.clusters.size and every id, cluster in input.clusters {
    approaches(shares[id], before.count_of(cluster.name), after.count_of(cluster.name))
  }
}

pub spec fn approaches(share: Fraction, was: Int, now: Int) -> Bool {
  share.is_near(now) or if share.is_within(now) { now <= was } else { was <= now }
}

// Rule 9: no table is too large to build.
pub spec fn obeys_size_limit(input: Plan) -> Bool { input.buckets <= 16_777_216 }

// Rule 10: no step moves more buckets than the step or the forced moves, whichever is more.
pub spec fn obeys_step(input: Plan, step: StepSize, before: [[u8]], after: [[u8]]) -> Bool {
  moved = changes(before, after)
  step.allows(moved, input.buckets) or moved <= forced_moves(input, before)
}

// Every bucket is forced to move, apart from those that the plan lets stay for now.
pub spec fn forced_moves(input: Plan, before: [[u8]]) -> Int {
  before.size
    - input.clusters.sum(cluster => cluster.unforced(before.count_of(cluster.name), input.buckets))
}

// Rule 11: a kept bucket stays with its cluster, unless all that the cluster is left with are other
// kept buckets that it already had.
pub spec fn honors_keeps(input: Plan, before: [[u8]], after: [[u8]]) -> Bool {
  before.size == after.size and every bucket, was in before {
    if input.is_kept(bucket) and after[bucket] != was {
      every other, now in after {
        if now == was { input.is_kept(other) and before[other] == was }
      }
    }
  }
}

// Says that a file which holds `was`, or is missing if that's none, may be replaced by `text`.
// `is_finished` is whether the run says that it reached the goal. Only a step from a previous table
// may fall short.
pub spec fn may_replace(
  input: Plan,
  step: StepSize?,
  was: [u8]?,
  text: [u8],
  is_finished: Bool,
) -> Bool {
  after = bucket_table.owners_in(text) else return false
  if was is some(contents) {
    before = bucket_table.owners_in(contents) else return false
    if not may_follow(input, step, before, after) { return false }
  }

  text == bucket_table.text_of(after)
    and covers_every_bucket(input, after)
    and obeys_size_limit(input)
    and avoids_drained(input, after)
    and obeys_caps(input, after)
    and if is_finished { is_goal(input, after) } else { step is not none and was is not none }
}

spec fn may_follow(input: Plan, step: StepSize?, before: [[u8]], after: [[u8]]) -> Bool {
  moves_fewest(before, after)
    and (if step is some(size) { obeys_step(input, size, before, after) })
    and never_grows_leaving(input, before, after)
    and honors_keeps(input, before, after)
    and flow.pour(input) returns poured
    and approaches_shares(input, poured.shares, before, after)
}

spec fn is_goal(input: Plan, owners: [[u8]]) -> Bool {
  avoids_leaving(input, owners)
    and flow.pour(input) returns poured
    and follows_shares(input, poured.shares, owners)
}
