// The rules of NOTES.md, for claims to use.
//
// They speak of a table as a load balancer sees it, which is a name for each bucket. Apart from
// `flow.pour`, which gives the exact shares, they call none of the program's code, so that a slip
// there can't change what they mean.
import ./bucket_table
import ./flow
import ./fraction { Fraction }
import ./plan { Plan }

// Rule 1: every bucket has exactly one destination, and it's a cluster of the plan.
pub spec fn covers_every_bucket(input: Plan, owners: [[u8]]) -> Bool {
  owners.size == input.buckets and every owner in owners {
    any cluster in input.clusters { cluster.name == owner }
  }
}

// Rule 2: a drained cluster gets no bucket.
pub spec fn avoids_drained(input: Plan, owners: [[u8]]) -> Bool {
  every cluster in input.clusters {
    if cluster.status is :drained { not owners.has(cluster.name) }
  }
}

// Rule 3: no cluster gets more than its cap, not even by rounding.
pub spec fn keeps_caps(input: Plan, owners: [[u8]]) -> Bool {
  every cluster in input.clusters {
    if cluster.cap is some(cap) { cap.allows(owners.count_of(cluster.name), input.buckets) }
  }
}

// Rule 5: no table that gives each name as many buckets as `after` does is closer to `before`.
pub spec fn moves_fewest(before: [[u8]], after: [[u8]]) -> Bool {
  before.size == after.size and every rival: List<List<u8>> {
    if is_permutation(rival, after) { changes(before, after) <= changes(before, rival) }
  }
}

// How many buckets have changed owner, between two tables of the same size.
pub spec fn changes(before: [[u8]], after: [[u8]]) -> Int {
  if before.size == 0 or after.size == 0 { return 0 }
  (was, now) = (before.size - 1, after.size - 1)
  changes(before[..was], after[..now]) + Int(before[was] != after[now])
}

// Rule 6: each cluster gets its exact share, rounded up or down to a whole bucket.
pub spec fn follows_shares(input: Plan, shares: [Fraction], owners: [[u8]]) -> Bool {
  shares.size == input.clusters.size
    and every id, cluster in input.clusters { shares[id].is_near(owners.count_of(cluster.name)) }
}

// Rule 9: no table is too large to build.
pub spec fn keeps_size_limit(input: Plan) -> Bool { input.buckets <= 16_777_216 }

// Says that a file which holds `was`, or is missing if that's none, may be replaced by `text`.
pub spec fn may_replace(input: Plan, was: [u8]?, text: [u8]) -> Bool {
  after = bucket_table.owners_in(text) else return false
  if was is some(contents) {
    before = bucket_table.owners_in(contents) else return false
    if not moves_fewest(before, after) { return false }
  }

  text == bucket_table.text_of(after)
    and covers_every_bucket(input, after)
    and keeps_size_limit(input)
    and avoids_drained(input, after)
    and keeps_caps(input, after)
    and flow.pour(input) returns poured
    and follows_shares(input, poured.shares, after)
}
