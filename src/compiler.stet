// Turns a plan and the previous table into the next table.
part proofs/compiler

import ./assignment { has_counts, owned }
import ./bucket_table { BucketTable }
import ./flow { Flow }
import ./plan { BucketCount, Cluster, Plan }
import ./promises
import ./rounding
import ./spares { Spares }
import ./stepping

// `goal`, `counts` and the table's names follow the plan's list of clusters.
pub data Compiled {
  flow: Flow,
  goal: List<Size>,    // The shares, in whole buckets.
  counts: List<Size>,  // What `next` has, which is the goal unless a step fell short of it.
  forced: Size,        // How many buckets couldn't stay where they were.
  next: BucketTable,
}

pub fn Compiled.is_finished(self) -> Bool { @counts == @goal }

pub fn Compiled.still_to_move(self) -> Size { stepping.excess(@goal, @counts).sum() }

// The previous table has `buckets` buckets, and the plan has another number.
pub data WrongSize { buckets: Size }

// `previous` is none for a first table, and `step` is none to go all the way at once.
pub fn compile(input: Plan, previous: BucketTable?, step: BucketCount? = none) -> Compiled {
  claim if succeeds { promises.covers_every_bucket(input, result.next.by_bucket()) }
  claim if succeeds { promises.avoids_drained(input, result.next.by_bucket()) }
  claim if succeeds { promises.keeps_caps(input, result.next.by_bucket()) }
  claim if succeeds and previous is some(was) {
    promises.moves_fewest(was.by_bucket(), result.next.by_bucket())
  }

  claim if succeeds {
    promises.follows_shares(input, result.flow.shares, result.next.by_bucket())
  }

  // The shares are the ones that the rules give, and nothing else is a reason to refuse a plan.
  claim if succeeds { identical(result.flow, flow.pour(input)) }
  claim (fails WrongSize) == (previous is some(was) and was.owners.size != input.buckets)
  claim if fails flow.DoesNotFit(_) { flow.pour(input) fails }

  // The counts that are reported are those of the table.
  claim if succeeds {
    result.next.names == input.cluster_names()
      and result.counts.size == input.clusters.size
      and every id, cluster in input.clusters {
        result.counts[id] == result.next.by_bucket().count_of(cluster.name)
      }
  }

  if previous is some(was) and was.owners.size != input.buckets {
    fail WrongSize { buckets: was.owners.size }
  }

  poured = flow.pour(input)
  before = previous_owners(input, previous)
  var spares = Spares(input, poured.carried, poured.shares)
  held = count_held(input, before)
  goal = rounding.round_shares(poured.shares, held, input.buckets, id => spares.send_one(id))

  // Nobody holds a bucket of a first table, so all are forced, and it's written whole.
  kept = List.filled_by(held.size, id => input.clusters[id].may_keep(held[id], input.buckets))
  forced = input.buckets - kept.sum()
  counts = if step is some(most) { stepping.advance(kept, forced, goal, most) } else { goal }

  next = BucketTable { names: input.cluster_names(), owners: assignment.assign(before, counts) }
  proof counts_by_name(input, next.owners, next.by_bucket(), counts)
  proof if previous is some(was) {
    fewest_by_name(input, before, was.by_bucket(), next.owners, next.by_bucket(), counts)
  }

  Compiled { flow: poured, goal, counts, forced, next }
}

// Says that each bucket's item in `ids` is the cluster that has its owner's name, if any has.
spec fn is_matched(clusters: [Cluster], ids: [Size?], owners: [[u8]]) -> Bool {
  ids.size == owners.size and every bucket, owner in owners {
    every id, cluster in clusters { (ids[bucket] == id) == (cluster.name == owner) }
  }
}

// Each bucket's previous owner, if that's one of the plan's clusters. They're matched by name.
fn previous_owners(input: Plan, previous: BucketTable?) -> List<Size?> {
  claim if previous is some(was) {
    is_matched(input.clusters, result, was.by_bucket())
  } else {
    result.size == input.buckets
  }

  was = previous else return List.filled(input.buckets, none)
  names = input.cluster_names()
  ids = was.names.map(name => names.find(name))
  was.owners.map(owner => ids[owner])
}

fn count_held(input: Plan, before: [Size?]) -> List<Size> {
  var held = List<Size>.filled(input.clusters.size, 0)
  for owner in before {
    if owner is some(cluster) { held[cluster] += 1 }
  }

  held
}
