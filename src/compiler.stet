// Turns a plan and the previous table into the next table.
import ./assignment { has_counts, moves_fewest, owned }
import ./bucket_table { BucketTable }
import ./flow { Flow }
import ./plan { Plan }
import ./rounding

// `counts` and the table's names follow the plan's list of clusters.
pub data Compiled { flow: Flow, counts: List<Size>, next: BucketTable }

// The previous table has `buckets` buckets, and the plan has another number.
pub data WrongSize { buckets: Size }

// `previous` is none for a first table.
pub fn compile(input: Plan, previous: BucketTable?) -> Compiled {
  // Every bucket has exactly one destination, which is a cluster of the plan.
  claim if succeeds {
    result.next.names == input.cluster_names()
      and result.counts.size == input.clusters.size
      and has_counts(result.next.owners, input.buckets, result.counts)
  }

  // A drained cluster gets no bucket.
  claim if succeeds {
    every owner in result.next.owners { not input.clusters[owner].is_drained }
  }

  // No cluster exceeds its cap, not even by rounding.
  claim if succeeds {
    every id, cluster in input.clusters {
      if cluster.cap is some(cap) { cap.allows(owned(result.next.owners, id), input.buckets) }
    }
  }

  // Only as many buckets change owner as the new counts require.
  claim if succeeds {
    moves_fewest(previous_owners(input, previous), result.next.owners, result.counts)
  }

  if previous is some(was) and was.owners.size != input.buckets {
    fail WrongSize { buckets: was.owners.size }
  }

  poured = flow.pour(input)
  before = previous_owners(input, previous)
  counts = rounding.round_shares(poured.shares, count_held(input, before), input.buckets)
  if not is_within_limits(input, counts) { panic("pouring stops at each cluster's limit") }

  next = BucketTable { names: input.cluster_names(), owners: assignment.assign(before, counts) }
  Compiled { flow: poured, counts, next }
}

fn is_within_limits(input: Plan, counts: [Size]) -> Bool {
  counts.size == input.clusters.size
    and every id, cluster in input.clusters { counts[id] <= cluster.limit(input.buckets) }
}

// Each bucket's previous owner, if that's one of the plan's clusters. They're matched by name.
fn previous_owners(input: Plan, previous: BucketTable?) -> List<Size?> {
  was = previous else return List.filled(input.buckets, none)
  names = input.cluster_names()
  ids = was.names.map(name => names.find(name))
  was.owners.map(owner => ids[owner])
}

fn count_held(input: Plan, before: [Size?]) -> List<Size> {
  var held = List<Size>.filled(input.clusters.size, 0)
  for owner in before {
    if owner is some(cluster) { held[cluster] += 1 }
  }

  held
}
