// Turns a plan and the previous table into the next table.
part proofs/compiler

import ./assignment { has_counts, owned }
import ./bucket_table { BucketTable }
import ./flow { Flow }
import ./fraction { Fraction }
import ./plan { BucketCount, Cluster, Plan }
import ./promises
import ./rounding { Holding }
import ./spares { Spares }
import ./stepping

// `goal`, `counts` and the table's names follow the plan's list of clusters.
pub data Compiled {
  flow: Flow,
  goal: List<Size>,    // The shares, in whole buckets.
  counts: List<Size>,  // What `next` has, which is the goal unless a step fell short of it.
  forced: Size,        // How many buckets couldn't stay where they were.
  next: BucketTable,
}

pub fn Compiled.is_finished(self) -> Bool { @counts == @goal }

pub fn Compiled.still_to_move(self) -> Size { stepping.excess(@goal, @counts).sum() }

// The previous table has `buckets` buckets, and the plan has another number.
pub data WrongSize { buckets: Size }

// `previous` is none for a first table, and `step` is none to go all the way at once.
pub fn compile(input: Plan, previous: BucketTable?, step: BucketCount? = none) -> Compiled {
  claim if succeeds { promises.covers_every_bucket(input, result.next.by_bucket()) }
  claim if succeeds { promises.avoids_drained(input, result.next.by_bucket()) }
  claim if succeeds { promises.obeys_caps(input, result.next.by_bucket()) }
  claim if succeeds and previous is some(was) {
    promises.moves_fewest(was.by_bucket(), result.next.by_bucket())
  }

  claim if succeeds and previous is some(was) {
    promises.honors_keeps(input, was.by_bucket(), result.next.by_bucket())
  }

  // Only a step from a previous table may fall short of the goal.
  claim if succeeds and (step is none or previous is none) { result.is_finished() }
  claim if succeeds and result.is_finished() {
    promises.follows_shares(input, result.flow.shares, result.next.by_bucket())
      and promises.avoids_leaving(input, result.next.by_bucket())
  }

  claim if succeeds and previous is some(was) {
    promises.approaches_shares(input, result.flow.shares, was.by_bucket(), result.next.by_bucket())
      and promises.never_grows_leaving(input, was.by_bucket(), result.next.by_bucket())
  }

  claim if succeeds and previous is some(was) and step is some(most) {
    result.forced == promises.forced_moves(input, was.by_bucket())
      and promises.changes(was.by_bucket(), result.next.by_bucket()) <= max(most, result.forced)
  }

  // The shares are the ones that the rules give, and nothing else is a reason to refuse a plan.
  claim if succeeds { identical(result.flow, flow.pour(input)) }
  claim (fails WrongSize) == (previous is some(was) and was.owners.size != input.buckets)
  claim if fails flow.DoesNotFit(_) { flow.pour(input) fails }

  // The counts that are reported are those of the table.
  claim if succeeds {
    result.next.names == input.cluster_names()
      and result.counts.size == input.clusters.size
      and every id, cluster in input.clusters {
        result.counts[id] == result.next.by_bucket().count_of(cluster.name)
      }
  }

  if previous is some(was) and was.owners.size != input.buckets {
    fail WrongSize { buckets: was.owners.size }
  }

  poured = flow.pour(input)
  before = previous_owners(input, previous)
  is_kept = input.mark_kept()
  holdings = count_holdings(input, before, is_kept)
  var spares = Spares(input, poured.carried, poured.shares)
  takers = spares.deal(rounding.by_remainder_and_holding(poured.shares, holdings))
  goal = rounding.round_shares(poured.shares, input.buckets, takers)

  unforced = List.filled_by(holdings.size, id => {
    input.clusters[id].count_unforced(holdings[id].held, input.buckets)
  })

  forced = input.buckets - unforced.sum()
  counts = if previous is not none and step is some(most) {
    stepping.advance(unforced, forced, goal, most)
  } else {
    goal
  }

  owners = assignment.assign(before, is_kept, counts)
  next = BucketTable { names: input.cluster_names(), owners }
  proof counts_by_name(input, next.owners, next.by_bucket(), counts)
  proof if previous is some(was) {
    fewest_by_name(input, before, was.by_bucket(), next.owners, next.by_bucket(), counts)
    held_by_name(input.clusters, before, was.by_bucket())
    forced_by_name(input, was.by_bucket(), unforced)
    moves_agree(input.clusters, before, was.by_bucket(), next.owners, next.by_bucket())
    steps_toward(input, poured.shares, holdings, goal, counts)
    prove assignment.are_gains(before, counts, stepping.excess(counts, unforced))
  }

  Compiled { flow: poured, goal, counts, forced, next }
}

// Says that each bucket's item in `ids` is the cluster that has its owner's name, if any has.
spec fn is_matched(clusters: [Cluster], ids: [Size?], owners: [[u8]]) -> Bool {
  ids.size == owners.size and every bucket, owner in owners {
    every id, cluster in clusters { (ids[bucket] == id) == (cluster.name == owner) }
  }
}

// Each bucket's previous owner, if that's one of the plan's clusters. They're matched by name.
fn previous_owners(input: Plan, previous: BucketTable?) -> List<Size?> {
  claim if previous is some(was) {
    is_matched(input.clusters, result, was.by_bucket())
  } else {
    result.size == input.buckets
  }

  was = previous else return List.filled(input.buckets, none)
  names = input.cluster_names()
  ids = was.names.map(name => names.find(name))
  was.owners.map(owner => ids[owner])
}

fn count_holdings(input: Plan, before: [Size?], is_kept: [Bool]) -> List<Holding> {
  claim result.size == input.clusters.size
  claim every id, holding in result { holding.held == assignment.held(before, id) }

  var holdings = List.filled(input.clusters.size, Holding {})
  for bucket, owner in before {
    if owner is some(cluster) {
      holdings[cluster].held += 1
      if is_kept[bucket] { holdings[cluster].kept += 1 }
    }
  }

  holdings
}
