// Rounds exact shares to whole buckets, by the largest remainder method.
import ./fraction { Fraction }

// `shares` add up to `total`. Rounds each down, and gives the spare buckets to the first clusters
// in `order`, one each.
pub fn round_shares(shares: [Fraction], total: Size, order: [Size]) -> List<Size> {
  // No bucket is lost or made up, and a share only goes to a whole number next to it.
  claim result.size == shares.size and result.sum() == total
  claim every cluster, share in shares { share.floor() <= result[cluster] <= share.ceiling() }
  claim every cluster, share in shares { share.is_near(result[cluster]) }

  floors = shares.map(share => share.floor())
  ceilings = shares.map(share => share.ceiling())
  var counts = copy floors, spare = total - floors.sum()
  for cluster in order {
    // Whatever the order, no count leaves the whole numbers next to its share.
    invariant every each, count in counts { floors[each] <= count <= ceilings[each] }

    if spare > 0 and counts[cluster] < ceilings[cluster] {
      counts[cluster] += 1
      spare -= 1
    }
  }

  if spare != 0 {
    panic("the shares add up to the total, and every spare bucket has a taker")
  }

  counts
}

// The clusters whose shares aren't whole, with the largest remainder first. In a tie, the plan's
// order decides.
pub fn by_remainder(shares: [Fraction]) -> List<Size> { rank(shares, (a, b) => a < b) }

// How many buckets a cluster has now, and how many of those are kept.
pub data Holding { held: Size = 0, kept: Size = 0 }

// The same as `by_remainder`, but in a tie, a cluster that would lose a kept bucket without the
// spare comes first. Next is one that already has the extra bucket, so that reordering a plan's
// lines moves nobody.
//
// A step toward the result can only raise a cluster that won its tie, and lower one that lost. So
// the goal stays the same from step to step.
pub fn by_remainder_and_holding(shares: [Fraction], holdings: [Holding]) -> List<Size> {
  require holdings.size == shares.size

  stakes = List.filled_by(shares.size, cluster => {
    floor = shares[cluster].floor()
    (holdings[cluster].kept > floor, holdings[cluster].held > floor)
  })

  rank(shares, (a, b) => stakes[a] > stakes[b])
}

// If neither of two clusters wins their tie, they stay in the plan's order.
fn rank(shares: [Fraction], wins_tie: fn(Size, Size) -> Bool) -> List<Size> {
  remainders = shares.map(share => share.minus(Fraction(share.floor())))
  var clusters = List<Size>.filled_by(shares.size, cluster => cluster)
  clusters.retain(cluster => not remainders[cluster].is_zero())
  clusters.sort_with((a, b) => {
    if remainders[a] == remainders[b] { return wins_tie(a, b) }
    remainders[b].is_below(remainders[a])
  })

  clusters
}
