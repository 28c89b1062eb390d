// Rounds exact shares to whole buckets, by the largest remainder method.
import ./fraction { Fraction }

// `shares` add up to `total`. `held` says how many buckets each cluster has now, and `kept` how
// many of those are kept. `send_spare` finds a spare bucket for a cluster, or returns false if it
// has to be passed over.
pub fn round_shares(
  shares: [Fraction],
  held: [Size],
  kept: [Size],
  total: Size,
  send_spare: fn(Size) -> Bool,
) -> List<Size> {
  require held.size == kept.size == shares.size

  // No bucket is lost or made up, and a share only goes to a whole number next to it.
  claim result.size == shares.size and result.sum() == total
  claim every cluster, share in shares { share.floor() <= result[cluster] <= share.ceiling() }
  claim every cluster, share in shares { share.is_near(result[cluster]) }

  floors = shares.map(share => share.floor())
  ceilings = shares.map(share => share.ceiling())
  var counts = copy floors, spare = total - floors.sum()
  for cluster in by_priority(shares, held, kept) {
    // Whatever `send_spare` answers, no count leaves the whole numbers next to its share.
    invariant every each, count in counts { floors[each] <= count <= ceilings[each] }

    if spare > 0 and counts[cluster] < ceilings[cluster] and send_spare(cluster) {
      counts[cluster] += 1
      spare -= 1
    }
  }

  if spare != 0 {
    panic("the shares add up to the total, and every spare bucket is sent")
  }

  counts
}

// Puts the largest remainder first. In a tie, a cluster that would lose a kept bucket without the
// spare comes first. Next is one that already has the extra bucket, so that reordering a plan's
// lines moves nobody. After that, the plan's order decides.
//
// A step toward the result can only raise a cluster that won its tie, and lower one that lost. So
// the goal stays the same from step to step.
fn by_priority(shares: [Fraction], held: [Size], kept: [Size]) -> List<Int> {
  remainders = shares.map(share => share.minus(Fraction(share.floor())))
  stakes = List.filled_by(shares.size, cluster => {
    floor = shares[cluster].floor()
    (kept[cluster] > floor, held[cluster] > floor)
  })

  var clusters = List.filled_by(shares.size, cluster => Int(cluster))
  clusters.sort_with((a, b) => {
    if remainders[a] == remainders[b] { return stakes[a] > stakes[b] }
    remainders[b].is_below(remainders[a])
  })

  clusters
}
