fn shares_of(total: Size, weights: [Size]) -> List<Fraction> {
  weights.map(weight => Fraction(total * weight).over(Fraction(weights.sum())))
}

fn order_of(shares: [Fraction], held: [Size], kept: [Size]) -> List<Size> {
  holdings = List.filled_by(held.size, id => Holding { held: held[id], kept: kept[id] })
  by_remainder_and_holding(shares, holdings)
}

fn round_freely(shares: [Fraction], held: [Size], total: Size) -> List<Size> {
  round_shares(shares, total, order_of(shares, held, List.filled(held.size, 0)))
}

test "the largest remainders get the spare buckets, whoever holds them now" {
  // The shares are 1.4, 2.7 and 5.9.
  expect round_freely(shares_of(10, [14, 27, 59]), [10, 0, 0], 10) == [1, 3, 6]
}

test "a tie goes to the cluster that has the bucket, and then to the first" {
  thirds = shares_of(10, [1, 1, 1])
  expect round_freely(thirds, [3, 3, 4], 10) == [3, 3, 4]
  expect round_freely(thirds, [3, 0, 3], 10) == [4, 3, 3]
  expect round_freely(thirds, [0, 1, 9], 10) == [3, 3, 4]
}

test "a kept bucket only decides a tie if it would move without the spare" {
  thirds = shares_of(10, [1, 1, 1])
  expect round_shares(thirds, 10, order_of(thirds, [4, 6, 0], [3, each(4, 6), 0])) == [3, 4, 3]
  expect round_shares(thirds, 10, order_of(thirds, [4, 6, 0], [0, 3, 0])) == [4, 3, 3]
  expect round_shares(thirds, 10, order_of(thirds, [4, 6, 0], [4, 6, 0])) == [4, 3, 3]

  passing_over_1 = order_of(thirds, [4, 6, 0], [0, 6, 0]).filter(id => id != 1)
  expect round_shares(thirds, 10, passing_over_1) == [4, 3, 3]
}

test "by their remainders alone, a tie goes to the first cluster" {
  // The shares are 1.25, 2, 0.5 and 1.25.
  expect by_remainder(shares_of(5, [5, 8, 2, 5])) == [2, 0, 3]
}

test "a whole share is never rounded up" {
  expect round_freely(shares_of(3, [0, 4, 1, 1]), [1, 0, 0, 0], 3) == [0, 2, 1, 0]
}

test "nobody who is rounded down has a larger remainder than somebody who is rounded up" (
  total: u16,
  clusters: List<(u8, u16)>,
) {
  weights = clusters.map(((weight, _)) => Size(weight))
  whole = weights.sum()
  if whole == 0 { return }
  counts = round_freely(shares_of(total, weights), clusters.map(((_, held)) => Size(held)), total)

  // These are in units of 1/whole of a bucket.
  errors = List.filled_by(counts.size, at => counts[at] * whole - total * weights[at])
  expect errors.sum() == 0 and errors.all(error => error.abs() < whole)
  expect errors.all(a => errors.all(b => a - b <= whole))
}
