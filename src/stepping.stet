// Moves the clusters' counts a step toward their goal.
//
// Each list here has an item for each cluster of the plan.
import ./fraction { Fraction }
import ./rounding

// Returns the counts after a step. `unforced` is what the clusters hold apart from the `forced`
// buckets, which all move, even if they exceed the step.
pub fn advance(unforced: [Size], forced: Size, goal: [Size], step: Size) -> List<Size> {
  require unforced.size == goal.size and unforced.sum() + forced == goal.sum()

  // No cluster passes its goal or moves away from it.
  claim result.size == goal.size
  claim every id, count in result {
    min(unforced[id], goal[id]) <= count <= max(unforced[id], goal[id])
  }

  // Every bucket that moves is one that a cluster gains.
  claim excess(result, unforced).sum() <= max(step, forced)

  to_lose = excess(unforced, goal)
  to_gain = excess(goal, unforced)
  chosen = min(max(step - forced, 0), to_lose.sum())
  lost = apportion(chosen, to_lose)
  gained = apportion(forced + chosen, to_gain)
  List.filled_by(goal.size, id => unforced[id] - lost[id] + gained[id])
}

// How far each of `counts` is above its item in `others`, or 0 if it isn't.
pub fn excess(counts: [Size], others: [Size]) -> List<Size> {
  require counts.size == others.size
  claim result.size == counts.size
  claim every id, above in result { above == max(counts[id] - others[id], 0) }

  List.filled_by(counts.size, id => max(counts[id] - others[id], 0))
}

// Divides `amount` in proportion to `needs`. The spares go to the largest remainders, and in a tie
// to the first cluster, whatever it holds.
fn apportion(amount: Size, needs: [Size]) -> List<Size> {
  require amount <= needs.sum()
  claim result.size == needs.size and result.sum() == amount
  claim every id, need in needs { result[id] <= need }

  if amount == 0 { return List.filled(needs.size, 0) }

  part = Fraction(amount).over(Fraction(needs.sum()))
  shares = needs.map(need => part.times(Fraction(need)))
  prove part.is_within(1)
  prove every id, need in needs { shares[id].is_within(need) } by {
    fraction.compares_as(shares[id], part.top() * need, part.bottom(), need, 1)
  }

  rounding.round_shares(shares, amount, rounding.by_remainder(shares))
}
