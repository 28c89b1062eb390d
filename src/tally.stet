// Measures how much traffic each rule carries, while it's poured.
//
// A change to a meter's rate is costly, and when one of a split's branches fills, all the others
// speed up. But those that take spill get the same traffic for each unit of weight until they
// close. So they share one meter, and each reads it once.
import ./fraction { Fraction }
import ./meter { Meter }
import ./plan { Branch, Plan }

// Each list has an item for each rule.
pub type Tally {
  own: List<Meter>,          // This runs for a rule that doesn't share its split's meter.
  per_weight: List<Meter>,   // This runs for a split.
  settled: List<Fraction?>,  // What a branch had of the shared meter, once it has closed.
}

pub fn Tally.new(input: Plan) -> Tally {
  meters = List.filled(input.rules.size, Meter())
  Tally { own: meters, per_weight: meters, settled: List.filled(meters.size, none) }
}

// Notes which rules are open, and at what rates, from when `poured` buckets have been poured.
pub fn Tally.record(edit self, input: Plan, is_open: [Bool], rates: [Fraction], poured: Fraction) {
  _ = @own[0].set_rate(rates[0], poured)
  for id, rule in input.rules {
    match rule.action {
      :send(_) => {}
      :fallback(choices) => for choice in choices {
        _ = @own[choice].set_rate(rates[choice], poured)
      }
      :split(branches) => {
        _ = @per_weight[id].set_rate(rate_per_weight(branches, is_open, rates), poured)
        for branch in branches {
          if not branch.takes_spill() {
            _ = @own[branch.rule].set_rate(rates[branch.rule], poured)
          } else if not is_open[branch.rule] and @settled[branch.rule] is none {
            @settled[branch.rule] = @per_weight[id].reading(poured).times(branch.weight)
          }
        }
      }
    }
  }
}

fn rate_per_weight(branches: [Branch], is_open: [Bool], rates: [Fraction]) -> Fraction {
  taker = branches.first_where(branch => branch.takes_spill() and is_open[branch.rule])
    else return Fraction(0)
  rates[taker.rule].over(taker.weight)
}

// Closes every rule, now that all the traffic is placed, and returns what each carried.
pub fn Tally.finish(edit self, input: Plan) -> List<Fraction> {
  (size, total) = (input.rules.size, Fraction(input.buckets))
  @record(input, List.filled(size, false), List.filled(size, Fraction(0)), total)
  List.filled_by(size, id => @settled[id] else @own[id].reading(total))
}
