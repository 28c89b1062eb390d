// Works out each cluster's exact share, in buckets.
//
// Traffic is poured into the top rule. A split divides it among its open branches by their weights,
// and a fallback passes it to its first open choice. A cluster closes when it's full, and a rule
// closes when all its branches that take spill have. The rates only change when a cluster fills, so
// the pouring jumps from one of those moments to the next. All branches fill at once, so when
// several share a cluster, the order of their lines doesn't matter.
import ./fraction { Fraction }
import ./meter { Meter }
import ./plan { Branch, Plan }
import ./tally { Tally }

// `shares` has an item for each cluster, and `carried` and `routes` for each rule.
pub data Flow { shares: List<Fraction>, carried: List<Fraction>, routes: List<Route> }

// When one rule was open and used. A round lasts until the next cluster fills.
pub data Route { rounds_open: Size = 0, last_round_used: Size? = none }

// The top rule closed when the clusters only had these shares.
pub data DoesNotFit { shares: List<Fraction> }

// A cluster that's being filled. `full_at` is how much will have been poured when it's full.
type Tank { limit: Size, meter: Meter = Meter(), full_at: Fraction? = none, has_room: Bool }
  claim every poured: Fraction {
    if @lasts_until(poured) { @meter.is_within(@limit, poured) }
  }

// Says that it isn't full before this much has been poured, if its rate stays the same.
spec fn Tank.lasts_until(self, poured: Fraction) -> Bool {
  if @full_at is some(moment) { poured.is_at_most(moment) } else { true }
}

fn Tank.set_rate(edit self, rate: Fraction, poured: Fraction) {
  proved require @lasts_until(poured)

  if @meter.set_rate(rate, poured) { @full_at = @meter.reaches(@limit) }
}

pub fn pour(input: Plan) -> Flow {
  // No cluster's share is above its cap, and a drained or leaving one's is 0.
  claim if succeeds {
    result.shares.size == input.clusters.size and every id, cluster in input.clusters {
      result.shares[id].is_within(cluster.goal_limit(input.buckets))
    }
  }

  total = Fraction(input.buckets)
  var tanks = input.clusters.map(cluster => empty_tank(cluster.goal_limit(input.buckets)))
  var routes = List.filled(input.rules.size, Route {}), poured = Fraction(0), round: Size = 0
  var tally = Tally(input)
  spec limits = tanks.map(tank => tank.limit)
  while poured != total {
    // A round never goes past the moment when a cluster is full.
    invariant every id, tank in tanks { tank.limit == limits[id] and tank.lasts_until(poured) }

    is_open = open_rules(input, tanks.map(tank => tank.has_room))
    if not is_open[0] { fail DoesNotFit { shares: levels(tanks, poured) } }

    rates = rule_rates(input, is_open)
    tally.record(input, is_open, rates, poured)
    for id, edit route in routes {
      if is_open[id] { route.rounds_open += 1 }
      if not rates[id].is_zero() { route.last_round_used = round }
    }

    for cluster, rate in cluster_rates(input, rates) { tanks[cluster].set_rate(rate, poured) }

    poured = end_of_round(tanks, total)
    for edit tank in tanks {
      if tank.full_at == poured { tank.has_room = false }
    }

    round += 1
  }

  Flow { shares: levels(tanks, total), carried: tally.finish(input), routes }
}

fn empty_tank(limit: Size) -> Tank { Tank { limit, has_room: limit > 0 } }

fn levels(tanks: [Tank], poured: Fraction) -> List<Fraction> {
  claim result.size == tanks.size
  claim every id, tank in tanks {
    if tank.lasts_until(poured) { result[id].is_within(tank.limit) }
  }

  tanks.map(tank => tank.meter.reading(poured))
}

// How much has been poured when the next cluster fills, or when all the traffic is placed.
fn end_of_round(tanks: [Tank], total: Fraction) -> Fraction {
  claim every tank in tanks { tank.lasts_until(result) }

  var end = copy total
  for tank in tanks {
    if tank.full_at is some(moment) and moment.is_below(end) { end = moment }
  }

  end
}

// How many buckets each rule would carry if no cluster were capped or drained.
pub fn as_written(input: Plan) -> List<Fraction> {
  rates = rule_rates(input, List.filled(input.rules.size, true))
  rates.map(rate => rate.times(Fraction(input.buckets)))
}

// Says for each rule whether it can take more traffic.
fn open_rules(input: Plan, has_room: [Bool]) -> List<Bool> {
  var is_open = List.filled(input.rules.size, false)
  for id, rule in reverse input.rules {
    is_open[id] = match rule.action {
      :send(cluster) => has_room[cluster]
      :fallback(choices) => choices.any(choice => is_open[choice])
      :split(branches) => branches.any(branch => branch.takes_spill() and is_open[branch.rule])
    }
  }

  is_open
}

// The part of the traffic being poured that passes through each rule. The top rule has to be open.
fn rule_rates(input: Plan, is_open: [Bool]) -> List<Fraction> {
  var rates = List.filled(input.rules.size, Fraction(0))
  rates[0] = Fraction(1)
  for id, rule in input.rules {
    rate = rates[id]
    if rate.is_zero() { continue }
    match rule.action {
      :send(_) => {}
      :fallback(choices) => {
        first = choices.first_where(choice => is_open[choice]) else panic("the rule is open")
        rates[first] = rate
      }
      :split(branches) => divide(rate, branches, is_open, edit rates)
    }
  }

  rates
}

// Slivers get their part as it's written, and the other open branches share the rest.
fn divide(rate: Fraction, branches: [Branch], is_open: [Bool], edit rates: List<Fraction>) {
  open = branches.filter(branch => is_open[branch.rule])
  per_written_weight = rate.over(plan.total_weight(branches))
  var rest = copy rate
  for sliver in open.filter(branch => branch.is_sliver) {
    rates[sliver.rule] = per_written_weight.times(sliver.weight)
    rest = rest.minus(rates[sliver.rule])
  }

  takers = open.filter(branch => branch.takes_spill())
  per_weight = rest.over(plan.total_weight(takers))
  for branch in takers { rates[branch.rule] = per_weight.times(branch.weight) }
}

fn cluster_rates(input: Plan, by_rule: [Fraction]) -> List<Fraction> {
  var rates = List.filled(input.clusters.size, Fraction(0))
  for id, rule in input.rules {
    if rule.action is :send(cluster) { rates[cluster] = rates[cluster].plus(by_rule[id]) }
  }

  rates
}
