// Finds a way for each spare bucket to reach a cluster, so that no rule is rounded too far.
//
// Many small roundings in one direction add up: a region's 20 clusters could gain half a bucket
// each. So what every rule carries is rounded down too, which leaves spare buckets at the splits
// and fallbacks. A branch whose traffic isn't whole may carry one of them, and no more.
//
// That's a flow in a network. The exact amounts are a solution in fractions, so there's one in
// whole buckets, and taking them in any order reaches it.
import ./fraction { Fraction }
import ./plan { Plan }

// A *place* is a cluster or a rule. The clusters are numbered first.
pub type Spares {
  waiting: List<Size>,  // How many spare buckets each place has.
  links: List<Link>,
  links_at: List<List<Size>>,
  is_cut_off: List<Bool>,  // No spare bucket can reach this place, now or later.
}

// A branch that can carry a bucket. Once it has, it points the other way, since that can be undone.
data Link { from: Size, to: Size }

// `carried` has the exact traffic of each rule, and `shares` that of each cluster.
pub fn Spares.new(input: Plan, carried: [Fraction], shares: [Fraction]) -> Spares {
  size = shares.size + carried.size
  var spares = Spares {
    waiting: List.filled(size, 0),
    links: [],
    links_at: List.filled(size, []),
    is_cut_off: List.filled(size, false),
  }

  floors = carried.map(amount => amount.floor())
  var owed = shares.map(share => share.floor())
  for id, rule in input.rules {
    if rule.action is :send(cluster) {
      owed[cluster] -= floors[id]
      continue
    }

    branches = rule.branch_rules()
    spares.waiting[place_of(input, id)] = floors[id] - branches.sum(branch => floors[branch])
    for branch in branches {
      if not carried[branch].is_whole() {
        spares.link(place_of(input, id), place_of(input, branch))
      }
    }
  }

  // Parts of buckets from several rules can add up to whole ones, which the cluster has to get.
  for cluster, count in owed {
    for _ in 0..count {
      if not spares.send_one(cluster) { panic("the rules carry each cluster's share") }
    }
  }

  spares
}

// A rule that sends to a cluster is in that cluster's place.
fn place_of(input: Plan, rule: Size) -> Size {
  if input.rules[rule].action is :send(cluster) { cluster } else { input.clusters.size + rule }
}

fn Spares.link(edit self, from: Size, to: Size) {
  @links_at[from].push(@links.size)
  @links_at[to].push(@links.size)
  @links.push(Link { from, to })
}

// Offers one spare bucket to each of these clusters in turn, and returns those that get one. A
// cluster is passed over if none can reach it.
pub fn Spares.deal(edit self, clusters: [Size]) -> List<Size> {
  total = @waiting.sum()
  var takers = List<Size>()
  for cluster in clusters {
    if takers.size < total and @send_one(cluster) { takers.push(cluster) }
  }

  takers
}

// Sends a spare bucket to this cluster, or returns false if none can reach it. Earlier buckets may
// take other ways to make room, but each cluster still has as many as it was sent.
fn Spares.send_one(edit self, cluster: Size) -> Bool {
  (start, onward) = @find_way(cluster) else return false
  @waiting[start] -= 1
  var place = start
  while onward.get(place) is some(id) {
    Link { from, to } = @links[id]
    @links[id] = Link { from: to, to: from }
    place = to
  }

  true
}

// Searches back from the cluster. Returns the nearest place with a spare bucket, and the link that
// leads on from each place along the way.
fn Spares.find_way(edit self, cluster: Size) -> (Size, Map<Size, Size>)? {
  var found: List<Size> = [cluster], onward = Map<Size, Size>(), next = 0
  while next < found.size {
    place = found[next]
    next += 1
    for id in @links_at[place] {
      Link { from, to } = @links[id]
      if to != place or from == cluster or onward.has(from) or @is_cut_off[from] { continue }
      onward[from] = id
      if @waiting[from] > 0 { return (from, onward) }
      found.push(from)
    }
  }

  for place in found { @is_cut_off[place] = true }
  none
}
