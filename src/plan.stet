// What a traffic engineer asks for: a number of buckets, some clusters, and the rules between them.
import ./fraction { Fraction }
import ./source

pub const max_buckets = 16_777_216

pub type BucketCount = Int where 1 <= it <= max_buckets

// The rules are a tree, in the order of their lines. So the first is the root, and each comes
// before its branches. Rules and clusters refer to each other by their positions in these lists.
pub type Plan {
  pub readonly buckets: BucketCount,
  pub readonly clusters: List<Cluster>,
  pub readonly keeps: List<Keep>,
  pub readonly rules: List<Rule>,
}
  claim has_good_names(@clusters)
  claim has_true_labels(@clusters, @rules)
  claim every keep in @keeps { keep.last < @buckets }

// A table knows a cluster only by its name, so that has to be its own, and safe to write on a line.
pub spec fn has_good_names(clusters: [Cluster]) -> Bool {
  (every cluster in clusters { source.is_name(cluster.name) }) and every id, cluster in clusters {
    every earlier in 0..id { clusters[earlier].name != cluster.name }
  }
}

// A label that's a cluster's name promises that a line below it sends to that cluster.
pub spec fn has_true_labels(clusters: [Cluster], rules: [Rule]) -> Bool {
  every id, rule in rules {
    every cluster_id, cluster in clusters {
      if rule.action is not :send(_) and rule.name == cluster.name {
        leads_to(rules, id, cluster_id)
      }
    }
  }
}

// Says that this rule, or one below it at any depth, sends to the cluster. Weights don't matter.
pub spec fn leads_to(rules: [Rule], id: Int, cluster: Int) -> Bool {
  decreases rules.size - id

  if not 0 <= id < rules.size { return false }
  match rules[id].action {
    :send(target) => target == cluster
    :split(branches) => any branch in branches {
      id < branch.rule and leads_to(rules, branch.rule, cluster)
    }
    :fallback(choices) => any choice in choices { id < choice and leads_to(rules, choice, cluster) }
  }
}

pub fn Plan.new(
  buckets: BucketCount,
  take clusters: List<Cluster>,
  take keeps: List<Keep>,
  take rules: List<Rule>,
) -> Plan {
  proved require has_good_names(clusters), has_true_labels(clusters, rules)
  proved require every keep in keeps { keep.last < buckets }

  Plan { buckets, clusters, keeps, rules }
}

pub fn Plan.cluster_names(self) -> List<Text> { @clusters.map(cluster => cluster.name) }

pub spec fn Plan.is_kept(self, bucket: Int) -> Bool {
  any keep in @keeps { keep.first <= bucket <= keep.last }
}

// Says of each bucket whether it's kept. None is marked twice, however many lines overlap.
pub fn Plan.mark_kept(self) -> List<Bool> {
  claim result.size == @buckets
  claim every bucket, mark in result { mark == @is_kept(bucket) }

  rising = @keeps.sorted_by(keep => keep.first)
  var is_kept = List<Bool>()
  for at, keep in rising {
    // Earlier ranges are all marked and later ones start no lower, so none is in a gap before this.
    invariant every done in rising[..at] { done.last < is_kept.size }

    is_kept.grow_to(keep.first, false)
    is_kept.grow_to(keep.last + 1, true)
  }

  is_kept.grow_to(@buckets, false)
  is_kept
}

// Writes an amount of buckets as a percentage of the table.
pub fn Plan.percent(self, amount: Fraction) -> Text {
  "{amount.times(Fraction(100)).over(Fraction(@buckets)).decimal(3)}%"
}

pub fn buckets_text(count: Int) -> Text {
  if count == 1 { "1 bucket" } else { "{count} buckets" }
}

// The buckets that a `keep` line names. Both ends are included.
pub data Keep { line: Int, first: Int, last: Int } where 0 <= first <= last

// `name` is the cluster's for a rule that sends to one, and otherwise an optional label.
pub data Rule { line: Int, name: Text?, action: Action }

// The rules that are directly below this one.
pub fn Rule.branch_rules(self) -> List<Size> {
  match @action {
    :send(_) => []
    :split(branches) => branches.map(branch => branch.rule)
    :fallback(choices) => choices
  }
}

pub type Action =
  | send(cluster: Size)
  | split(branches: List<Branch>)
  | fallback(choices: List<Size>)

// A sliver never gets more than its own part of its split's traffic.
pub data Branch { rule: Size, weight: Fraction, is_percent: Bool, is_sliver: Bool = false }

// Says whether this branch takes on what its neighbors can't. One with no weight is switched off,
// even when all the others are full.
pub fn Branch.takes_spill(self) -> Bool { not @is_sliver and not @weight.is_zero() }

pub fn total_weight(branches: [Branch]) -> Fraction {
  fraction.sum(branches.map(branch => branch.weight))
}

pub data Cluster { name: Text, cap: Cap? = none, status: Status = :active }

// Only an active cluster has a share. One that's leaving may take several steps to empty.
pub type Status = active | leaving | drained

pub type Cap = percent(Fraction) | buckets(Size)

// Says that `count` buckets, in a table of `total`, are within this cap. Nothing is rounded.
pub spec fn Cap.allows(self, count: Int, total: Int) -> Bool {
  match self {
    :percent(percent) => 100 * count * percent.bottom() <= percent.top() * total
    :buckets(most) => count <= most
  }
}

// The most buckets that this cap allows in a table of `total`. A part of a bucket doesn't count,
// so a share that's within this is still within it when it's rounded up.
pub fn Cap.in_buckets(self, total: BucketCount) -> Size {
  claim every count: Size { @allows(count, total) == (count <= result) }

  match self {
    :percent(percent) => percent.percent_of(total).floor()
    :buckets(count) => count
  }
}

// Says that this cluster's goal may be `count` buckets in a table of `total`.
pub spec fn Cluster.allows_as_goal(self, count: Int, total: Int) -> Bool {
  if @status is not :active { return count <= 0 }
  if @cap is some(cap) { cap.allows(count, total) } else { count <= total }
}

// The most buckets that this cluster's goal may be in a table of `total`.
pub fn Cluster.goal_limit(self, total: BucketCount) -> Size {
  claim every count: Size { @allows_as_goal(count, total) == (count <= result) }

  if @status is not :active { return 0 }
  if @cap is some(cap) { cap.in_buckets(total) } else { total }
}

// Says that this cluster may hold `count` buckets after a step on the way to its goal.
pub spec fn Cluster.allows_in_step(self, count: Int, total: Int) -> Bool {
  if @status is :drained { return count <= 0 }
  if @cap is some(cap) { cap.allows(count, total) } else { true }
}

// How many of `held` buckets this cluster isn't forced to give up at once, in a table of `total`.
pub spec fn Cluster.unforced(self, held: Int, total: Int) -> Int {
  if @status is :drained { return 0 }
  match @cap {
    none => held
    some(:buckets(most)) => min(held, most)
    some(:percent(percent)) => min(held, percent.top() * total / (100 * percent.bottom()))
  }
}

// Computes `unforced`, which only claims can use.
pub fn Cluster.count_unforced(self, held: Size, total: BucketCount) -> Size {
  claim result == @unforced(held, total)
  claim result <= held and @allows_in_step(result, total)

  if @status is :drained { return 0 }
  if @cap is some(cap) { min(held, cap.in_buckets(total)) } else { held }
}

pub fn Cluster.is_full(self, share: Fraction, total: BucketCount) -> Bool {
  @cap is some(cap) and share == Fraction(cap.in_buckets(total))
}
