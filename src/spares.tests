import random
import ./bucket_table { BucketTable }
import ./compiler
import ./flow
import ./model
import ./plan_file
import ./table_helpers { moved_buckets, owner_names }

fn counts_for(buckets: Int, rules: Str, names: Str = "a b c d") -> List<Size> {
  clusters = names.words().map(name => "cluster {name}\n").join("")
  text = "buckets {buckets}\n{clusters}{rules}"
  compiler.compile(plan_file.parse(text), none).counts
}

test "a spare bucket passes over a cluster whose region has had its share" {
  expect counts_for(10, "split\n 1 split\n  1 a\n  1 b\n 1 split\n  1 c\n  1 d") == [3, 2, 3, 2]
}

test "a shared cluster takes its bucket from the other region, to make room for a neighbor" {
  // The shares are 0.8, 0.6, 0.3 and 0.3.
  rules = "split\n 1 split\n  4 a\n  6 b\n 1 split\n  4 a\n  3 c\n  3 d"
  expect counts_for(2, rules) == [1, 1, 0, 0]
}

test "a region whose share is whole gets no spare bucket from outside" {
  rules = "split\n 4 split\n  1 a\n  1 b\n  1 c\n 1 d\n 1 e"
  expect counts_for(3, rules, "a b c d e") == [1, 1, 0, 1, 0]
}

test "a bucket that's made of parts from two regions counts toward one of them" {
  regions = " 1 split\n  1 a\n  1 b\n 1 split\n  1 a\n  1 c\n 1 split\n  1 d\n  1 e\n  1 f"
  expect counts_for(3, "split\n{regions}", "a b c d e f") == [1, 1, 0, 1, 0, 0]
}

// Returns the clusters' counts, for every way of rounding the rules in which they still add up.
fn every_rounding(input: Plan, carried: [Fraction], id: Size) -> List<List<Int>> {
  size = input.clusters.size
  (low, high) = (carried[id].floor(), carried[id].ceiling())
  if input.rules[id].action is :send(cluster) {
    return [low, high][..].map(count => List.filled_by(size, at => count * Int(at == cluster)))
  }

  var ways: List<List<Int>> = [List.filled(size, 0)]
  for branch in input.rules[id].branch_rules() {
    extras = every_rounding(input, carried, branch)
    sums =
      ways.flat_map(way => extras.map(extra => List.filled_by(size, at => way[at] + extra[at])))
    ways = Set.of(sums).keys()
  }

  ways.filter(way => low <= way.sum() <= high)
}

// Expects the counts to be the nearest that leave every rule and cluster within a bucket of its
// share. Returns all the counts that are as near.
fn expect_nearest(input: Plan, compiled: compiler.Compiled) -> List<List<Int>> {
  shares = compiled.flow.shares
  ways = every_rounding(input, compiled.flow.carried, 0).filter(way => is_each_near(shares, way))
  counts = compiled.counts.map(count => Int(count))
  least = shortfall(shares, counts)
  expect ways.has(counts)
  expect not ways.any(way => shortfall(shares, way).is_below(least))
  ways.filter(way => shortfall(shares, way) == least)
}

test "the counts are the nearest that leave every rule and cluster within a bucket" (seed: u64) {
  var rng = random.new(seed)
  for buckets in [2, 7, 30] {
    input = plan_file.parse(model.random_sketch(edit rng, buckets).source())
    compiled = compiler.compile(input, none) catch flow.DoesNotFit(_) { continue }
    _ = expect_nearest(input, compiled)
  }
}

test "of the nearest counts, those that move the fewest kept buckets are chosen" (seed: u64) {
  var rng = random.new(seed)
  buckets = 1 + rng.below(20)
  for free in [model.random_ties(edit rng, buckets), model.random_sketch(edit rng, buckets)] {
    var sketch = copy free
    sketch.add_many_keeps(edit rng)
    input = plan_file.parse(sketch.source())
    owners = sketch.random_crowd(sketch.shares() else continue, edit rng)
    previous = BucketTable { names: model.names, owners }
    compiled = compiler.compile(input, previous)
    before = owner_names(previous)
    cheapest = expect_nearest(input, compiled).min_by(way => cost(sketch, before, way))
    expect cheapest == compiled.counts.map(count => Int(count))
  }
}

// The kept buckets that these counts move, then all that they move, and then a key that's lowest if
// the spares go to the clusters that are declared first.
fn cost(sketch: model.Sketch, before: [Text], counts: [Int]) -> (Int, Int, List<Int>) {
  after = sketch.reassign(before, counts.map(count => Size(count)))
  moved = moved_buckets(before, after)
  (moved.count(bucket => sketch.is_kept(bucket)), moved.size, counts.map(count => -count))
}

fn is_each_near(shares: [Fraction], counts: [Int]) -> Bool {
  for at, share in shares {
    if not (share.floor() <= counts[at] <= share.ceiling()) { return false }
  }

  true
}

// What the clusters that are rounded down lose, in all.
fn shortfall(shares: [Fraction], counts: [Int]) -> Fraction {
  var lost = Fraction(0)
  for at, share in shares {
    if counts[at] == share.floor() { lost = lost.plus(share.minus(Fraction(share.floor()))) }
  }

  lost
}
