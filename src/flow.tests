import random
import ./model
import ./plan_file

// Returns the shares of 100 buckets, for clusters a, b and c with these options.
fn shares(rules: Str, a: Str = "", b: Str = "", c: Str = "") -> Text {
  text = "buckets 100\ncluster a {a}\ncluster b {b}\ncluster c {c}\n{rules}"
  flow = pour(plan_file.parse(text)) catch DoesNotFit(refusal) {
    return "only {fraction.sum(refusal.shares)} fit"
  }

  flow.shares.map(share => "{share}").join(" ")
}

test "nested splits multiply exactly" {
  expect shares("split\n 1 a\n 2 split\n  25% b\n  75% c") == "100/3 50/3 50"
}

test "a split shares out what one branch can't take, by weight" {
  rules = "split\n 60% a\n 30% b\n 10% c"
  expect shares(rules, a: "drained") == "0 75 25"
  expect shares(rules, a: "cap 20%") == "20 60 20"
  expect shares(rules, a: "cap 20%", b: "cap 40%") == "20 40 40"
}

test "a fallback fills its choices in order" {
  rules = "fallback\n a\n b\n c"
  expect shares(rules) == "100 0 0"
  expect shares(rules, a: "cap 30%", b: "cap 50 buckets") == "30 50 20"
  expect shares(rules, a: "drained") == "0 100 0"
}

test "spill stays in the innermost rule that has room" {
  rules = "fallback\n split\n  1 a\n  1 b\n c"
  expect shares(rules, a: "drained") == "0 100 0"
  expect shares(rules, a: "drained", b: "cap 70%") == "0 70 30"
}

test "a cap covers all the routes to a cluster, whichever is written first" {
  left = " 75% fallback\n  a\n  b\n"
  right = " 25% fallback\n  a\n  c\n"
  expect shares("split\n" + each(left + right, right + left), a: "cap 40%") == "40 45 15"
}

test "two sites can fall back on each other" {
  rules = "split\n 1 fallback\n  a\n  b\n 1 fallback\n  b\n  a"
  expect shares(rules, a: "cap 30%", b: "cap 70%") == "30 70 0"
}

test "a plan that's one bucket short doesn't fit, whatever room an unused cluster has" {
  expect shares("split\n 1 a\n 1 b", a: "cap 30%", b: "cap 69%") == "only 99 fit"
}

test "a branch with no weight takes no spill" {
  expect shares("split\n 1 a\n 0 b", a: "drained") == "only 0 fit"
}

test "a sliver doesn't grow when its neighbors are drained" {
  rules = "split\n 49% a\n 49% b\n sliver 2% c"
  expect shares(rules) == "49 49 2"
  expect shares(rules, a: "drained") == "0 98 2"
  expect shares(rules, a: "drained", b: "drained") == "only 0 fit"
}

test "a sliver that's full spills like any other branch" {
  expect shares("split\n 3 a\n 1 b\n sliver 1 c", c: "cap 4%") == "72 24 4"
}

test "a sliver shrinks with its split" {
  expect shares("fallback\n split\n  90% a\n  sliver 10% c\n b", a: "cap 45%") == "45 50 5"
}

fn pour_sketch(sketch: model.Sketch) -> Flow? {
  pour(plan_file.parse(sketch.source())) catch DoesNotFit(_) { return none }
}

fn as_float(share: Fraction) -> F64 {
  share.decimal(9).trim_prefix("~").to_float() else panic("a decimal is a number")
}

test "shares match a model that sends traffic drop by drop" (seed: u64) {
  var rng = random.new(seed)
  for buckets in [1, 7, 100] {
    sketch = model.random_sketch(edit rng, buckets)
    (poured, expected) = (pour_sketch(sketch), sketch.shares())
    expect (poured is none) == (expected is none)
    (some(flow), some(amounts)) = (poured, expected) else continue
    for id, at in sketch.declared {
      expect (as_float(flow.shares[id]) - amounts[at]).abs() < 1e-6
    }

    expect fraction.sum(flow.shares) == Fraction(buckets)
  }
}

test "the routes to a cluster add up to its share" (seed: u64) {
  var rng = random.new(seed)
  sketch = model.random_sketch(edit rng, 60)
  flow = pour_sketch(sketch) else return
  var totals = List.filled(sketch.declared.size, Fraction(0))
  for id, rule in plan_file.parse(sketch.source()).rules {
    :send(at) = rule.action else continue
    totals[at] = totals[at].plus(flow.carried[id])
  }

  expect totals == flow.shares
}

test "a rule carries what its branches do, and a sliver no more than its part" (seed: u64) {
  var rng = random.new(seed)
  sketch = model.random_fleet(edit rng, 60)
  carried = pour_sketch(sketch)?.carried else return
  expect carried[0] == Fraction(60)
  for id, rule in plan_file.parse(sketch.source()).rules {
    if rule.action is :send(_) { continue }
    expect fraction.sum(rule.branch_rules().map(branch => carried[branch])) == carried[id]

    :split(branches) = rule.action else continue
    per_weight = carried[id].over(plan.total_weight(branches))
    for sliver in branches.filter(branch => branch.is_sliver) {
      expect not per_weight.times(sliver.weight).is_below(carried[sliver.rule])
    }
  }
}

test "without slivers, a plan is only refused if its clusters lack the room" (seed: u64) {
  var rng = random.new(seed), capacity = 0
  sketch = model.random_sketch(edit rng, 12, plain: true)
  for at, site in sketch.sites {
    if sketch.top.sites().has(at) { capacity += site.goal_limit }
  }

  expect (pour_sketch(sketch) is none) == (capacity < 12)
}
