import random
import tasks
import ./fraction { Fraction }
import ./model
import ./plan_file
import ./table_helpers { moved_buckets, owner_names, table_text }

// Tables are written here with a letter for each bucket.
fn next_table(text: Str, previous: Str?, step: BucketCount? = none) -> Text {
  was = previous.map(letters => bucket_table.parse(table_text(letters.chars.map(c => "{c}"))))
  owner_names(compile(plan_file.parse(text), was, step).next).join("")
}

fn thirds(b: Str = "") -> Text {
  "buckets 7\ncluster a\ncluster b {b}\ncluster c\nsplit\n 1 a\n 1 b\n 1 c"
}

test "a first table" { expect next_table(thirds(), none) == "aaabbcc" }

test "draining a cluster moves its buckets and no others" {
  expect next_table(thirds(b: "drained"), "cbacbac") == "caacaac"
}

test "a cluster that has left the plan gives up its buckets" {
  expect next_table(thirds(), "xbxcbac") == "abacbac"
}

test "a name in another case is another cluster" {
  expect next_table(thirds(), "BBaaacc") == "bbaaacc"
  expect next_table(thirds(), "ccBBAAA") == "ccaaabb"
}

test "reordering the plan moves nothing" {
  reordered = "buckets 7\ncluster c\ncluster b\ncluster a\nsplit\n 1 b\n 1 c\n 1 a"
  expect next_table(reordered, "aaabbcc") == "aaabbcc"
}

test "rounding doesn't lift a cluster over its cap" {
  // A third of 7 is under 34%, but the 3 buckets that b holds are over it.
  expect next_table(thirds(b: "cap 34%"), "aabbbcc") == "aabbacc"
}

test "a table of another size isn't reshuffled" {
  expect next_table(thirds(), "abc") fails WrongSize { buckets: 3 }
}

test "a plan is refused before its table is allocated" {
  text = "buckets 16777216\ncluster a cap 75%\na"
  limits = tasks.Limits { memory: 1 << 20 }
  expect tasks.isolated(limits, () => next_table(text, none)) fails flow.DoesNotFit { .. }
}

// Returns how many buckets the first of two regions gets. Each is its part of the top split, and
// its number of equal clusters.
fn first_region_gets(buckets: Int, first: (Str, Size), second: (Str, Size)) -> Int {
  var clusters = "", rules = "split\n"
  for region, (portion, size) in [first, second] {
    rules.add(" {portion} split\n")
    for site in 0..size {
      clusters.add("cluster r{region}-{site}\n")
      rules.add("  1 r{region}-{site}\n")
    }
  }

  compile(plan_file.parse("buckets {buckets}\n{clusters}{rules}"), none).counts[..first.1].sum()
}

test "rounding a region's clusters doesn't change the region's share" {
  expect first_region_gets(100, ("50%", 20), ("50%", 20)) == 50
  expect first_region_gets(1000, ("50%", 300), ("50%", 400)) == 500
}

test "rounding a sliver's clusters doesn't make it grow or vanish" {
  expect first_region_gets(1000, ("sliver 1%", each(4, 16, 25)), ("99%", each(12, 20))) == 10
}

test "the clusters of any one rule are together less than a bucket from their share" (seed: u64) {
  var rng = random.new(seed)
  for buckets in [7, 30, 100] {
    sketch = model.random_fleet(edit rng, buckets)
    shares = sketch.shares() else continue
    counts = compile(plan_file.parse(sketch.source()), none).counts
    everywhere = sketch.top.sites()
    for rule in sketch.top.rules() {
      // A table doesn't say which rule sent a bucket to a cluster that several share.
      sites = rule.sites()
      if everywhere.count(at => sites.has(at)) > sites.size { continue }

      var error = 0.0
      for at in Set.of(sites) { error += F64(counts[at]) - shares[at] }
      expect error.abs() < 1.0 - 1e-6
    }
  }
}

test "a first table is written whole, whatever the step" {
  expect next_table(thirds(), none, step: 1) == "aaabbcc"
}

test "a cluster that's drained or not in the plan empties at once, and a leaving one by steps" {
  expect next_table(thirds(b: "drained"), "abbbbbc", step: 1) == "aaaaccc"
  expect next_table(thirds(), "axxxxxc", step: 1) == "aaabbcc"
  expect next_table(thirds(b: "leaving"), "abbbbbc", step: 1) == "abbbbac"
}

test "a step brings a cluster down to its cap, even if it's leaving" {
  expect next_table(thirds(b: each("cap 50%", "cap 50% leaving")), "abbbbbc", step: 1) == "abbbacc"
}

test "a kept bucket stays, and another moves instead" {
  expect next_table(thirds(), "aaaaaaa") == "aaabbcc"
  expect next_table("keep 6\nkeep 4\n{thirds()}", "aaaaaaa") == "abbcaca"
  expect next_table("keep 6\nkeep 4\n{thirds()}", "aaaaaaa", step: 2) == "aaabaca"
}

test "keep lines may overlap, in any order" {
  keeps = each("keep 5-6\nkeep 4-5", "keep 4-6\nkeep 5", "keep 6\nkeep 4\nkeep 5\nkeep 6")
  expect next_table("{keeps}\n{thirds()}", "aaaaaaa") == "bbccaaa"
}

test "keeping buckets doesn't change a first table, or one that's at its goal" {
  text = "keep {each("6", "2-4", "0-6")}\n{thirds()}"
  expect next_table(text, none) == "aaabbcc"
  expect next_table(text, "cbacbac") == "cbacbac"
}

test "a kept bucket doesn't stay with a cluster that's drained or not in the plan" {
  step = each(none, some(BucketCount(1)))
  expect next_table("keep 3\n{thirds(b: "drained")}", "abbbbbc", step) == "aaaaccc"
  expect next_table("keep 3\n{thirds()}", "axxxxxc", step) == "aaabbcc"
}

test "kept buckets don't hold a cluster above its cap or its share" {
  expect next_table("keep 2-5\n{thirds(b: "cap 50%")}", "abbbbbc", step: 1) == "aabbbcc"
  expect next_table("keep 2-5\n{thirds()}", "abbbbbc") == "aabbbcc"
}

test "a leaving cluster gives up a kept bucket in its last step" {
  text = "keep 5\n{thirds(b: "leaving")}"
  expect next_table(text, "aaacbbc", step: 1) == "aaacabc"
  expect next_table(text, "aaacabc", step: 1) == "aaacacc"
}

// A table whose owners are a few of the sketch's sites, declared or not.
fn random_table(edit rng: random.Rng, sketch: model.Sketch) -> BucketTable {
  names = rng.sample(List.filled_by(sketch.sites.size, at => model.name_of(at)), 1 + rng.below(7))
  owners = List<Size>.filled_by(sketch.buckets, _ => rng.below(names.size))
  BucketTable { names, owners }
}

// Repeats one plan and step until the goal is reached.
fn expect_steps_to_goal(sketch: model.Sketch, start: BucketTable, step: BucketCount) {
  input = plan_file.parse(sketch.source())
  goal = (compile(input, start) catch flow.DoesNotFit(_) { return }).counts
  var current = copy start, ever_moved = Set<Int>(), announced: Int? = none
  while announced != 0 {
    compiled = compile(input, current, step)
    (before, after) = (owner_names(current), owner_names(compiled.next))
    unforced = sketch.unforced(before)
    expect compiled.goal == goal and compiled.forced == sketch.buckets - unforced.sum()
    expect sketch.counts(after) == model.after_step(unforced, goal, step)
    expect after == sketch.reassign(before, sketch.counts(after))

    moved = moved_buckets(before, after)
    expect moved.size <= max(step, compiled.forced)
    expect not moved.any(bucket => ever_moved.has(bucket))
    if announced is some(left) { expect compiled.still_to_move() == max(left - step, 0) }

    ever_moved.extend(moved)
    announced = compiled.still_to_move()
    current = compiled.next
  }

  expect sketch.counts(owner_names(current)) == goal
}

test "steps reach the first run's goal as announced, and move no bucket twice" (seed: u64) {
  var rng = random.new(seed)
  buckets = 1 + rng.below(40)
  for sketch in [model.random_sketch(edit rng, buckets), model.random_ties(edit rng, buckets)] {
    start = random_table(edit rng, sketch)
    for step in [1, 1 + rng.below(buckets)] { expect_steps_to_goal(sketch, start, step) }
  }
}

// The remainders of the shares that are rounded up, whichever clusters have them.
fn remainders_won(compiled: Compiled) -> List<Text> {
  var won = List<Text>()
  for id, share in compiled.flow.shares {
    floor = share.floor()
    if compiled.goal[id] > floor { won.push("{share.minus(Fraction(floor))}") }
  }

  won.sorted()
}

test "keep lines choose which buckets move, and change a count only by a tie" (seed: u64) {
  var rng = random.new(seed)
  buckets = 1 + rng.below(40)
  for free in [model.random_sketch(edit rng, buckets), model.random_ties(edit rng, buckets)] {
    if free.shares() is none { continue }
    var sketch = copy free
    sketch.add_keeps(edit rng)
    (plain, input) = (plan_file.parse(free.source()), plan_file.parse(sketch.source()))
    expect compile(input, none).next == compile(plain, none).next

    start = random_table(edit rng, sketch)
    whole = compile(input, start)
    expect remainders_won(whole) == remainders_won(compile(plain, start))
    expect owner_names(whole.next) == sketch.reassign(owner_names(start), whole.counts)
    expect compile(plain, whole.next).next == whole.next
    for step in [1, 1 + rng.below(buckets)] { expect_steps_to_goal(sketch, start, step) }
  }
}

test "a tie that keep lines decide stays decided, in steps and under other lines" (seed: u64) {
  var rng = random.new(seed)
  free = model.random_ties(edit rng, 1 + rng.below(20))
  var sketch = copy free, other = copy free
  sketch.add_many_keeps(edit rng)
  other.add_many_keeps(edit rng)
  owners = sketch.random_crowd(sketch.shares() else panic("no cluster has a cap"), edit rng)
  start = BucketTable { names: model.names, owners }
  expect_steps_to_goal(sketch, start, 1)

  settled = compile(plan_file.parse(sketch.source()), start).next
  for later in [free, sketch, other] {
    expect compile(plan_file.parse(later.source()), settled).next == settled
  }
}
