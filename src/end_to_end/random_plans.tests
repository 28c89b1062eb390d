// Random plans, whose saved tables and reports are compared with src/model.tests.
import random
import server/scenarios { CommandResult, read_file, run_command, write_file }
import ../main { saved_owners, with_tool, write_table }
import ../model
import ../table_helpers { moved_buckets }

fn expect_follows_plan(sketch: model.Sketch, shares: [F64], before: [Text], after: [Text]) {
  expect after.size == sketch.buckets
  expect after.all(owner => sketch.declared.any(at => model.names[at] == owner))

  var gained = 0
  for at, name in model.names {
    count = after.count(owner => owner == name)
    expect count <= sketch.sites[at].goal_limit
    expect (F64(count) - shares[at]).abs() < 1.0 - 1e-6
    gained += max(count - before.count(owner => owner == name), 0)
  }

  var changed = 0
  for bucket, owner in after { changed += Int(before.get(bucket) != owner) }
  expect changed == gained
}

// Returns the buckets of a list such as "0-2, 7".
fn buckets_in(ranges: Str) -> List<Int> {
  var buckets = List<Int>()
  for range in ranges.split(',') {
    ends = range.trim().split('-').map(end => end.to_int() else panic("a bucket is a number"))
    for bucket in ends[0]..=ends[ends.size - 1] { buckets.push(bucket) }
  }

  buckets
}

// The summary has each cluster's counts, and making the listed moves gives the new table.
fn expect_report_matches(printed: Str, sketch: model.Sketch, before: [Text], after: [Text]) {
  lines = printed.lines()
  for row, at in sketch.declared {
    name = model.names[at]
    cells = lines[row + 1].words().list()
    (now, was) = (after.count(owner => owner == name), before.count(owner => owner == name))
    expect cells[0] == name
    expect cells[2..5].map(cell => cell.to_int()) == [now, was, now - was]
  }

  if before.is_empty() { return }
  var replayed = copy before
  for line in lines {
    words = line.words().list()
    [from, "->", to, count, ..] = words else continue
    buckets = buckets_in((line.cut('(').1 else "").trim_suffix(")"))
    expect count.to_int() == buckets.size
    for bucket in buckets {
      expect replayed[bucket] == from and before[bucket] != after[bucket]
      replayed[bucket] = to.trim_suffix(":")
    }
  }

  expect replayed == after
}

// A row has the note just if its cluster has a share and its goal is no bucket.
fn expect_empty_shares_flagged(printed: Str, sketch: model.Sketch, goal: [Size]) {
  shares = sketch.shares() else panic("the plan fits")
  lines = printed.lines()
  for row, at in sketch.declared {
    expect lines[row + 1].ends_with("  rounded to none") == (shares[at] > 1e-7 and goal[row] == 0)
  }
}

// The right buckets moved, and the report names those of them that are kept.
fn expect_keeps_follow(printed: Str, sketch: model.Sketch, before: [Text], after: [Text]) {
  if before.is_empty() { return }
  expect after == sketch.reassign(before, sketch.counts(after))

  moved = moved_buckets(before, after)
  named = printed.lines()
    .filter(line => line.starts_with("Kept, but moved: "))
    .flat_map(line => { buckets_in((line.cut('(').1 else "").cut(')').0) })

  expect named == moved.filter(bucket => sketch.is_kept(bucket))
}

// Runs the plan on the table called "live", and compares what's saved with the model.
fn expect_run_follows(sketch: model.Sketch) {
  write_file("plan", sketch.source())
  (text, before) = (read_file("live"), saved_owners("live"))
  CommandResult { exit_code, stdout, .. } = run_command("plan live")
  shares = sketch.shares() else {
    expect exit_code == 1 and read_file("live") == text
    return
  }

  after = saved_owners("live")
  expect exit_code == 0
  expect_follows_plan(sketch, shares, before, after)
  expect_report_matches(stdout, sketch, before, after)
  expect_keeps_follow(stdout, sketch, before, after)
  expect_empty_shares_flagged(stdout, sketch, sketch.counts(after))
  expect run_command("plan live").stdout.contains("No bucket changes owner.")
  expect saved_owners("live") == after
}

test "a series of random plans obeys every rule in the saved table" (seed: u64) with scenarios {
  var rng = random.new(seed)
  buckets = 1 + rng.below(40)
  with_tool(() => {
    for _ in 0..4 { expect_run_follows(model.random_sketch(edit rng, buckets)) }
  })
}

type Edits = List<model.Edit> where it.size <= 6

test "every rule holds as clusters join, leave and change places" (seed: u64, edits: Edits)
    with scenarios {
  var rng = random.new(seed)
  buckets = 1 + rng.below(40)
  var sketch = model.random_sketch(edit rng, buckets)
  while sketch.shares() is none { sketch.apply(:rewrite, edit rng) }
  with_tool(() => {
    expect_run_follows(sketch)
    for change in edits {
      before = read_file("live")
      sketch.apply(change, edit rng)
      expect_run_follows(sketch)
      if change is :reorder | :change_keeps { expect read_file("live") == before }
    }
  })
}

// Takes one step on the table called "live", and compares it with a run that has no step.
fn expect_step_follows(sketch: model.Sketch, step: Int) {
  write_file("plan", sketch.source())
  write_file("whole", read_file("live") else panic("there's a table"))
  before = saved_owners("live")
  whole = run_command("plan whole")
  result = run_command("plan live --step {step}")
  after = saved_owners("live")
  if whole.exit_code != 0 {
    expect result == whole and after == before
    return
  }

  (unforced, goal) = (sketch.unforced(before), sketch.counts(saved_owners("whole")))
  expect sketch.counts(after) == model.after_step(unforced, goal, step)
  expect sketch.unforced(after).sum() == sketch.buckets
  expect result.exit_code == if sketch.counts(after) == goal { 0 } else { 4 }
  expect result.stdout.contains("\nStill to move: ") == (result.exit_code == 4)
  expect result.stdout.contains("\nForced: ") == (sketch.buckets - unforced.sum() > step)
  expect_report_matches(result.stdout, sketch, before, after)
  expect_keeps_follow(result.stdout, sketch, before, after)
  expect_empty_shares_flagged(result.stdout, sketch, goal)
}

test "the plan may change between steps" (seed: u64, edits: Edits) with scenarios {
  var rng = random.new(seed)
  buckets = 1 + rng.below(40)
  var sketch = model.random_sketch(edit rng, buckets)
  while sketch.shares() is none { sketch.apply(:rewrite, edit rng) }
  with_tool(() => {
    write_table("live", [("a", buckets)])
    for change in edits {
      expect_step_follows(sketch, 1 + rng.below(5))
      sketch.apply(change, edit rng)
    }
  })
}
