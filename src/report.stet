// Tells the engineer what a plan does.
import unicode
import ./bucket_table { BucketTable }
import ./compiler { Compiled }
import ./explanation
import ./fraction { Fraction }
import ./moves { Move }
import ./plan { BucketCount, Cluster, Plan }

pub fn describe(
  input: Plan,
  previous: BucketTable?,
  compiled: Compiled,
  step: BucketCount? = none,
) -> Text {
  changes = if previous is some(was) {
    progress = step.map(most => describe_step(input, compiled, most)) else ""
    describe_moves(input, was, compiled.next) + progress
  } else {
    "There's no previous table, so every bucket is new.\n"
  }

  reasons = explanation.of_shares(input, compiled)
  [summary(input, previous, compiled), reasons, changes].join("\n")
}

const goal_column = 5  // It's left out once the goal is reached.

// A row for each cluster of the plan, and then for each that's only in the previous table.
fn summary(input: Plan, previous: BucketTable?, compiled: Compiled) -> Text {
  held = previous?.counts_by_name() else Map<Text, Int>()
  var rows: List<List<Text>> = [["cluster", "share", "buckets", "before", "change", "goal"]]
  for id, cluster in input.clusters {
    count = compiled.counts[id]
    share = compiled.flow.shares[id]
    before = held.get(cluster.name) else 0
    goal = compiled.goal[id]
    note = status(input, cluster, share, goal)
    rows.push(row(cluster.name, input.percent(share), count, before, goal, note))
  }

  planned = Set.of(input.cluster_names())
  for name, before in held {
    if not planned.has(name) { rows.push(row(name, "0%", 0, before, 0, "not in the plan")) }
  }

  var alignments: List<unicode.Align> = [:left, :right, :right, :right, :right, :right]
  if compiled.is_finished() {
    _ = alignments.remove(goal_column)
    for edit cells in rows { _ = cells.remove(goal_column) }
  }

  unicode.format_table(rows, alignments)
}

fn row(name: Str, share: Str, count: Int, before: Int, goal: Int, note: Str) -> List<Text> {
  change = if count > before { "+{count - before}" } else { "{count - before}" }
  var cells: List<Text> = [name, share, "{count}", "{before}", change, "{goal}"]
  if not note.is_empty() { cells.push(note) }
  cells
}

fn status(input: Plan, cluster: Cluster, share: Fraction, goal: Size) -> Str {
  if cluster.status is not :active { return cluster.status.name }
  if goal == 0 and not share.is_zero() { return "rounded to none" }
  if cluster.is_full(share, input.buckets) { "full" } else { "" }
}

fn describe_moves(input: Plan, previous: BucketTable, next: BucketTable) -> Text {
  all_moves = moves.between(previous, next)
  total = all_moves.sum(move => move.buckets.size)
  if total == 0 { return "No bucket changes owner.\n" }

  var text = "Changing owner: {plan.buckets_text(total)} ({input.percent(Fraction(total))})\n"
  for move in all_moves {
    ranges = moves.as_ranges(move.buckets)
    text.add("  {move.from} -> {move.to}: {plan.buckets_text(move.buckets.size)} ({ranges})\n")
  }

  text + describe_kept_moves(input, all_moves)
}

fn describe_kept_moves(input: Plan, all_moves: [Move]) -> Text {
  is_kept = input.mark_kept()
  moved = all_moves.flat_map(move => move.buckets.filter(bucket => is_kept[bucket])).sorted()
  if moved.is_empty() { return "" }

  amount = "{plan.buckets_text(moved.size)} ({moves.as_ranges(moved)})"
  "Kept, but moved: {amount}, since no other bucket of the same cluster could move instead.\n"
}

fn describe_step(input: Plan, compiled: Compiled, step: BucketCount) -> Text {
  var text = ""
  if compiled.forced > step {
    forced = plan.buckets_text(compiled.forced)
    text.add("Forced: {forced}, which is more than the step of {step}.\n")
  }

  left = compiled.still_to_move()
  if left > 0 {
    amount = "{plan.buckets_text(left)} ({input.percent(Fraction(left))})"
    steps = if left <= step { "1 more step" } else { "{left.ceil_div(step)} more steps" }
    text.add("Still to move: {amount}, in {steps}.\n")
  }

  text
}
