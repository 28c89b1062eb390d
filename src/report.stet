// Tells the engineer what a plan does.
import unicode
import ./bucket_table { BucketTable }
import ./compiler { Compiled }
import ./explanation
import ./fraction { Fraction }
import ./moves
import ./plan { Cluster, Plan }

pub fn describe(input: Plan, previous: BucketTable?, compiled: Compiled) -> Text {
  changes = if previous is some(was) {
    describe_moves(input, was, compiled.next)
  } else {
    "There's no previous table, so every bucket is new.\n"
  }

  reasons = explanation.of_shares(input, compiled)
  [summary(input, previous, compiled), reasons, changes].join("\n")
}

// A row for each cluster of the plan, and then for each that's only in the previous table.
fn summary(input: Plan, previous: BucketTable?, compiled: Compiled) -> Text {
  held = previous?.counts_by_name() else Map<Text, Int>()
  var rows: List<List<Text>> = [["cluster", "share", "buckets", "before", "change"]]
  for id, cluster in input.clusters {
    count = compiled.counts[id]
    share = compiled.flow.shares[id]
    before = held.get(cluster.name) else 0
    rows.push(row(cluster.name, input.percent(share), count, before, status(input, cluster, share)))
  }

  planned = Set.of(input.cluster_names())
  for name, before in held {
    if not planned.has(name) { rows.push(row(name, "0%", 0, before, "not in the plan")) }
  }

  unicode.format_table(rows, [:left, :right, :right, :right, :right])
}

fn row(name: Str, share: Str, count: Int, before: Int, note: Str) -> List<Text> {
  change = if count > before { "+{count - before}" } else { "{count - before}" }
  var cells: List<Text> = [name, share, "{count}", "{before}", change]
  if not note.is_empty() { cells.push(note) }
  cells
}

fn status(input: Plan, cluster: Cluster, share: Fraction) -> Str {
  if cluster.status is not :active { return cluster.status.name }
  if cluster.is_full(share, input.buckets) { "full" } else { "" }
}

fn describe_moves(input: Plan, previous: BucketTable, next: BucketTable) -> Text {
  all_moves = moves.between(previous, next)
  total = all_moves.sum(move => move.buckets.size)
  if total == 0 { return "No bucket changes owner.\n" }

  var text = "Changing owner: {plan.buckets_text(total)} ({input.percent(Fraction(total))})\n"
  for move in all_moves {
    ranges = moves.as_ranges(move.buckets)
    text.add("  {move.from} -> {move.to}: {plan.buckets_text(move.buckets.size)} ({ranges})\n")
  }

  text
}
