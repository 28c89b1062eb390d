// Tells the engineer what a plan does.
import unicode
import ./compiler { Compiled }
import ./plan { Plan }

pub fn describe(input: Plan, compiled: Compiled) -> Text { summary(input, compiled) }

fn summary(input: Plan, compiled: Compiled) -> Text {
  var rows: List<List<Text>> = [["cluster", "share", "buckets"]]
  for id, cluster in input.clusters {
    rows.push([cluster.name, input.percent(compiled.flow.shares[id]), "{compiled.counts[id]}"])
  }

  unicode.format_table(rows, [:left, :right, :right])
}
