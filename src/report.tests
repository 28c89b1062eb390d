import ./bucket_table
import ./compiler
import ./plan_file
import ./table_helpers { all_to }

fn report_on(text: Str, previous: Str?, step: BucketCount? = none) -> Text {
  input = plan_file.parse(text)
  was = previous.map(lines => bucket_table.parse(lines))
  describe(input, was, compiler.compile(input, was, step), step)
}

const sample = """
  buckets 6
  cluster a cap 1 bucket
  cluster b drained
  cluster c
  fallback
    a
    b
    c
  """

test "the report compares the new table with the previous one" {
  text = report_on(sample, "0 b\n1 b\n2 b\n3 gone\n4 c\n5 b\n")
  expect text.starts_with("""
    cluster     share  buckets  before  change
    a        ~16.667%        1       0      +1  full
    b              0%        0       4      -4  drained
    c        ~83.333%        5       1      +4
    gone           0%        0       1      -1  not in the plan

    """)
  expect text.ends_with("""

    Changing owner: 5 buckets (~83.333%)
      b -> a: 1 bucket (0)
      b -> c: 3 buckets (1-2, 5)
      gone -> c: 1 bucket (3)

    """)
}

test "the report says when there's nothing to compare, or nothing moves" {
  expect report_on(sample, none).ends_with("\nThere's no previous table, so every bucket is new.\n")
  expect report_on(sample, "0 c\n1 c\n2 a\n3 c\n4 c\n5 c\n")
    .ends_with("\nNo bucket changes owner.\n")
}

test "the share that's shown is the exact one, and being rounded up to a cap isn't being full" {
  text = report_on("buckets 7\ncluster a cap 4 buckets\ncluster b\nsplit\n 1 a\n 1 b", none)
  expect text.starts_with("""
    cluster  share  buckets  before  change
    a          50%        4       0      +4
    b          50%        3       0      +3

    a: 4 buckets
      Line 5 sends it 50%
        by way of 1/2 of the split on line 4
      Its exact share is 7/2 buckets (3.5), which is rounded up.

    """)
}

test "the notes and the rounding of an unfinished step describe the goal" {
  text = "buckets 7\ncluster a cap 2 buckets\ncluster b\ncluster c\nsplit\n 9 a\n 2 b\n 1 c"
  printed = report_on(text, all_to("b", 7), step: 1)
  expect printed.starts_with("""
    cluster     share  buckets  before  change  goal
    a        ~28.571%        1       0      +1     2  full
    b        ~47.619%        6       7      -1     3
    c        ~23.810%        0       0       0     2

    a: 1 bucket, on the way to 2

    """)
  expect printed.contains("which is rounded down.\n\nc: 0 buckets, on the way to 2\n")
  expect printed.contains("which is rounded up.\n\nChanging owner")
}

test "a step that reaches the goal is only mentioned if the forced moves exceed it" {
  previous = all_to("b", 6)
  expect report_on(sample, none, step: 1) == report_on(sample, none)
  expect report_on(sample, previous, step: 6) == report_on(sample, previous)
  expect report_on(sample, previous, step: 5)
    == report_on(sample, previous) + "Forced: 6 buckets, which is more than the step of 5.\n"
}

test "a last step that's short counts as a step" {
  (step, left) = each(
    (1, "1999 buckets (99.95%), in 1999 more steps"),
    (999, "1001 buckets (50.05%), in 2 more steps"),
    (1000, "1000 buckets (50%), in 1 more step"),
    (1999, "1 bucket (0.05%), in 1 more step"),
  )
  expect report_on("buckets 2000\ncluster a\ncluster b\na", all_to("b", 2000), step)
    .ends_with(")\nStill to move: {left}.\n")
}

test "the report names the kept buckets that had to move" {
  previous = "0 b\n1 b\n2 b\n3 gone\n4 c\n5 b\n"
  expect report_on("keep 2-5\n{sample}", previous, step: 1).ends_with("""
      gone -> c: 1 bucket (3)
    Kept, but moved: 3 buckets (2-3, 5), since no other bucket of the same cluster could move instead.
    Forced: 5 buckets, which is more than the step of 1.

    """)
  expect report_on("keep 4\n{sample}", previous) == report_on("\n{sample}", previous)
}
