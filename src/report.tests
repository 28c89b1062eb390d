import ./bucket_table
import ./compiler
import ./plan_file

fn report_on(text: Str, previous: Str?) -> Text {
  input = plan_file.parse(text)
  was = previous.map(lines => bucket_table.parse(lines))
  describe(input, was, compiler.compile(input, was))
}

const sample = """
  buckets 6
  cluster a cap 1 bucket
  cluster b drained
  cluster c
  fallback
    a
    b
    c
  """

test "the report compares the new table with the previous one" {
  text = report_on(sample, "0 b\n1 b\n2 b\n3 gone\n4 c\n5 b\n")
  expect text.starts_with("""
    cluster     share  buckets  before  change
    a        ~16.667%        1       0      +1  full
    b              0%        0       4      -4  drained
    c        ~83.333%        5       1      +4
    gone           0%        0       1      -1  not in the plan

    """)
  expect text.ends_with("""

    Changing owner: 5 buckets (~83.333%)
      b -> a: 1 bucket (0)
      b -> c: 3 buckets (1-2, 5)
      gone -> c: 1 bucket (3)

    """)
}

test "the report says when there's nothing to compare, or nothing moves" {
  expect report_on(sample, none).ends_with("\nThere's no previous table, so every bucket is new.\n")
  expect report_on(sample, "0 c\n1 c\n2 a\n3 c\n4 c\n5 c\n")
    .ends_with("\nNo bucket changes owner.\n")
}

test "the share that's shown is the exact one, and being rounded up to a cap isn't being full" {
  text = report_on("buckets 7\ncluster a cap 4 buckets\ncluster b\nsplit\n 1 a\n 1 b", none)
  expect text.starts_with("""
    cluster  share  buckets  before  change
    a          50%        4       0      +4
    b          50%        3       0      +3

    a: 4 buckets
      Line 5 sends it 50%
        by way of 1/2 of the split on line 4
      Its exact share is 7/2 buckets (3.5), which is rounded up.

    """)
}
