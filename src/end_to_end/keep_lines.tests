// Holding buckets in place with `keep` lines.
import server/scenarios { CommandResult, run_command, write_file }
import ../main { expect_mistake, saved_owners, with_tool, write_table }

test "a bucket is kept as its cluster shrinks, and removing the line moves nothing" with scenarios {
  with_tool(() => {
    even = """
      buckets 10
      cluster east
      cluster west
      keep 4
      split
        50% east
        50% west
      """
    write_file("even.plan", even)
    first = """
      cluster  share  buckets  before  change
      east       50%        5       0      +5
      west       50%        5       0      +5

      east: 5 buckets
        Line 6 sends it 50%
          by way of 50% of the split on line 5

      west: 5 buckets
        Line 7 sends it 50%
          by way of 50% of the split on line 5

      There's no previous table, so every bucket is new.

      The table is saved.

      """
    expect run_command("even.plan web.table") == CommandResult { stdout: first }
    expect saved_owners("web.table").join(" ")
      == "east east east east east west west west west west"

    less = """
      buckets 10
      cluster east
      cluster west
      keep 4
      split
        30% east
        70% west
      """
    write_file("less.plan", less)
    second = """
      cluster  share  buckets  before  change
      east       30%        3       5      -2
      west       70%        7       5      +2

      east: 3 buckets
        Line 6 sends it 30%
          by way of 30% of the split on line 5

      west: 7 buckets
        Line 7 sends it 70%
          by way of 70% of the split on line 5

      Changing owner: 2 buckets (20%)
        east -> west: 2 buckets (2-3)

      The table is saved.

      """
    expect run_command("less.plan web.table") == CommandResult { stdout: second }
    after = saved_owners("web.table")
    expect after.join(" ") == "east east west west east west west west west west"

    free = """
      buckets 10
      cluster east
      cluster west
      split
        30% east
        70% west
      """
    write_file("free.plan", free)
    third = """
      cluster  share  buckets  before  change
      east       30%        3       3       0
      west       70%        7       7       0

      east: 3 buckets
        Line 5 sends it 30%
          by way of 30% of the split on line 4

      west: 7 buckets
        Line 6 sends it 70%
          by way of 70% of the split on line 4

      No bucket changes owner.

      The table is saved.

      """
    expect run_command("free.plan web.table") == CommandResult { stdout: third }
    expect saved_owners("web.table") == after
  })
}

test "several keep lines hold buckets of several clusters" with scenarios {
  with_tool(() => {
    write_table("web.table", [("a", 10), ("b", 10)])
    text = """
      keep 8-11
      buckets 20
      cluster a
      cluster b
      keep 17
      cluster c
      cluster d
      keep 9-9
      keep 6  # our largest customer
      split
        6 a
        6 b
        3 c
        5 d
      """
    write_file("four.plan", text)
    report = """
      cluster  share  buckets  before  change
      a          30%        6      10      -4
      b          30%        6      10      -4
      c          15%        3       0      +3
      d          25%        5       0      +5

      a: 6 buckets
        Line 11 sends it 30%
          by way of 6/20 of the split on line 10

      b: 6 buckets
        Line 12 sends it 30%
          by way of 6/20 of the split on line 10

      c: 3 buckets
        Line 13 sends it 15%
          by way of 3/20 of the split on line 10

      d: 5 buckets
        Line 14 sends it 25%
          by way of 5/20 of the split on line 10

      Changing owner: 8 buckets (40%)
        a -> c: 3 buckets (3-5)
        a -> d: 1 bucket (7)
        b -> d: 4 buckets (15-16, 18-19)

      The table is saved.

      """
    expect run_command("four.plan web.table") == CommandResult { stdout: report }
    expect saved_owners("web.table").join("") == "aaacccadaabbbbbddbdd"
  })
}

test "a tie goes to the cluster that would lose a kept bucket, and stays with it" with scenarios {
  with_tool(() => {
    tie_plan = """
      buckets 6
      cluster a
      cluster b
      cluster c
      keep 3-5
      split
        5 a
        5 b
        2 c
      """
    write_file("tie.plan", tie_plan)
    write_table("t", [("a", 3), ("b", 3)])
    tie_report = """
      cluster     share  buckets  before  change
      a        ~41.667%        2       3      -1
      b        ~41.667%        3       3       0
      c        ~16.667%        1       0      +1

      a: 2 buckets
        Line 7 sends it ~41.667%
          by way of 5/12 of the split on line 6
        Its exact share is 5/2 buckets (2.5), which is rounded down.

      b: 3 buckets
        Line 8 sends it ~41.667%
          by way of 5/12 of the split on line 6
        Its exact share is 5/2 buckets (2.5), which is rounded up.

      c: 1 bucket
        Line 9 sends it ~16.667%
          by way of 2/12 of the split on line 6

      Changing owner: 1 bucket (~16.667%)
        a -> c: 1 bucket (2)

      The table is saved.

      """
    expect run_command("tie.plan t") == CommandResult { stdout: tie_report }
    expect saved_owners("t").join("") == "aacbbb"

    other_plan = """
      buckets 6
      cluster a
      cluster b
      cluster c
      keep 0-2
      split
        5 a
        5 b
        2 c
      """
    write_file("other.plan", other_plan)
    other_report = """
      cluster     share  buckets  before  change
      a        ~41.667%        2       2       0
      b        ~41.667%        3       3       0
      c        ~16.667%        1       1       0

      a: 2 buckets
        Line 7 sends it ~41.667%
          by way of 5/12 of the split on line 6
        Its exact share is 5/2 buckets (2.5), which is rounded down.

      b: 3 buckets
        Line 8 sends it ~41.667%
          by way of 5/12 of the split on line 6
        Its exact share is 5/2 buckets (2.5), which is rounded up.

      c: 1 bucket
        Line 9 sends it ~16.667%
          by way of 2/12 of the split on line 6

      No bucket changes owner.

      The table is saved.

      """
    expect run_command("other.plan t") == CommandResult { stdout: other_report }
    expect saved_owners("t").join("") == "aacbbb"
  })
}

test "a larger remainder wins over a kept bucket" with scenarios {
  with_tool(() => {
    text = """
      buckets 6
      cluster a
      cluster b
      cluster c
      keep 3-5
      split
        26 a
        24 b
        10 c
      """
    write_file("uneven.plan", text)
    write_table("t", [("a", 3), ("b", 3)])
    report = """
      cluster     share  buckets  before  change
      a        ~43.333%        3       3       0
      b             40%        2       3      -1
      c        ~16.667%        1       0      +1

      a: 3 buckets
        Line 7 sends it ~43.333%
          by way of 26/60 of the split on line 6
        Its exact share is 13/5 buckets (2.6), which is rounded up.

      b: 2 buckets
        Line 8 sends it 40%
          by way of 24/60 of the split on line 6
        Its exact share is 12/5 buckets (2.4), which is rounded down.

      c: 1 bucket
        Line 9 sends it ~16.667%
          by way of 10/60 of the split on line 6

      Changing owner: 1 bucket (~16.667%)
        b -> c: 1 bucket (5)
      Kept, but moved: 1 bucket (5), since no other bucket of the same cluster could move instead.

      The table is saved.

      """
    expect run_command("uneven.plan t") == CommandResult { stdout: report }
    expect saved_owners("t").join("") == "aaabbc"
  })
}

test "a dry run of a step passes over kept buckets" with scenarios {
  with_tool(() => {
    write_table("web.table", [("keep", 10)])
    text = """
      buckets 10
      cluster keep
      cluster new
      keep 9
      keep 7
      split
        40% keep
        60% new
      """
    write_file("step.plan", text)
    report = """
      cluster  share  buckets  before  change  goal
      keep       40%        7      10      -3     4
      new        60%        3       0      +3     6

      keep: 7 buckets, on the way to 4
        Line 7 sends it 40%
          by way of 40% of the split on line 6

      new: 3 buckets, on the way to 6
        Line 8 sends it 60%
          by way of 60% of the split on line 6

      Changing owner: 3 buckets (30%)
        keep -> new: 3 buckets (5-6, 8)
      Still to move: 3 buckets (30%), in 1 more step.

      Dry run: nothing was written.

      """
    expect run_command("step.plan web.table --step 3 --dry-run")
      == CommandResult { exit_code: 4, stdout: report }
    expect saved_owners("web.table") == List<Text>.filled(10, "keep")
  })
}

test "a step may take a kept bucket while another cluster has others" with scenarios {
  with_tool(() => {
    text = """
      buckets 6
      cluster a leaving
      cluster b leaving
      cluster c
      keep 0-2
      c
      """
    write_file("leave.plan", text)
    write_table("t", [("a", 3), ("b", 3)])
    report = """
      cluster  share  buckets  before  change  goal
      a           0%        2       3      -1     0  leaving
      b           0%        3       3       0     0  leaving
      c         100%        1       0      +1     6

      a: 2 buckets, on the way to 0
        No rule sends to it.
        It is leaving.

      b: 3 buckets, on the way to 0
        No rule sends to it.
        It is leaving.

      c: 1 bucket, on the way to 6
        Line 6 sends it 100%

      Changing owner: 1 bucket (~16.667%)
        a -> c: 1 bucket (2)
      Kept, but moved: 1 bucket (2), since no other bucket of the same cluster could move instead.
      Still to move: 5 buckets (~83.333%), in 5 more steps.

      The table is saved.

      """
    expect run_command("leave.plan t --step 1") == CommandResult { exit_code: 4, stdout: report }
    expect saved_owners("t").join("") == "aacbbb"
  })
}

test "a keep line that's outside the table or runs backwards is a mistake" with scenarios {
  with_tool(() => {
    expect_mistake(
      "buckets 10\ncluster east\nkeep 8-10\neast\n",
      "3: there's no bucket 10: the table's last is 9",
    )
    expect_mistake(
      "buckets 10\ncluster east\nkeep 2\nkeep 7-3\neast\n",
      "4: the range 7-3 runs backwards",
    )
  })
}

test "the top rule may send to a cluster called keep" with scenarios {
  with_tool(() => {
    write_table("web.table", [("keep", 4)])
    text = """
      buckets 4
      cluster keep
      keep 0-3
      keep
      """
    write_file("name.plan", text)
    report = """
      cluster  share  buckets  before  change
      keep      100%        4       4       0

      keep: 4 buckets
        Line 4 sends it 100%

      No bucket changes owner.

      The table is saved.

      """
    expect run_command("name.plan web.table") == CommandResult { stdout: report }
  })
}
