// Caps, drains and rounding: the shares that a plan gives, and the plans that are refused.
import server/scenarios { CommandResult, read_file, run_command, write_file }
import ../main { failure, halves, old_table, saved_owners, with_tool }
import ../table_helpers { in_runs, table_text }

test "a plan that can't fit is refused, and the table stays as it was" with scenarios {
  with_tool(() => {
    expect run_command("too-big {each("table", "table -n", "new")}") == failure(1, """
      the plan doesn't fit: its rules can only fill 3 of 4 buckets
        a is full: its cap of 75% allows 3 buckets
        b is drained
      """)
    expect read_file("table") == old_table and read_file("new") is none
  })
}

test "a leaving cluster is treated as a drained one, but for the word" with scenarios {
  with_tool(() => {
    a = each("", "cap 75%")
    write_file("plan", halves(a, b: "drained"))
    write_file("other", old_table)
    drained = run_command("plan other")
    write_file("plan", halves(a, b: "leaving"))
    expect run_command("plan table") == CommandResult {
      exit_code: drained.exit_code,
      stdout: drained.stdout.replace("drained", "leaving"),
      stderr: drained.stderr.replace("drained", "leaving"),
    }

    expect read_file("table") == read_file("other")
  })
}

test "a trial that's rounded to no bucket is flagged" with scenarios {
  with_tool(() => {
    text = """
      buckets 100
      cluster prod
      cluster trial
      cluster idle
      split
        99.6% prod
        sliver 0.4% trial
      """
    write_file("trial.plan", text)
    report = """
      cluster  share  buckets  before  change
      prod     99.6%      100       0    +100
      trial     0.4%        0       0       0  rounded to none
      idle        0%        0       0       0

      prod: 100 buckets
        Line 6 sends it 99.6%
          by way of 99.6% of the split on line 5
        Its exact share is 498/5 buckets (99.6), which is rounded up.

      trial: 0 buckets
        Line 7 sends it 0.4%
          by way of a 0.4% sliver of the split on line 5
        Its exact share is 2/5 buckets (0.4), which is rounded down.

      idle: 0 buckets
        No rule sends to it.

      There's no previous table, so every bucket is new.

      The table is saved.

      """
    expect run_command("trial.plan t") == CommandResult { stdout: report }
    expect saved_owners("t") == List<Text>.filled(100, "prod")
  })
}

test "a report gives a cap with every digit that it needs" with scenarios {
  with_tool(() => {
    text = """
      buckets 100
      cluster a cap 49.99999990%
      cluster b
      split
        1 a
        1 b
      """
    write_file("cap.plan", text)
    report = """
      cluster  share  buckets  before  change
      a          49%       49       0     +49  full
      b          51%       51       0     +51

      a: 49 buckets
        Line 5 sends it 49% (50% without caps and drains)
          by way of 1/2 of the split on line 4
        It is full: its cap of 49.9999999% allows 49 buckets.

      b: 51 buckets
        Line 6 sends it 51% (50% without caps and drains)
          by way of 1/2 of the split on line 4
          with spill from a

      There's no previous table, so every bucket is new.

      The table is saved.

      """
    expect run_command("cap.plan t") == CommandResult { stdout: report }
    expect saved_owners("t").join("") == "a".repeat(49) + "b".repeat(51)
  })
}

test "a refusal gives a cap with every digit that it needs" with scenarios {
  with_tool(() => {
    write_file(
      "tight.plan",
      "buckets 100\ncluster a cap 49.9999999%\ncluster b cap 50%\nsplit\n  1 a\n  1 b\n",
    )
    expect run_command("tight.plan t") == failure(1, """
      the plan doesn't fit: its rules can only fill 99 of 100 buckets
        a is full: its cap of 49.9999999% allows 49 buckets
        b is full: its cap of 50% allows 50 buckets
      """)
    expect read_file("t") is none
  })
}

test "regions share a capped cluster, and then its drain is previewed" with scenarios {
  with_tool(() => {
    text = """
      buckets 20
      cluster hub cap 40%
      cluster west
      cluster east
      split world
        75% fallback americas
          hub
          west
        25% fallback europe
          hub
          east
      """
    write_file("world.plan", text)
    first = """
      cluster  share  buckets  before  change
      hub        40%        8       0      +8  full
      west       45%        9       0      +9
      east       15%        3       0      +3

      hub: 8 buckets
        Line 7 sends it 30% (75% without caps and drains)
          by way of 75% of world > choice 1 of americas
        Line 10 sends it 10% (25% without caps and drains)
          by way of 25% of world > choice 1 of europe
        It is full: its cap of 40% allows 8 buckets.

      west: 9 buckets
        Line 8 sends it 45% (0% without caps and drains)
          by way of 75% of world > choice 2 of americas
          with spill from hub

      east: 3 buckets
        Line 11 sends it 15% (0% without caps and drains)
          by way of 25% of world > choice 2 of europe
          with spill from hub

      There's no previous table, so every bucket is new.

      The table is saved.

      """
    expect run_command("world.plan t") == CommandResult { stdout: first }
    saved = table_text(in_runs([("hub", 8), ("west", 9), ("east", 3)]))
    expect read_file("t") == saved

    drain = """
      buckets 20
      cluster hub cap 40% drained
      cluster west
      cluster east
      keep 4-9
      split world
        75% fallback americas
          hub
          west
        25% fallback europe
          hub
          east
      """
    write_file("drain.plan", drain)
    second = """
      cluster  share  buckets  before  change
      hub         0%        0       8      -8  drained
      west       75%       15       9      +6
      east       25%        5       3      +2

      hub: 0 buckets
        Line 8 sends it 0% (75% without caps and drains)
          by way of 75% of world > choice 1 of americas
        Line 11 sends it 0% (25% without caps and drains)
          by way of 25% of world > choice 1 of europe
        It is drained.

      west: 15 buckets
        Line 9 sends it 75% (0% without caps and drains)
          by way of 75% of world > choice 2 of americas
          with spill from hub

      east: 5 buckets
        Line 12 sends it 25% (0% without caps and drains)
          by way of 25% of world > choice 2 of europe
          with spill from hub

      Changing owner: 8 buckets (40%)
        hub -> west: 6 buckets (0-5)
        hub -> east: 2 buckets (6-7)
      Kept, but moved: 4 buckets (4-7), since no other bucket of the same cluster could move instead.
      Forced: 8 buckets, which is more than the step of 3.

      Dry run: nothing was written.

      """
    expect run_command("drain.plan t -n --step 3") == CommandResult { stdout: second }
    expect read_file("t") == saved
  })
}

test "an even split between regions stays even when their clusters are rounded" with scenarios {
  with_tool(() => {
    text = """
      buckets 10
      cluster a
      cluster b
      cluster c
      cluster d
      split world
        1 split north
          1 a
          1 b
        1 split south
          1 c
          1 d
      """
    write_file("regions.plan", text)
    report = """
      cluster  share  buckets  before  change
      a          25%        3       0      +3
      b          25%        2       0      +2
      c          25%        3       0      +3
      d          25%        2       0      +2

      a: 3 buckets
        Line 8 sends it 25%
          by way of 1/2 of world > 1/2 of north
        Its exact share is 5/2 buckets (2.5), which is rounded up.

      b: 2 buckets
        Line 9 sends it 25%
          by way of 1/2 of world > 1/2 of north
        Its exact share is 5/2 buckets (2.5), which is rounded down.

      c: 3 buckets
        Line 11 sends it 25%
          by way of 1/2 of world > 1/2 of south
        Its exact share is 5/2 buckets (2.5), which is rounded up.

      d: 2 buckets
        Line 12 sends it 25%
          by way of 1/2 of world > 1/2 of south
        Its exact share is 5/2 buckets (2.5), which is rounded down.

      There's no previous table, so every bucket is new.

      The table is saved.

      """
    expect run_command("regions.plan t") == CommandResult { stdout: report }
    expect saved_owners("t").join("") == "aaabbcccdd"
  })
}

test "a plan is refused if only a sliver has room" with scenarios {
  with_tool(() => {
    text = """
      buckets 100
      cluster prod drained
      cluster trial
      split
        99% prod
        sliver 1% trial
      """
    write_file("trial.plan", text)
    expect run_command("trial.plan t") == failure(1, """
      the plan doesn't fit: its rules can only fill 0 of 100 buckets
        prod is drained
        trial has room, but no rule spills to it
      """)
    expect read_file("t") is none
  })
}
