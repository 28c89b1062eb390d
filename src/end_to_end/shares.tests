// Caps, drains and rounding: the shares that a plan gives, and the plans that are refused.
import server/scenarios { CommandResult, read_file, run_command, write_file }
import ../main { failure, halves, old_table, saved_owners, with_tool }

test "a plan that can't fit is refused, and the table stays as it was" with scenarios {
  with_tool(() => {
    expect run_command("too-big {each("table", "table -n", "new")}") == failure(1, """
      the plan doesn't fit: its rules can only fill 3 of 4 buckets
        a is full: its cap of 75% allows 3 buckets
        b is drained
      """)
    expect read_file("table") == old_table and read_file("new") is none
  })
}

test "a leaving cluster is treated as a drained one, but for the word" with scenarios {
  with_tool(() => {
    a = each("", "cap 75%")
    write_file("plan", halves(a, b: "drained"))
    write_file("other", old_table)
    drained = run_command("plan other")
    write_file("plan", halves(a, b: "leaving"))
    expect run_command("plan table") == CommandResult {
      exit_code: drained.exit_code,
      stdout: drained.stdout.replace("drained", "leaving"),
      stderr: drained.stderr.replace("drained", "leaving"),
    }

    expect read_file("table") == read_file("other")
  })
}

test "a trial that's rounded to no bucket is flagged" with scenarios {
  with_tool(() => {
    text = """
      buckets 100
      cluster prod
      cluster trial
      cluster idle
      split
        99.6% prod
        sliver 0.4% trial
      """
    write_file("trial.plan", text)
    report = """
      cluster  share  buckets  before  change
      prod     99.6%      100       0    +100
      trial     0.4%        0       0       0  rounded to none
      idle        0%        0       0       0

      prod: 100 buckets
        Line 6 sends it 99.6%
          by way of 99.6% of the split on line 5
        Its exact share is 498/5 buckets (99.6), which is rounded up.

      trial: 0 buckets
        Line 7 sends it 0.4%
          by way of a 0.4% sliver of the split on line 5
        Its exact share is 2/5 buckets (0.4), which is rounded down.

      idle: 0 buckets
        No rule sends to it.

      There's no previous table, so every bucket is new.

      The table is saved.

      """
    expect run_command("trial.plan t") == CommandResult { stdout: report }
    expect saved_owners("t") == List<Text>.filled(100, "prod")
  })
}

test "a report gives a cap with every digit that it needs" with scenarios {
  with_tool(() => {
    text = """
      buckets 100
      cluster a cap 49.99999990%
      cluster b
      split
        1 a
        1 b
      """
    write_file("cap.plan", text)
    report = """
      cluster  share  buckets  before  change
      a          49%       49       0     +49  full
      b          51%       51       0     +51

      a: 49 buckets
        Line 5 sends it 49% (50% without caps and drains)
          by way of 1/2 of the split on line 4
        It is full: its cap of 49.9999999% allows 49 buckets.

      b: 51 buckets
        Line 6 sends it 51% (50% without caps and drains)
          by way of 1/2 of the split on line 4
          with spill from a

      There's no previous table, so every bucket is new.

      The table is saved.

      """
    expect run_command("cap.plan t") == CommandResult { stdout: report }
    expect saved_owners("t").join("") == "a".repeat(49) + "b".repeat(51)
  })
}

test "a refusal gives a cap with every digit that it needs" with scenarios {
  with_tool(() => {
    write_file(
      "tight.plan",
      "buckets 100\ncluster a cap 49.9999999%\ncluster b cap 50%\nsplit\n  1 a\n  1 b\n",
    )
    expect run_command("tight.plan t") == failure(1, """
      the plan doesn't fit: its rules can only fill 99 of 100 buckets
        a is full: its cap of 49.9999999% allows 49 buckets
        b is full: its cap of 50% allows 50 buckets
      """)
    expect read_file("t") is none
  })
}
