// Moving toward the goal with `--step`.
import server/scenarios { CommandResult, read_file, run_command, start_command, write_file }
import ../main { failure, halves, old_table, with_tool, write_table }

test "an unfinished step exits with 4, and the last one with 0" with scenarios {
  with_tool(() => {
    step = each("2", "50%", "74.9%")
    expect run_command("leave table --step {step} --dry-run").exit_code == 4
    expect read_file("table") == old_table
    expect run_command("leave table --step {step}").exit_code == 4
    expect read_file("table") == "0 b\n1 a\n2 a\n3 a\n"
    for _ in 0..2 {
      expect run_command("leave table --step {step}").exit_code == 0
      expect read_file("table") == "0 a\n1 a\n2 a\n3 a\n"
    }
  })
}

test "an unfinished step whose report is lost exits with 3" with scenarios {
  with_tool(() => {
    process = start_command("leave table --step 1")
    process.close_output()
    expect process.wait_for_exit(1m) == 3
    expect read_file("table") == "0 b\n1 a\n2 b\n3 a\n"
  })
}

test "a cluster is restored in three steps" with scenarios {
  with_tool(() => {
    text = """
      buckets 20
      cluster east
      cluster west
      cluster north
      split
        2 east
        1 west
        1 north
      """
    write_file("web.plan", text)
    write_table("web.table", [("west", 12), ("north", 8)])
    first = """
      cluster  share  buckets  before  change  goal
      east       50%        4       0      +4    10
      west       25%        9      12      -3     5
      north      25%        7       8      -1     5

      east: 4 buckets, on the way to 10
        Line 6 sends it 50%
          by way of 2/4 of the split on line 5

      west: 9 buckets, on the way to 5
        Line 7 sends it 25%
          by way of 1/4 of the split on line 5

      north: 7 buckets, on the way to 5
        Line 8 sends it 25%
          by way of 1/4 of the split on line 5

      Changing owner: 4 buckets (20%)
        west -> east: 3 buckets (9-11)
        north -> east: 1 bucket (19)
      Still to move: 6 buckets (30%), in 2 more steps.

      The table is saved.

      """
    expect run_command("web.plan web.table --step 4")
      == CommandResult { exit_code: 4, stdout: first }

    second = """
      cluster  share  buckets  before  change  goal
      east       50%        8       4      +4    10
      west       25%        6       9      -3     5
      north      25%        6       7      -1     5

      east: 8 buckets, on the way to 10
        Line 6 sends it 50%
          by way of 2/4 of the split on line 5

      west: 6 buckets, on the way to 5
        Line 7 sends it 25%
          by way of 1/4 of the split on line 5

      north: 6 buckets, on the way to 5
        Line 8 sends it 25%
          by way of 1/4 of the split on line 5

      Changing owner: 4 buckets (20%)
        west -> east: 3 buckets (6-8)
        north -> east: 1 bucket (18)
      Still to move: 2 buckets (10%), in 1 more step.

      The table is saved.

      """
    expect run_command("web.plan web.table --step 24%")
      == CommandResult { exit_code: 4, stdout: second }

    third = """
      cluster  share  buckets  before  change
      east       50%       10       8      +2
      west       25%        5       6      -1
      north      25%        5       6      -1

      east: 10 buckets
        Line 6 sends it 50%
          by way of 2/4 of the split on line 5

      west: 5 buckets
        Line 7 sends it 25%
          by way of 1/4 of the split on line 5

      north: 5 buckets
        Line 8 sends it 25%
          by way of 1/4 of the split on line 5

      Changing owner: 2 buckets (10%)
        west -> east: 1 bucket (5)
        north -> east: 1 bucket (17)

      The table is saved.

      """
    expect run_command("web.plan web.table --step 4") == CommandResult { stdout: third }
  })
}

test "other moves fill what the forced ones leave of a step" with scenarios {
  with_tool(() => {
    text = """
      buckets 20
      cluster a cap 40%
      cluster b
      cluster d
      cluster c
      cluster old drained
      split
        1 b
        1 a
        1 c
        1 d
        1 old
      """
    write_file("web.plan", text)
    write_table("web.table", [("a", 10), ("b", 8), ("old", 2)])
    report = """
      cluster  share  buckets  before  change  goal
      a          25%        7      10      -3     5
      b          25%        8       8       0     5
      d          25%        3       0      +3     5
      c          25%        2       0      +2     5
      old         0%        0       2      -2     0  drained

      a: 7 buckets, on the way to 5
        Line 9 sends it 25% (20% without caps and drains)
          by way of 1/5 of the split on line 7
          with spill from old

      b: 8 buckets, on the way to 5
        Line 8 sends it 25% (20% without caps and drains)
          by way of 1/5 of the split on line 7
          with spill from old

      d: 3 buckets, on the way to 5
        Line 11 sends it 25% (20% without caps and drains)
          by way of 1/5 of the split on line 7
          with spill from old

      c: 2 buckets, on the way to 5
        Line 10 sends it 25% (20% without caps and drains)
          by way of 1/5 of the split on line 7
          with spill from old

      old: 0 buckets
        Line 12 sends it 0% (20% without caps and drains)
          by way of 1/5 of the split on line 7
        It is drained.

      Changing owner: 5 buckets (25%)
        a -> d: 3 buckets (7-9)
        old -> c: 2 buckets (18-19)
      Still to move: 5 buckets (25%), in 1 more step.

      Dry run: nothing was written.

      """
    expect run_command("web.plan web.table --step 5 --dry-run")
      == CommandResult { exit_code: 4, stdout: report }
  })
}

test "forced moves may exceed the step, and a weight of 0 forces none" with scenarios {
  with_tool(() => {
    text = """
      buckets 10
      cluster east drained
      cluster west
      cluster north
      cluster off
      split
        1 east
        1 west
        1 north
        0 off
      """
    write_file("web.plan", text)
    write_table("web.table", [("east", 3), ("gone", 2), ("west", 3), ("north", 1), ("off", 1)])
    report = """
      cluster  share  buckets  before  change  goal
      east        0%        0       3      -3     0  drained
      west       50%        5       3      +2     5
      north      50%        4       1      +3     5
      off         0%        1       1       0     0
      gone        0%        0       2      -2     0  not in the plan

      east: 0 buckets
        Line 7 sends it 0% (~33.333% without caps and drains)
          by way of 1/3 of the split on line 6
        It is drained.

      west: 5 buckets
        Line 8 sends it 50% (~33.333% without caps and drains)
          by way of 1/3 of the split on line 6
          with spill from east

      north: 4 buckets, on the way to 5
        Line 9 sends it 50% (~33.333% without caps and drains)
          by way of 1/3 of the split on line 6
          with spill from east

      off: 1 bucket, on the way to 0
        Line 10 sends it 0%
          by way of 0/3 of the split on line 6

      Changing owner: 5 buckets (50%)
        east -> west: 2 buckets (0-1)
        east -> north: 1 bucket (2)
        gone -> north: 2 buckets (3-4)
      Forced: 5 buckets, which is more than the step of 2.
      Still to move: 1 bucket (10%), in 1 more step.

      The table is saved.

      """
    expect run_command("web.plan web.table --step 2")
      == CommandResult { exit_code: 4, stdout: report }
  })
}

test "only its cap forces a leaving cluster, and a first table gives it nothing" with scenarios {
  with_tool(() => {
    text = """
      buckets 10
      cluster main cap 7 buckets leaving
      cluster spare
      fallback
        main
        spare
      """
    write_file("web.plan", text)
    write_table("web.table", [("main", 10)])
    report = """
      cluster  share  buckets  before  change  goal
      main        0%        7      10      -3     0  leaving
      spare     100%        3       0      +3    10

      main: 7 buckets, on the way to 0
        Line 5 sends it 0% (100% without caps and drains)
          by way of choice 1 of the fallback on line 4
        It is leaving.

      spare: 3 buckets, on the way to 10
        Line 6 sends it 100% (0% without caps and drains)
          by way of choice 2 of the fallback on line 4
          with spill from main

      Changing owner: 3 buckets (30%)
        main -> spare: 3 buckets (7-9)
      Forced: 3 buckets, which is more than the step of 2.
      Still to move: 7 buckets (70%), in 4 more steps.

      The table is saved.

      """
    expect run_command("web.plan web.table --step 2")
      == CommandResult { exit_code: 4, stdout: report }

    first_table = """
      cluster  share  buckets  before  change
      main        0%        0       0       0  leaving
      spare     100%       10       0     +10

      main: 0 buckets
        Line 5 sends it 0% (100% without caps and drains)
          by way of choice 1 of the fallback on line 4
        It is leaving.

      spare: 10 buckets
        Line 6 sends it 100% (0% without caps and drains)
          by way of choice 2 of the fallback on line 4
          with spill from main

      There's no previous table, so every bucket is new.

      The table is saved.

      """
    expect run_command("web.plan new.table --step 1") == CommandResult { stdout: first_table }
  })
}

test "a step doesn't make a plan fit, even if a leaving cluster could hold the rest"
    with scenarios {
  with_tool(() => {
    write_file("plan", halves(a: "cap 75%", b: each("drained", "leaving")))
    refusal = run_command("plan table --step 1")
    expect refusal.exit_code == 1 and read_file("table") == old_table
    expect refusal == run_command("plan table")
  })
}

test "a wrong step is named, and nothing is written" with scenarios {
  with_tool(() => {
    step = each("", "0", "0%", "24.9%", "-1", "1.5", "half")
    for arguments in ["even table", "even table -n", "even new", "even new -n", "too-big table"] {
      result = run_command("{arguments} --step {step}")
      expect result.exit_code == 2 and result.stdout == "" and result.stderr.contains("--step")
      expect read_file("table") == old_table and read_file("new") is none
    }
  })
}

test "a percentage that's under one bucket is refused" with scenarios {
  with_tool(() => {
    text = """
      buckets 10
      cluster a
      cluster b
      split
        1 a
        1 b
      """
    write_file("web.plan", text)
    write_table("web.table", [("a", 10)])
    expect run_command("web.plan web.table --step 9.9%")
      == failure(2, "--step 9.9% is less than one bucket in a table of 10")
  })
}
