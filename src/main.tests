// Runs the real main on a simulated machine. The tests are in src/end_to_end/, a file to a feature.
import server/scenarios {
  CommandResult, check_all_or_nothing, read_file, run_command, start_command, write_file,
}
import ./table_helpers { in_runs, table_text }

pub fn halves(a: Str = "", b: Str = "") -> Text {
  "buckets 4\ncluster a {a}\ncluster b {b}\nsplit\n  50% a\n  50% b\n"
}

pub const old_table = "0 b\n1 a\n2 b\n3 b\n"

pub fn with_tool(scene: fn()) {
  even = halves()
  drain = halves(b: "drained")
  leave = halves(b: "leaving")
  too_big = halves(a: "cap 75%", b: "drained")
  scenarios.run(
    main,
    autostart: false,
    files: [
      ("even", even),
      ("drain", drain),
      ("leave", leave),
      ("too-big", too_big),
      ("table", old_table),
    ],
    scene,
  )
}

pub fn failure(exit_code: Int, message: Str) -> CommandResult {
  CommandResult { exit_code, stderr: "splits: {message}\n" }
}

// Expects every way of running this plan to report a mistake in it, and to write nothing.
pub fn expect_mistake(text: Str, message: Str) {
  write_file("slip.plan", text)
  for arguments in ["new", "new --dry-run", "table", "table --dry-run"] {
    expect run_command("slip.plan {arguments}") == failure(2, "slip.plan:{message}")
    expect read_file("table") == old_table and read_file("new") is none
  }
}

pub fn write_table(path: Str, runs: [(Str, Int)]) { write_file(path, table_text(in_runs(runs))) }

// Returns the owners in the table's file, without the help of the program's parser.
pub fn saved_owners(path: Str) -> List<Text> {
  text = read_file(path) else return []
  var owners = List<Text>()
  for bucket, line in text.lines() {
    owners.push(line.strip_prefix("{bucket} ") else panic("the buckets are in order"))
  }

  owners
}

test "a first table is created, and an old one is replaced" with scenarios {
  with_tool(() => {
    expect run_command("even new").exit_code == 0
    expect read_file("new") == "0 a\n1 a\n2 b\n3 b\n"
    expect run_command("even table").stdout.ends_with("\nThe table is saved.\n")
    expect read_file("table") == "0 b\n1 a\n2 b\n3 a\n"
  })
}

const world_plan: [u8] = embed "../examples/world.plan"

test "a kept bucket stays put while README.md's example is varied" with scenarios {
  with_tool(() => {
    write_file("plan", world_plan)
    expect run_command("plan live").exit_code == 0
    for weight in ["0.9", "1", "0.95", "1.1", "0.8"] {
      varied = world_plan.replace("1 us-west", "{weight} us-west")
      write_file("plan", concat(["keep 599\n", varied]))
      expect run_command("plan live").stdout.contains("Changing owner")
      expect saved_owners("live")[599] == "us-west"
    }
  })
}

test "README.md's example" with scenarios {
  with_tool(() => {
    write_file("world.plan", world_plan)
    expect run_command("world.plan world.table").exit_code == 0
    write_file("world.plan", world_plan.replace("cap 45%", "drained"))
    expect run_command("world.plan world.table").stdout.ends_with("""
      Changing owner: 400 buckets (40%)
        us-east -> us-west: 100 buckets (0-99)
        us-east -> overflow: 300 buckets (100-399)

      The table is saved.

      """)
  })
}

test "a dry run gives the same report, and writes nothing" with scenarios {
  with_tool(() => {
    name = each("table", "new")
    before = read_file(name)
    dry = run_command("even {name} --dry-run")
    expect read_file(name) == before
    real = run_command("even {name}").stdout
    expect dry == CommandResult {
      stdout: real.replace("The table is saved.", "Dry run: nothing was written."),
    }
  })
}

test "a dry run fails as a real one does if the table's folder is missing" with scenarios {
  with_tool(() => {
    expect run_command("{each("even", "too-big")} tables/web.table {each("--dry-run", "")}")
      == failure(2, "tables/web.table: no such file or folder")
  })
}

test "a plan that can't fit is refused, and the table stays as it was" with scenarios {
  with_tool(() => {
    expect run_command("too-big {each("table", "table -n", "new")}") == failure(1, """
      the plan doesn't fit: its rules can only fill 3 of 4 buckets
        a is full: its cap of 75% allows 3 buckets
        b is drained
      """)
    expect read_file("table") == old_table and read_file("new") is none
  })
}

test "a leaving cluster is treated as a drained one, but for the word" with scenarios {
  with_tool(() => {
    a = each("", "cap 75%")
    write_file("plan", halves(a, b: "drained"))
    write_file("other", old_table)
    drained = run_command("plan other")
    write_file("plan", halves(a, b: "leaving"))
    expect run_command("plan table") == CommandResult {
      exit_code: drained.exit_code,
      stdout: drained.stdout.replace("drained", "leaving"),
      stderr: drained.stderr.replace("drained", "leaving"),
    }

    expect read_file("table") == read_file("other")
  })
}

test "a file that isn't a table of the plan's size is never overwritten" with scenarios {
  with_tool(() => {
    write_file("short", "0 a\n")
    expect run_command("even short") == failure(
      2,
      "short: it has 1 bucket, but the plan has 4. To change the size, start a new table",
    )
    expect run_command("even even") == failure(2, "even:1: expected bucket 0, not 'buckets'")
    expect read_file("short") == "0 a\n" and read_file("even") == halves()
  })
}

test "an empty or damaged file is never overwritten" with scenarios {
  with_tool(() => {
    text = each("", "# only a comment\n", "0 a\n1 a\n2 b\n3", old_table + "4 a\n")
    write_file("table", text)
    expect run_command("even table").exit_code == 2
    expect read_file("table") == text
  })
}

test "a table that can't be read isn't taken for a missing one" with scenarios {
  with_tool(() => {
    write_file("folder/file", "")
    result = run_command("even folder {each("", "--dry-run")}")
    expect result.exit_code == 2 and result.stdout == ""
  })
}

test "a table's comments and blank lines are ignored, and aren't kept" with scenarios {
  with_tool(() => {
    write_file("table", "\u{feff}# by hand\r\n0 b # was a\r\n\r\n1\ta\r\n  2 b\r\n3 a")
    expect run_command("even table").stdout.contains("No bucket changes owner.")
    expect read_file("table") == "0 b\n1 a\n2 b\n3 a\n"
  })
}

test "a report that nobody reads says that the table was saved" with scenarios {
  with_tool(() => {
    process = start_command("drain table")
    process.close_output()
    expect process.wait_for_exit(1m) == 3
    expect read_file("table") == "0 a\n1 a\n2 a\n3 a\n"
  })
}

test "a trial that's rounded to no bucket is flagged" with scenarios {
  with_tool(() => {
    text = """
      buckets 100
      cluster prod
      cluster trial
      cluster idle
      split
        99.6% prod
        sliver 0.4% trial
      """
    write_file("trial.plan", text)
    report = """
      cluster  share  buckets  before  change
      prod     99.6%      100       0    +100
      trial     0.4%        0       0       0  rounded to none
      idle        0%        0       0       0

      prod: 100 buckets
        Line 6 sends it 99.6%
          by way of 99.6% of the split on line 5
        Its exact share is 498/5 buckets (99.6), which is rounded up.

      trial: 0 buckets
        Line 7 sends it 0.4%
          by way of a 0.4% sliver of the split on line 5
        Its exact share is 2/5 buckets (0.4), which is rounded down.

      idle: 0 buckets
        No rule sends to it.

      There's no previous table, so every bucket is new.

      The table is saved.

      """
    expect run_command("trial.plan t") == CommandResult { stdout: report }
    expect saved_owners("t") == List<Text>.filled(100, "prod")
  })
}

test "a report gives a cap with every digit that it needs" with scenarios {
  with_tool(() => {
    text = """
      buckets 100
      cluster a cap 49.99999990%
      cluster b
      split
        1 a
        1 b
      """
    write_file("cap.plan", text)
    report = """
      cluster  share  buckets  before  change
      a          49%       49       0     +49  full
      b          51%       51       0     +51

      a: 49 buckets
        Line 5 sends it 49% (50% without caps and drains)
          by way of 1/2 of the split on line 4
        It is full: its cap of 49.9999999% allows 49 buckets.

      b: 51 buckets
        Line 6 sends it 51% (50% without caps and drains)
          by way of 1/2 of the split on line 4
          with spill from a

      There's no previous table, so every bucket is new.

      The table is saved.

      """
    expect run_command("cap.plan t") == CommandResult { stdout: report }
    expect saved_owners("t").join("") == "a".repeat(49) + "b".repeat(51)
  })
}

test "a refusal gives a cap with every digit that it needs" with scenarios {
  with_tool(() => {
    write_file(
      "tight.plan",
      "buckets 100\ncluster a cap 49.9999999%\ncluster b cap 50%\nsplit\n  1 a\n  1 b\n",
    )
    expect run_command("tight.plan t") == failure(1, """
      the plan doesn't fit: its rules can only fill 99 of 100 buckets
        a is full: its cap of 49.9999999% allows 49 buckets
        b is full: its cap of 50% allows 50 buckets
      """)
    expect read_file("t") is none
  })
}

test "whatever fails, the table is the old one or the new one" with scenarios {
  with_tool(() => check_all_or_nothing(each("even table", "even new", "leave table --step 1")))
}
