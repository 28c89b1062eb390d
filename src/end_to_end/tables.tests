// Reading the previous table and saving the next, in a real run or a dry one.
import server/scenarios {
  CommandResult, check_all_or_nothing, read_file, run_command, start_command, write_file,
}
import ../main { failure, halves, old_table, with_tool }

test "a first table is created, and an old one is replaced" with scenarios {
  with_tool(() => {
    expect run_command("even new").exit_code == 0
    expect read_file("new") == "0 a\n1 a\n2 b\n3 b\n"
    expect run_command("even table").stdout.ends_with("\nThe table is saved.\n")
    expect read_file("table") == "0 b\n1 a\n2 b\n3 a\n"
  })
}

test "a dry run gives the same report, and writes nothing" with scenarios {
  with_tool(() => {
    name = each("table", "new")
    before = read_file(name)
    dry = run_command("even {name} --dry-run")
    expect read_file(name) == before
    real = run_command("even {name}").stdout
    expect dry == CommandResult {
      stdout: real.replace("The table is saved.", "Dry run: nothing was written."),
    }
  })
}

test "a dry run fails as a real one does if the table's folder is missing" with scenarios {
  with_tool(() => {
    expect run_command("{each("even", "too-big")} tables/web.table {each("--dry-run", "")}")
      == failure(2, "tables/web.table: no such file or folder")
  })
}

test "a file that isn't a table of the plan's size is never overwritten" with scenarios {
  with_tool(() => {
    write_file("short", "0 a\n")
    expect run_command("even short") == failure(
      2,
      "short: it has 1 bucket, but the plan has 4. To change the size, start a new table",
    )
    expect run_command("even even") == failure(2, "even:1: expected bucket 0, not 'buckets'")
    expect read_file("short") == "0 a\n" and read_file("even") == halves()
  })
}

test "an empty or damaged file is never overwritten" with scenarios {
  with_tool(() => {
    text = each("", "# only a comment\n", "0 a\n1 a\n2 b\n3", old_table + "4 a\n")
    write_file("table", text)
    expect run_command("even table").exit_code == 2
    expect read_file("table") == text
  })
}

test "a table that can't be read isn't taken for a missing one" with scenarios {
  with_tool(() => {
    write_file("folder/file", "")
    result = run_command("even folder {each("", "--dry-run")}")
    expect result.exit_code == 2 and result.stdout == ""
  })
}

test "a table's comments and blank lines are ignored, and aren't saved" with scenarios {
  with_tool(() => {
    write_file("table", "\u{feff}# by hand\r\n0 b # was a\r\n\r\n1\ta\r\n  2 b\r\n3 a")
    expect run_command("even table").stdout.contains("No bucket changes owner.")
    expect read_file("table") == "0 b\n1 a\n2 b\n3 a\n"
  })
}

test "a report that nobody reads says that the table was saved" with scenarios {
  with_tool(() => {
    process = start_command("drain table")
    process.close_output()
    expect process.wait_for_exit(1m) == 3
    expect read_file("table") == "0 a\n1 a\n2 a\n3 a\n"
  })
}

test "whatever fails, the table is the old one or the new one" with scenarios {
  with_tool(() => check_all_or_nothing(each("even table", "even new", "leave table --step 1")))
}

test "a name in another case is another cluster, in a table that's edited by hand" with scenarios {
  with_tool(() => {
    write_file("t", "# edited by hand\r\n0 b # was a\r\n\r\n1\ta\r\n  2 b\r\n3 A")
    report = """
      cluster  share  buckets  before  change
      a          50%        2       1      +1
      b          50%        2       2       0
      A           0%        0       1      -1  not in the plan

      a: 2 buckets
        Line 5 sends it 50%
          by way of 50% of the split on line 4

      b: 2 buckets
        Line 6 sends it 50%
          by way of 50% of the split on line 4

      Changing owner: 1 bucket (25%)
        A -> a: 1 bucket (3)

      The table is saved.

      """
    expect run_command("even t") == CommandResult { stdout: report }
    expect read_file("t") == "0 b\n1 a\n2 b\n3 a\n"
  })
}

test "a table that lacks a bucket or repeats one is named as the mistake" with scenarios {
  with_tool(() => {
    (text, message) = each(
      (
        "0 a\n1 a\n2 b\n",
        "t: it has 3 buckets, but the plan has 4. To change the size, start a new table",
      ),
      ("0 a\n1 a\n1 b\n3 b\n", "t:3: expected bucket 2, not '1'"),
    )
    write_file("t", text)
    expect run_command("even t") == failure(2, message)
    expect read_file("t") == text
  })
}
