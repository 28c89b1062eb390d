// Mistakes in a plan, and the labels that look like one.
import server/scenarios { CommandResult, read_file, run_command, write_file }
import ../main { expect_mistake, failure, halves, old_table, with_tool }

test "a plan that can't be read changes nothing" with scenarios {
  with_tool(() => {
    write_file("typo", halves(b: "cap 200%"))
    write_file("binary", [255])
    expect run_command("typo table") == failure(2, "typo:3: 200% is more than 100%")
    expect run_command("binary table") == failure(2, "binary: it isn't UTF-8")
    expect run_command("lost table") == failure(2, "lost: no such file or folder")
    expect run_command("table even").exit_code == 2
    expect run_command("even").exit_code == 2
    expect read_file("table") == old_table and read_file("even") == halves()
  })
}

test "too many buckets are a mistake in the plan, whether or not there's a table" with scenarios {
  with_tool(
    () => expect_mistake(
      "buckets 16777217\ncluster a\na\n",
      "1: a table can't have 16777217 buckets: the limit is 16777216",
    )
  )
}

test "percentages that just miss 100% aren't said to add up to it" with scenarios {
  text = """
    buckets 100
    cluster a
    cluster b
    cluster c
    split
      33.3333333% a
      33.3333333% b
      33.3333333% c
    """
  with_tool(
    () => expect_mistake(text, "5: this split's percentages add up to 99.9999999%, not 100%")
  )
}

test "a mistyped 'leaving' isn't steered to a drain" with scenarios {
  with_tool(() => {
    expect_mistake(
      "buckets 100\ncluster a leave\ncluster b\nb\n",
      "2: expected options such as 'cap 30%', 'cap 300 buckets', 'leaving' or 'drained'",
    )
  })
}

test "a label can't stand in for a line that sends to a cluster" with scenarios {
  with_tool(
    () => expect_mistake(
      "buckets 100\ncluster us-east\ncluster overflow\nfallback us-east\n  overflow\n",
      "4: 'us-east' is a label here, and a label sends no traffic. "
        + "Put cluster us-east on a line of its own below this one",
    )
  )
}

test "the first of several misleading labels is reported" with scenarios {
  text = """
    buckets 10
    cluster east
    cluster west
    cluster spare
    split
      50% fallback east
        east
        west
      50% fallback west
        split west
          1 spare
    """
  with_tool(
    () => expect_mistake(
      text,
      "9: 'west' is a label here, and a label sends no traffic. "
        + "Put cluster west on a line of its own below this one",
    )
  )
}

test "a rule may be named after a cluster that it sends to" with scenarios {
  with_tool(() => {
    write_file(
      "plan",
      """
        buckets 100
        cluster us-east
        cluster overflow
        fallback us-east
          us-east
          overflow
        """,
    )
    report = """
      cluster   share  buckets  before  change
      us-east    100%      100       0    +100
      overflow     0%        0       0       0

      us-east: 100 buckets
        Line 5 sends it 100%
          by way of choice 1 of us-east

      overflow: 0 buckets
        Line 6 sends it 0%
          by way of choice 2 of us-east

      There's no previous table, so every bucket is new.

      The table is saved.

      """
    expect run_command("plan new") == CommandResult { stdout: report }
  })
}

test "taking a site out of service doesn't make its label a mistake" with scenarios {
  with_tool(() => {
    write_file(
      "plan",
      """
        buckets 10
        cluster east drained
        cluster spare
        fallback east
          split pool
            0 east
            1 spare
        """,
    )
    report = """
      cluster  share  buckets  before  change
      east        0%        0       0       0  drained
      spare     100%       10       0     +10

      east: 0 buckets
        Line 6 sends it 0%
          by way of choice 1 of east > 0/1 of pool
        It is drained.

      spare: 10 buckets
        Line 7 sends it 100%
          by way of choice 1 of east > 1/1 of pool

      There's no previous table, so every bucket is new.

      The table is saved.

      """
    expect run_command("plan new") == CommandResult { stdout: report }
  })
}
