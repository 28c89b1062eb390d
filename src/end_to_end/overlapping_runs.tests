// Several runs on one table at once.
import sim
import tasks
import server/scenarios {
  CommandResult, check_concurrent, read_file, run_command, start_command, write_file,
}
import ../main { failure, halves, old_table, with_tool }
import ../table_helpers { all_to }

table Concurrent | arguments: Str {
  even           | "even table"
  drain          | "drain table"
  dry_run        | "even table --dry-run"
  step           | "leave table --step 1"
}

test "two commands at once act as if one ran after the other" (
  first: Concurrent,
  second: Concurrent,
) with scenarios {
  with_tool(() => check_concurrent(first.arguments, second.arguments, busy: ["started later"]))
}

fn overtaken(file: Str) -> CommandResult {
  failure(5, "{file}: a run that started later has saved this table, so nothing was written")
}

const last_try = 50  // A run has fewer file operations than this.

// Repeats the test for each file operation of the run that `first` makes. The run is paused
// before that operation, and `meanwhile` is called with it. Returns both results, or none on the
// tries that are left when the run has no more operations.
fn pause_at_each_operation<A, B>(
  first: concurrent fn() -> A,
  meanwhile: concurrent fn(Int) -> B,
) -> (A, B)? {
  operation = each(1..=last_try)
  longest_pause = 5s  // After 30s, a file operation gives up.
  (earlier, later) = sim.pause_at_file_operation(operation, longest_pause, first, meanwhile)

  // The tries begin inside the run and end after it, so no operation is left out.
  if operation == 1 { expect later is not none }
  if operation == last_try { expect later is none }
  (earlier, try later)
}

// While a run is paused, its plan is changed and run again. Returns the table that's left.
fn table_after_overlap(new_plan: Str) -> Text? {
  write_file("plan", halves())
  (earlier, later) = try pause_at_each_operation(
    () => run_command("plan table"),
    _ => {
      write_file("plan", new_plan)
      run_command("plan table")
    },
  )

  expect (earlier.exit_code == 0 or earlier == overtaken("table")) and later.exit_code == 0
  read_file("table") else panic("there's a table")
}

test "a run that was started earlier doesn't undo a drain" with scenarios {
  with_tool(() => {
    left = table_after_overlap(halves(b: "drained")) else return
    expect left == all_to("a", 4)
  })
}

test "however two runs overlap, the table follows the plan as it was last run" with scenarios {
  with_tool(() => {
    if table_after_overlap(halves(a: each("drained", "cap 1 bucket"))) is none { return }
    expect run_command("plan table --dry-run").stdout.contains("No bucket changes owner.")
  })
}

test "wherever a run is held up, it doesn't replace a later run's table" with scenarios {
  with_tool(() => {
    // The later run may make the first table, change one, or find that it has nothing to change.
    before = each(none, some(old_table), some(all_to("a", 4)))
    if before is some(text) { write_file("live", text) }
    (earlier, later) = pause_at_each_operation(
      () => run_command("even live"),
      _ => {
        _ = tasks.sleep(1s)
        run_command("drain live")
      },
    ) else return

    expect later.exit_code == 0 and read_file("live") == all_to("a", 4)
    expect earlier.exit_code == 0 or earlier == overtaken("live")
  })
}

test "wherever a run is killed, a drain that's waiting goes through" with scenarios {
  with_tool(() => {
    (_, exit_code) = pause_at_each_operation(
      () => start_command("even table").wait_for_exit(1m),
      earlier => {
        drain = start_command("drain table")
        _ = tasks.sleep(1s)
        sim.kill(earlier)
        drain.wait_for_exit(1s)
      },
    ) else return

    expect exit_code == 0 and read_file("table") == all_to("a", 4)
  })
}

fn announced_main() -> u8 {
  Log.line("started")
  main.main()
}

// The simulator may hold a process up before it's launched, so this waits until it has started.
fn start_and_see(arguments: Str) -> scenarios.HostProcess {
  process = start_command(arguments)
  while process.stderr().is_empty() { _ = tasks.sleep(1ms) }
  _ = tasks.sleep(1ms)
  process
}

type Owner = a | b | c
type Owners = List<Owner> where 2 <= it.size <= 4

test "however runs overlap, the last to start has the last word" (owners: Owners) with scenarios {
  scenarios.run(announced_main, autostart: false, () => {
    for owner in Owner.all {
      write_file(owner.name, "buckets 4\ncluster {owner.name}\n{owner.name}\n")
    }

    codes = simulate(only: [], () => {
      sim.set_max_delay(4s)
      runs = owners.map(owner => start_and_see("{owner.name} live"))
      runs.map(process => process.wait_for_exit(10m))
    })

    last = owners.size - 1
    expect codes.all(code => code == 0 or code == 5)
    expect codes[last] == 0 and read_file("live") == all_to(owners[last].name, 4)
  })
}
