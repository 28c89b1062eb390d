// Several runs on one table at once.
import sim
import tasks
import server/scenarios {
  CommandResult, check_concurrent, read_file, run_command, start_command, write_file,
}
import ../main { failure, halves, old_table, with_tool }
import ../table_helpers { all_to }

table Concurrent | arguments: Str {
  even           | "even table"
  drain          | "drain table"
  dry_run        | "even table --dry-run"
  step           | "leave table --step 1"
}

test "two commands at once act as if one ran after the other" (
  first: Concurrent,
  second: Concurrent,
) with scenarios {
  with_tool(() => check_concurrent(first.arguments, second.arguments, busy: ["started later"]))
}

fn overtaken(file: Str) -> CommandResult {
  failure(5, "{file}: a run that started later has saved this table, so nothing was written")
}

// Pauses a run before one of its file operations. Meanwhile the plan is changed, and run again.
// Returns the table that's left, or none if the first run ended before that operation.
fn table_after_overlap(operation: Int, new_plan: Str) -> Text? {
  write_file("plan", halves())
  (first, second) = sim.pause_at_file_operation(
    operation,
    5s,  // After 30s, a file operation gives up.
    () => run_command("plan table"),
    _ => {
      write_file("plan", new_plan)
      run_command("plan table")
    },
  )

  later = try second
  expect (first.exit_code == 0 or first == overtaken("table")) and later.exit_code == 0
  read_file("table")
}

test "a run that was started earlier doesn't undo a drain" with scenarios {
  with_tool(() => {
    expect table_after_overlap(5, halves(b: "drained")) == "0 a\n1 a\n2 a\n3 a\n"
  })
}

test "however two runs overlap, the table follows the plan as it was last run" with scenarios {
  with_tool(() => {
    operation = each(1..=50)
    left = table_after_overlap(operation, halves(a: each("drained", "cap 1 bucket")))
    if operation == 50 { expect left is none }  // So no operation was left out.
    if left is not none {
      expect run_command("plan table --dry-run").stdout.contains("No bucket changes owner.")
    }
  })
}

test "wherever a run is held up, it doesn't replace a later run's table" with scenarios {
  with_tool(() => {
    // The later run may make the first table, change one, or find that it has nothing to change.
    before = each(none, some(old_table), some(all_to("a", 4)))
    if before is some(text) { write_file("live", text) }
    operation = each(1..=50)
    (earlier, second) = sim.pause_at_file_operation(
      operation,
      5s,
      () => run_command("even live"),
      _ => {
        _ = tasks.sleep(1s)
        run_command("drain live")
      },
    )

    later = second else return
    expect operation < 50  // So no operation was left out.
    expect later.exit_code == 0 and read_file("live") == all_to("a", 4)
    expect earlier.exit_code == 0 or earlier == overtaken("live")
  })
}

test "wherever a run is killed, a drain that's waiting goes through" with scenarios {
  with_tool(() => {
    operation = each(1..=50)
    (_, second) = sim.pause_at_file_operation(
      operation,
      5s,
      () => start_command("even table").wait_for_exit(1m),
      earlier => {
        drain = start_command("drain table")
        _ = tasks.sleep(1s)
        sim.kill(earlier)
        drain.wait_for_exit(1s)
      },
    )

    exit_code = second else return
    expect operation < 50  // So no operation was left out.
    expect exit_code == 0 and read_file("table") == all_to("a", 4)
  })
}

fn announced_main() -> u8 {
  Log.line("started")
  main.main()
}

// The simulator may hold a process up before it's launched, so this waits until it has started.
fn start_and_see(arguments: Str) -> scenarios.HostProcess {
  process = start_command(arguments)
  while process.stderr().is_empty() { _ = tasks.sleep(1ms) }
  _ = tasks.sleep(1ms)
  process
}

type Owner = a | b | c
type Owners = List<Owner> where 2 <= it.size <= 4

test "however runs overlap, the last to start has the last word" (owners: Owners) with scenarios {
  scenarios.run(announced_main, autostart: false, () => {
    for owner in Owner.all {
      write_file(owner.name, "buckets 4\ncluster {owner.name}\n{owner.name}\n")
    }

    codes = simulate(only: [], () => {
      sim.set_max_delay(4s)
      runs = owners.map(owner => start_and_see("{owner.name} live"))
      runs.map(process => process.wait_for_exit(10m))
    })

    last = owners.size - 1
    expect codes.all(code => code == 0 or code == 5)
    expect codes[last] == 0 and read_file("live") == all_to(owners[last].name, 4)
  })
}
