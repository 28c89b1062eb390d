// Runs the real main on a simulated machine. The tests are in src/end_to_end/, a file to a feature.
import server/scenarios { CommandResult, read_file, run_command, write_file }
import ./table_helpers { in_runs, table_text }

// A plan that splits four buckets evenly. The arguments are the two clusters' options.
pub fn halves(a: Str = "", b: Str = "") -> Text {
  "buckets 4\ncluster a {a}\ncluster b {b}\nsplit\n  50% a\n  50% b\n"
}

pub const old_table = "0 b\n1 a\n2 b\n3 b\n"

// Plays `scene` on a machine that has the tool, four plans and `old_table`.
pub fn with_tool(scene: fn()) {
  even = halves()
  drain = halves(b: "drained")
  leave = halves(b: "leaving")
  too_big = halves(a: "cap 75%", b: "drained")
  scenarios.run(
    main,
    autostart: false,
    files: [
      ("even", even),
      ("drain", drain),
      ("leave", leave),
      ("too-big", too_big),
      ("table", old_table),
    ],
    scene,
  )
}

pub fn failure(exit_code: Int, message: Str) -> CommandResult {
  CommandResult { exit_code, stderr: "splits: {message}\n" }
}

// Expects every way of running this plan to report a mistake in it, and to write nothing.
pub fn expect_mistake(text: Str, message: Str) {
  write_file("slip.plan", text)
  for arguments in ["new", "new --dry-run", "table", "table --dry-run"] {
    expect run_command("slip.plan {arguments}") == failure(2, "slip.plan:{message}")
    expect read_file("table") == old_table and read_file("new") is none
  }
}

pub fn write_table(path: Str, runs: [(Str, Int)]) { write_file(path, table_text(in_runs(runs))) }

// Returns the owners in the table's file, without the help of the program's parser.
pub fn saved_owners(path: Str) -> List<Text> {
  text = read_file(path) else return []
  var owners = List<Text>()
  for bucket, line in text.lines() {
    owners.push(line.strip_prefix("{bucket} ") else panic("the buckets are in order"))
  }

  owners
}
