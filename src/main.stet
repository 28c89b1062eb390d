// splits PLAN TABLE [--step SIZE] [--dry-run]
//
// Only this module, src/turns.stet and src/stamps.stet touch files or print.
import cli
import io
import system { Disk }
import ./bucket_table
import ./compiler
import ./explanation
import ./flow
import ./plan { BucketCount, Plan }
import ./plan_file
import ./promises
import ./report
import ./source
import ./stamps { Instant }
import ./step_size { StepSize }
import ./turns

// Compiles the traffic rules in PLAN into a bucket table, and explains each cluster's share. If
// TABLE exists, it's the previous table, and is replaced by one that moves the fewest buckets.
data Options {
  plan_file: cli.File,
  table_file: cli.File,
  step: StepSize?,  // move only this many buckets, as in 50 or 2.5%, and exit with 4 if more remain
  is_dry_run: Bool,  // explain the new table, but don't write it
}

Options is cli.Cli {
  plan_file as "PLAN", table_file as "TABLE", step as "--step SIZE", is_dry_run as "-n --dry-run"
}

// Only `run` changes a file, and only by `turns.update`, which writes a draft and publishes it.
claim never uses files except [files.read, turns.update]
claim never uses turns.update except [run]

// Nothing is written but the text of a table that was built, so a refusal leaves the old one alone.
claim before Disk.write_at(_, at, data) {
  last build returned output and at == 0 and data == output.table_text
}

claim before Disk.publish(_, _, _) { last build returned _ }

table Problem | exit_code: u8 {
  refused     | 1
  bad_file    | 2
  bad_step    | 2
  report_lost | 3
  overtaken   | 5
}

const unfinished_exit_code: u8 = 4

type Failure { problem: Problem, message: Text }

fn bad_file(file: Path, mistake: source.Mistake) -> Failure {
  place = if mistake.line is some(line) { "{file}:{line}" } else { "{file}" }
  Failure { problem: :bad_file, message: "{place}: {mistake.message}" }
}

fn decode(file: Path, contents: [u8]) -> Str {
  contents.utf8() else fail bad_file(file, source.Mistake { line: none, message: "it isn't UTF-8" })
}

fn parse_plan(file: Path, contents: [u8]) -> Plan {
  plan_file.parse(decode(file, contents)) catch source.Mistake(e) { fail bad_file(file, e) }
}

// A plan, and when the last of its text arrived.
data Reading { input: Plan, received: Instant }

fn read_plan(file: Path) -> Reading {
  contents = io.read(file)
  received = stamps.now()
  Reading { input: parse_plan(file, contents), received }
}

fn wrong_size(found: Size, planned: Size) -> source.Mistake {
  sizes = "it has {plan.buckets_text(found)}, but the plan has {planned}"
  source.Mistake { line: none, message: "{sizes}. To change the size, start a new table" }
}

fn step_in_buckets(step: StepSize, total: BucketCount) -> BucketCount {
  step.in_buckets(total) else fail Failure {
    problem: :bad_step,
    message: "--step {step} is less than one bucket in a table of {total}",
  }
}

// `is_finished` says that the new table has reached the goal.
data Outcome { report: Text, is_finished: Bool }

data Output { table_text: Text, outcome: Outcome }

// `contents` is what the table's file holds, or none if it doesn't exist.
fn build(input: Plan, step: StepSize?, file: Path, contents: [u8]?) -> Output {
  claim if succeeds {
    promises.may_replace(input, step, contents, result.table_text, result.outcome.is_finished)
  }

  allowed = step.map(size => step_in_buckets(size, input.buckets))
  previous = contents.map(
    bytes => bucket_table.parse(decode(file, bytes))
  ) catch source.Mistake(e) {
    fail bad_file(file, e)
  }

  compiled = compiler.compile(input, previous, allowed) catch e {
    match e {
      flow.DoesNotFit(refusal) => fail Failure {
        problem: :refused,
        message: explanation.of_refusal(input, refusal),
      }
      compiler.WrongSize(was) => fail bad_file(file, wrong_size(was.buckets, input.buckets))
    }
  }

  outcome = Outcome {
    report: report.describe(input, previous, compiled, allowed),
    is_finished: compiled.is_finished(),
  }

  Output { table_text: compiled.next.encode(), outcome }
}

fn run(options: Options) -> Outcome {
  // A dry run changes no file.
  claim if options.is_dry_run { turns.update never called }

  // Any other run saves its table, or fails.
  claim if succeeds and not options.is_dry_run { turns.update returned _ }

  // The table is built for the plan that was read.
  claim before build(input, _, _, _) { last parse_plan returned read and identical(read, input) }

  // It's the table that was built that says whether the goal is reached.
  claim if succeeds {
    last build returned output and result.is_finished == output.outcome.is_finished
  }

  if options.is_dry_run { preview(options) } else { save(options) }
}

fn preview(options: Options) -> Outcome {
  input = read_plan(options.plan_file.path()).input
  file = options.table_file.path()
  build(input, options.step, file, turns.peek(file)).outcome
}

// The plan of a run that saves, and the moment that counts as the run's start. `path` is none for a
// pipe, which can only be read once.
type OpenPlan { input: Plan, path: Path?, started: Instant }

// This comes before the run waits, so that a mistake is reported at once, and a slow pipe holds up
// no other run.
fn open_plan(path: Path) -> OpenPlan {
  // A run starts when it's launched, unless it has to wait for a pipe. Finding out which may be
  // slow, so the clock comes first.
  launched = stamps.now()
  Reading { input, received } = read_plan(path)
  if io.stat(path)?.kind is some(:file) { return OpenPlan { input, path, started: launched } }
  OpenPlan { input, path: none, started: received }
}

fn OpenPlan.refresh(edit self) {
  if @path is some(path) { @input = read_plan(path).input }
}

// Runs take turns here, so each one's moves are counted from the table that it replaces.
fn save(options: Options) -> Outcome {
  var opened = open_plan(options.plan_file.path())
  file = options.table_file.path()
  turns.update(file, copy opened.started, contents => {
    // What's saved obeys the rules, and its moves are counted from what the file holds.
    claim if succeeds {
      promises.may_replace(
        opened.input, options.step, contents, result.text, result.value.is_finished,
      )
    }

    // A file is read again in this run's turn, so it's no older than the plan that made the table.
    claim before build(_, _, _, _) { old opened.path is none or read_plan returned _ }

    opened.refresh()
    Output { table_text, outcome } = build(opened.input, options.step, file, contents)
    turns.Made { text: table_text.into_bytes(), value: outcome }
  }) catch turns.Overtaken(_) {
    fail Failure {
      problem: :overtaken,
      message: "{file}: a run that started later has saved this table, so nothing was written",
    }
  }
}

fn complain(problem: Problem, message: Str) -> u8 {
  io.print_error("splits: {message}")
  problem.exit_code
}

fn main() -> u8 {
  // Once the arguments are accepted, an exit code of 0 means that the run succeeded and reached its
  // goal, and 4 that it succeeded and didn't.
  claim if result == 0 {
    (last run returned done and done.is_finished) or cli.read<Options> failed _
  }

  claim if result == 4 {
    (last run returned done and not done.is_finished) or cli.read<Options> failed _
  }

  // `--dry-run` and `--step` reach `run` as they were given.
  claim before run(options) {
    last cli.read<Options> returned given
      and given.is_dry_run == options.is_dry_run
      and identical(given.step, options.step)
  }

  options = cli.read<Options>("splits") catch e { return cli.report(e) }
  outcome = run(options) catch e {
    return match e {
      Failure(failure) => complain(failure.problem, failure.message)
      io.Error(error) => complain(:bad_file, "{error.unquoted()}")
    }
  }

  ending = if options.is_dry_run { "Dry run: nothing was written." } else { "The table is saved." }
  io.write_stdout("{outcome.report}\n{ending}\n") catch e {
    return complain(:report_lost, "the report was lost: {e.unquoted()}. {ending}")
  }

  if outcome.is_finished { 0 } else { unfinished_exit_code }
}
