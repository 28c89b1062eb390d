// splits PLAN TABLE [--step SIZE] [--dry-run]
//
// Only this module, src/turns.stet and src/stamps.stet touch files or print.
import cli
import io
import system { Disk }
import ./bucket_table
import ./compiler
import ./explanation
import ./flow
import ./plan { BucketCount, Plan }
import ./plan_file
import ./promises
import ./report
import ./source
import ./stamps
import ./step_size { StepSize }
import ./turns

// Compiles the traffic rules in PLAN into a bucket table, and explains each cluster's share. If
// TABLE exists, it's the previous table, and is replaced by one that moves the fewest buckets.
data Options {
  plan_file: cli.File,
  table_file: cli.File,
  step: StepSize?,  // move only this many buckets, as in 50 or 2.5%, and exit with 4 if more remain
  is_dry_run: Bool,  // explain the new table, but don't write it
}

Options is cli.Cli {
  plan_file as "PLAN", table_file as "TABLE", step as "--step SIZE", is_dry_run as "-n --dry-run"
}

// Only `run` changes a file, and only by `turns.update`, which writes a draft and publishes it.
claim never uses files except [files.read, turns.update]
claim never uses turns.update except [run]

// Nothing is written but the text of a table that was built, so a refusal leaves the old one alone.
claim before Disk.write_at(_, at, data) {
  last build returned output and at == 0 and data == output.table_text
}

claim before Disk.publish(_, _, _) { last build returned _ }

table Problem | exit_code: u8 {
  refused     | 1
  bad_file    | 2
  bad_step    | 2
  report_lost | 3
  overtaken   | 5
}

const unfinished_exit_code: u8 = 4

type Failure { problem: Problem, message: Text }

fn bad_file(file: Path, mistake: source.Mistake) -> Failure {
  place = if mistake.line is some(line) { "{file}:{line}" } else { "{file}" }
  Failure { problem: :bad_file, message: "{place}: {mistake.message}" }
}

fn decode(file: Path, contents: [u8]) -> Str {
  contents.utf8() else fail bad_file(file, source.Mistake { line: none, message: "it isn't UTF-8" })
}

fn parse_plan(file: Path, contents: [u8]) -> Plan {
  plan_file.parse(decode(file, contents)) catch source.Mistake(e) { fail bad_file(file, e) }
}

fn read_plan(file: Path) -> Plan { parse_plan(file, io.read(file)) }

fn wrong_size(found: Size, planned: Size) -> source.Mistake {
  sizes = "it has {plan.buckets_text(found)}, but the plan has {planned}"
  source.Mistake { line: none, message: "{sizes}. To change the size, start a new table" }
}

fn step_in_buckets(step: StepSize, total: BucketCount) -> BucketCount {
  step.in_buckets(total) else fail Failure {
    problem: :bad_step,
    message: "--step {step} is less than one bucket in a table of {total}",
  }
}

// `is_finished` says that the new table has reached the goal.
data Outcome { report: Text, is_finished: Bool }

data Output { table_text: Text, outcome: Outcome }

// `contents` is what the table's file holds, or none if it doesn't exist.
fn build(input: Plan, step: StepSize?, file: Path, contents: [u8]?) -> Output {
  claim if succeeds {
    promises.may_replace(input, step, contents, result.table_text, result.outcome.is_finished)
  }

  allowed = step.map(size => step_in_buckets(size, input.buckets))
  previous = contents.map(
    bytes => bucket_table.parse(decode(file, bytes))
  ) catch source.Mistake(e) {
    fail bad_file(file, e)
  }

  compiled = compiler.compile(input, previous, allowed) catch e {
    match e {
      flow.DoesNotFit(refusal) => fail Failure {
        problem: :refused,
        message: explanation.of_refusal(input, refusal),
      }
      compiler.WrongSize(was) => fail bad_file(file, wrong_size(was.buckets, input.buckets))
    }
  }

  outcome = Outcome {
    report: report.describe(input, previous, compiled, allowed),
    is_finished: compiled.is_finished(),
  }

  Output { table_text: compiled.next.encode(), outcome }
}

fn run(options: Options) -> Outcome {
  // A dry run changes no file.
  claim if options.is_dry_run { turns.update never called }

  // Any other run saves its table, or fails.
  claim if succeeds and not options.is_dry_run { turns.update returned _ }

  // The table is built for the plan that was read.
  claim before build(input, _, _, _) { last parse_plan returned read and identical(read, input) }

  // It's the table that was built that says whether the goal is reached.
  claim if succeeds {
    last build returned output and result.is_finished == output.outcome.is_finished
  }

  launched = stamps.now()
  plan_path = options.plan_file.path()
  plan_text = io.read(plan_path)
  received = stamps.now()
  var input = parse_plan(plan_path, plan_text)
  file = options.table_file.path()
  if options.is_dry_run {
    return build(input, options.step, file, turns.peek(file)).outcome
  }

  // A pipe can only be read once, and waiting for it in a turn would hold up other runs.
  is_plain_file = io.stat(plan_path)?.kind is some(:file)
  started = if is_plain_file { launched } else { received }

  // Runs take turns here, so each one's moves are counted from the table that it replaces.
  var outcome = Outcome { report: "", is_finished: false }
  turns.update(file, started, contents => {
    // What's saved keeps the rules, and its moves are counted from what the file holds.
    claim if succeeds {
      promises.may_replace(input, options.step, contents, result, outcome.is_finished)
    }

    // A file is read again in this run's turn, so it's no older than the plan that made the table.
    claim before build(_, _, _, _) { not is_plain_file or read_plan returned _ }

    if is_plain_file { input = read_plan(plan_path) }
    output = build(input, options.step, file, contents)
    outcome = output.outcome
    output.table_text.into_bytes()
  }) catch turns.Overtaken(_) {
    fail Failure {
      problem: :overtaken,
      message: "{file}: a run that started later has saved this table, so nothing was written",
    }
  }

  outcome
}

fn complain(problem: Problem, message: Str) -> u8 {
  io.print_error("splits: {message}")
  problem.exit_code
}

fn main() -> u8 {
  // Once the arguments are accepted, an exit code of 0 means that the run succeeded and reached its
  // goal, and 4 that it succeeded and didn't.
  claim if result == 0 {
    (last run returned done and done.is_finished) or cli.read<Options> failed _
  }

  claim if result == 4 {
    (last run returned done and not done.is_finished) or cli.read<Options> failed _
  }

  // `--dry-run` and `--step` reach `run` as they were given.
  claim before run(options) {
    last cli.read<Options> returned given
      and given.is_dry_run == options.is_dry_run
      and identical(given.step, options.step)
  }

  options = cli.read<Options>("splits") catch e { return cli.report(e) }
  outcome = run(options) catch e {
    return match e {
      Failure(failure) => complain(failure.problem, failure.message)
      io.Error(error) => complain(:bad_file, "{error.unquoted()}")
    }
  }

  ending = if options.is_dry_run { "Dry run: nothing was written." } else { "The table is saved." }
  io.write_stdout("{outcome.report}\n{ending}\n") catch e {
    return complain(:report_lost, "the report was lost: {e.unquoted()}. {ending}")
  }

  if outcome.is_finished { 0 } else { unfinished_exit_code }
}
