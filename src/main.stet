// bonuses PLAN ORIGINAL RESTATED TENURES --on DATE [--manager NAME]
//   [--earlier FILE --earlier-on DATE]...
//
// Reads the files, and prints each manager's statement. It exits with 1 if an input is
// refused, with 2 for a wrong option or a file that can't be read, and with 3 if output was lost.
import cli
import io
import system
import time { Date }
import ../bonuses { EarlierRestatement, explain, read_plan, read_results, read_tenures, restate }

// Recalculates managers' bonuses after results are restated, and explains each difference.
data Options {
  plan: cli.File,           // the bonus plan, in JSON
  original: cli.File,       // the results that the bonuses were awarded on, in CSV
  restated: cli.File,       // the corrected results, in CSV
  tenures: cli.File,        // who ran each hotel when, in CSV
  on: Date,                 // the day on which the restatement takes effect, as in 2027-01-08
  manager: Text?,           // print only this manager's statement
  earlier: List<cli.File>,  // the results of an earlier restatement, in CSV
  earlier_on: List<Date>,   // the day of an earlier restatement, in the same order as the files
} where earlier.size == earlier_on.size, "each --earlier needs one --earlier-on"

Options is cli.Cli {
  plan as "PLAN"
  original as "ORIGINAL"
  restated as "RESTATED"
  tenures as "TENURES"
  on as "--on DATE"
  manager as "--manager NAME"
  earlier as "--earlier FILE"
  earlier_on as "--earlier-on DATE"
}

data Failure { exit_code: u8, message: Text }

fn load<T: Owned, E: Shown>(file: cli.File, parse: fn(Str) -> T fails E) -> T {
  text = io.read_text(file.path()) catch e { fail Failure { exit_code: 2, message: e.unquoted() } }
  parse(text) catch e { fail Failure { exit_code: 1, message: "{file.path()}: {e}" } }
}

fn run(options: Options) {
  plan = load(options.plan, read_plan)
  original = load(options.original, read_results)
  restated = load(options.restated, read_results)
  tenures = load(options.tenures, read_tenures)
  var earlier = List<EarlierRestatement>()
  for at, file in options.earlier {
    earlier.push(EarlierRestatement {
      day: options.earlier_on[at],
      results: load(file, read_results),
    })
  }

  var statements = restate(plan, original, restated, tenures, options.on, earlier) catch e {
    fail Failure { exit_code: 1, message: e.text() }
  }

  if options.manager is some(name) {
    statements.retain(statement => statement.manager == name)
    if statements.is_empty() {
      fail Failure { exit_code: 1, message: "{name} has no award in these results" }
    }
  }

  io.with_stdout(
    print => for at, statement in statements {
      if at > 0 { print("\n") }
      print(explain(statement))
    }
  ) catch e {
    fail Failure { exit_code: 3, message: "the output is incomplete: {e.text()}" }
  }
}

fn main() -> u8 {
  options = cli.read<Options>("bonuses") catch e { return cli.report(e) }
  run(options) catch failure {
    return io.report(failure.exit_code, "bonuses: {system.unquoted_line(failure.message)}")
  }

  0
}
