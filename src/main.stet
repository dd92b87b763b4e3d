// storm-trials STUDY
//
// Reads a study, runs its storm trials and prints the report.
import cli
import cores
import io
import system
import ./findings
import ./json_report
import ./report
import ./study
import ./workers { CellCount, WorkerCount }

// Drives rain cells across a city mesh, and ranks the route pairs that fail together.
data Options {
  study: cli.FileOrDash,    // the mesh, pairs and storms as JSON, or - for standard input
  cells: CellCount = 2000,  // how many rain cells to drive
  seed: Int = 1,            // chooses the cells
  workers: WorkerCount?,    // how many run at once, or else one for each core
  areas: AreaCount = 3,     // how many shared areas to list for each pair
  json: Bool,               // print JSON, which has every area
}

type AreaCount = Int where it >= 1

Options is cli.Cli { study as "STUDY" }

// Each of these holds the message for the user.
type Failure = invalid_study(Text) | read_failed(Text) | write_failed(Text)

fn read_study(file: cli.FileOrDash) -> study.Study {
  claim if succeeds { last study.parse returned plan and identical(result, plan) }

  source = io.reader_or_stdin(file.path()).read_all() catch e { fail Failure.read_failed("{e}") }
  study.parse(source) catch e { fail Failure.invalid_study("{file.text()}: {e.message}") }
}

fn run(options: Options) {
  // The trials are those that were asked for, and the findings are of those trials.
  claim before workers.run_trials(plan, seed, cells, count) {
    last read_study returned given
      and identical(plan, given)
      and seed == options.seed
      and cells == options.cells
      and (options.workers is none or options.workers == count)
  }

  claim before findings.summarize(plan, seed, totals) {
    last workers.run_trials(given, _, _, _) returned counted
      and identical(plan, given)
      and identical(totals, counted)
      and seed == options.seed
  }

  plan = read_study(options.study)
  totals = workers.run_trials(plan, options.seed, options.cells, options.workers else cores.count())
  found = findings.summarize(plan, options.seed, totals)
  output = if options.json {
    json_report.as_json(found)
  } else {
    report.as_text(found, options.areas)
  }

  io.with_stdout(print => print(output)) catch e {
    fail Failure.write_failed("the report is incomplete: {e.text()}")
  }
}

fn report_error(exit_code: u8, message: Str) -> u8 {
  io.report(exit_code, "storm-trials: {system.unquoted_line(message)}")
}

fn main() -> u8 {
  options = cli.read<Options>("storm-trials") catch e { return cli.report(e) }
  run(options) catch failure {
    return match failure {
      :invalid_study(message) => report_error(1, message)
      :read_failed(message) => report_error(2, message)
      :write_failed(message) => report_error(3, message)
    }
  }

  0
}
