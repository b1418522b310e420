// convoy FOLDER --start HH:MM --deadline HH:MM [--loading MINUTES] [--stock KG] [--urgent-first]
import cli
import cores
import io
import parallel
import system
import ./clock { ClockTime }
import ./csv_rows { BadInput }
import ./input
import ./planner
import ./problem { Day, Kg, Minutes, Problem }
import ./rationing
import ./reasons
import ./report
import ./schedule
import ./timetable
import ./travel { Travel }
import ./turning

// Plans a day's relief rounds, and prints a sheet for each driver and a list of unmet needs.
// Round minutes up in the files, or trucks may come home after the deadline.
data Options {
  folder: cli.File,       // holds villages.csv, trucks.csv and links.csv
  start: ClockTime,       // when the first loading begins
  deadline: ClockTime,    // when every truck has to be back at the depot
  loading: Minutes = 30,  // how long loading takes, before each round
  stock: Kg?,             // what the depot holds for the day, if it may run out
  urgent_first: Bool,     // turn a round around if that reaches its most urgent stops sooner
} where start.minutes < deadline.minutes, "--deadline must be later than --start"

Options is cli.Cli {
  folder as "FOLDER",
  start as "--start HH:MM",
  deadline as "--deadline HH:MM",
  loading as "--loading MINUTES",
  stock as "--stock KG",
  urgent_first as "--urgent-first"
}

fn read_problem(options: Options) -> Problem {
  var problem = input.read(options.folder.path(), Day {
    start: options.start.minutes,
    deadline: options.deadline.minutes,
    loading: options.loading,
  })

  problem.stock = options.stock
  problem
}

fn plan_the_day(problem: Problem, urgent_first: Bool) -> List<List<u8>> {
  travel = Travel(problem)
  var plan = rationing.plan(problem, travel)
  if urgent_first { plan = turning.urgent_first(problem, travel, plan) }
  sheets = timetable.sheets(problem, travel, plan.rounds())
  approved = schedule.approve(problem, sheets) catch breach {
    panic("the planner has a bug, and its rounds were refused: {breach}")
  }

  report.pieces(problem, approved, reasons.explain(problem, travel, plan))
}

// A run is over in some milliseconds, of which starting threads and touching new pages take their
// share. So the threads start while the files are read, and the pages are large.
fn warm_up() {
  cores.use_huge_pages()
  _ = parallel.filled_by(planner.approach_count(), number => number)
}

fn report_error(exit_code: u8, message: Str) -> u8 {
  io.report(exit_code, "convoy: {system.unquoted_line(message)}")
}

// Everything that's printed goes through here, so that lost output always gives the same exit code.
fn print(pieces: [List<u8>]) -> u8 {
  io.with_stdout(add => for piece in pieces { add(piece) }) catch e {
    return report_error(3, "the output is incomplete: {e}")
  }

  0
}

fn main() -> u8 {
  options = cli.read<Options>("convoy", prints_help: false) catch e {
    if e.reason is not :help { return cli.report(e) }
    return print(e.help.map(line => "{line}\n".into_bytes()))
  }

  warm_up()
  problem = read_problem(options) catch e {
    return match e {
      BadInput(bad) => report_error(2, "{bad.file}, line {bad.line}: {bad.message}")
      io.Error(unreadable) => report_error(2, "{unreadable}")
    }
  }

  print(plan_the_day(problem, options.urgent_first))
}
