// The command: reads the two files, surveys the run, and prints the report.
import cli
import io
import system
import ./crawl
import ./csv_file { BadInput }
import ./input
import ./pace { Speed }
import ./pairs
import ./report
import ./survey { Limit, Limits }

// Lists the close calls in a simulated run, as CSV. OUTLINES is a CSV file with the columns
// vehicle,x,y, and a row for each corner of each vehicle. POSITIONS has vehicle,time,x,y, and is
// read from standard input if it's left out. All of the numbers are whole.
data Options {
  outlines: cli.File,
  positions: cli.File?,
  ttc: Limit = 1500,     // the longest time to collision that counts as close
  pet: Limit = 1000,     // the longest delay on the same ground that counts as close
  min_speed: Speed = 0,  // leave out near misses if both stay slower, in length per 1000 of time
  turn: Bool,            // turn each outline by the columns facing_x and facing_y of POSITIONS
  exact: Bool,           // print times as fractions, without rounding
  pairs: Bool,           // print a row for each pair that had any incident
}

Options is cli.Cli {
  outlines as "OUTLINES",
  positions as "POSITIONS",
  ttc as "--ttc TIME",
  pet as "--pet TIME",
  min_speed as "--min-speed SPEED"
}

table Problem | exit_code: u8 {
  bad_input   | 1
  unreadable  | 2
  lost_output | 3
}

data Failure { problem: Problem, message: Text }

// Reads standard input if there's no file.
fn load<T: Owned>(file: cli.File?, parse: fn([u8]) -> T fails BadInput) -> T {
  contents = io.reader_or_stdin(file?.path()).read_all() catch e {
    fail Failure { problem: :unreadable, message: e.unquoted() }
  }

  parse(contents) catch e {
    name = file?.text() else "standard input"
    fail Failure { problem: :bad_input, message: "{name}: {e.message}" }
  }
}

fn run(options: Options) {
  outlines = load(options.outlines, contents => input.outlines(contents))
  vehicles = load(
    options.positions,
    contents => input.vehicles(contents, outlines, reads_facings: options.turn),
  )
  limits = Limits { collision: options.ttc, delay: options.pet }
  incidents = crawl.incidents(vehicles, limits, options.min_speed)
  style: report.Style = if options.exact { :exact } else { :decimals }
  output = if options.pairs {
    report.by_pair(pairs.summarize(incidents), style)
  } else {
    report.incidents(incidents, style)
  }

  io.with_stdout(add => add(output)) catch e {
    fail Failure { problem: :lost_output, message: "the output is incomplete: {e.unquoted()}" }
  }
}

fn main() -> u8 {
  options = cli.read<Options>("near-misses") catch e { return cli.report(e) }
  run(options) catch e {
    return io.report(e.problem.exit_code, "near-misses: {system.unquoted_line(e.message)}")
  }

  0
}
