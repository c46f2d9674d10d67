// The command: reads a design, works out how it floats, and prints the report.
import cli
import io
import system
import ./balance { Unsolved }
import ./design { Invalid }
import ./limit
import ./report { Limits }
import ./survey { Survey }

// Works out how a hull floats, from a design in JSON.
data Options {
  file: cli.FileOrDash,  // the design, or - for standard input
  curves: Bool,          // print each damaged case in full, with its curve
  csv: Bool,             // print just a comma-separated row for each case, for a spreadsheet
} where not (csv and curves), "--csv and --curves can't be used together"

Options is cli.Cli { file as "DESIGN" }

const unsolved =
  "rounding prevents a balance: check the weights' units, and keep the origin near the hull"

fn run(options: Options) -> u8 {
  // What's reported is for the design that was read, as it's loaded.
  claim before report.text(reported, surveyed, found, _) {
    design.read returned reported
      and Survey.of(reported, reported.load) returned surveyed
      and limit.highest_intact(reported) returned found.intact
      and if found.damaged is some(damaged) {
        limit.highest(reported) returned damaged
      } else {
        reported.compartments.is_empty()
      }
  }

  // So are the rows, and any blended stretch has been warned of by then.
  claim before report.csv(reported, surveyed) {
    design.read returned reported
      and Survey.of(reported, reported.load) returned surveyed
      and if report.blending_warning(reported.hull.stretches) is some(warning) {
        io.print_error(warning.trim_end()) called
      }
  }

  // The rows don't wait for a highest KG.
  claim if options.csv {
    limit.highest never called and limit.highest_intact never called
  }

  ship = design.read(io.reader_or_stdin(options.file.path()).read_all())
  survey = Survey.of(ship, ship.load)
  output = if options.csv {
    // Standard output is for the rows alone. The warning comes first, in case they're cut short.
    if report.blending_warning(ship.hull.stretches) is some(warning) {
      io.print_error(warning.trim_end())
    }

    report.csv(ship, survey)
  } else {
    limits = Limits {
      intact: limit.highest_intact(ship),
      damaged: if ship.compartments.is_empty() { none } else { limit.highest(ship) },
    }

    report.text(ship, survey, limits, options.curves)
  }

  io.with_stdout(print => print(output)) catch e {
    return complain(3, "the report is incomplete: {e}")
  }

  if survey.first_failure(ship) is none { 0 } else { 1 }
}

fn complain(exit_code: u8, message: Str) -> u8 {
  io.report(exit_code, "hull: {system.unquoted_line(message)}")
}

fn main() -> u8 {
  options = cli.read<Options>("hull") catch e { return cli.report(e) }
  run(options) catch failure {
    match failure {
      io.Error(error) => complain(2, "{error}")
      Invalid(invalid) => complain(2, invalid.reason)
      Unsolved(_) => complain(2, unsolved)
    }
  }
}
