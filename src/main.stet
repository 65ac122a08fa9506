import cli
import io
import system
import ./listing
import ./report
import ./sections { Mistake }
import ./survey { Survey }

// Traces each apartment in a building's fiber network back to the incoming line.
data Options {
  listing: cli.FileOrDash,  // the cables, splitters and splices
}

Options is cli.Cli { listing as "LISTING" }

fn run(options: Options) {
  source = io.reader_or_stdin(options.listing.path()).read_all()
  survey = Survey(listing.parse(sections.decode(source)))
  io.with_stdout(add => add(report.describe(survey)))
}

fn complain(exit_code: u8, message: Str) -> u8 {
  io.report(exit_code, "splice-sheets: {system.unquoted_line(message)}")
}

fn main() -> u8 {
  options = cli.read<Options>("splice-sheets") catch e { return cli.report(e) }
  run(options) catch e {
    return match e {
      Mistake(mistake) => complain(1, "line {mistake.line_number}: {mistake.message}")
      io.Error(error) => complain(2, "{error}")
    }
  }

  0
}
