import cli
import io
import system
import ./listing
import ./network { EnclosureId }
import ./report
import ./sections { Mistake }
import ./sheet
import ./survey { Survey }

// Draws a splice sheet for each enclosure, and traces each apartment to the incoming line.
data Options {
  listing: cli.FileOrDash,  // the cables, splitters and splices
  out: cli.File,            // where to save each ENCLOSURE.svg
}

Options is cli.Cli { listing as "LISTING", out as "-o --out FOLDER" }

fn run(options: Options) {
  (source, origin) = read_listing(options.listing.path())
  survey = Survey(listing.parse(sections.decode(source)))
  save_sheets(survey, options.out.path(), origin)
  io.with_stdout(add => add(report.describe(survey)))
}

// Also returns the file that it came from, which standard input has too after `< file`.
fn read_listing(path: Path?) -> (List<u8>, io.Stat?) {
  if path is some(named) { return (io.reader(named).read_all(), io.stat(named)) }
  file = io.open_stdin() else return (io.read_stdin(), none)
  (file.read_all(), file.stat())
}

type WouldReplaceListing { file_name: Text }

fn save_sheets(survey: Survey, folder: Path, origin: io.Stat?) {
  io.make_folders(folder)
  for id: EnclosureId, enclosure in survey.net.enclosures {
    file_name = "{enclosure.name}.svg"
    path: Path = "{folder}/{file_name}"
    if origin is some(input) and io.stat(path) is some(output) and input.is_same_file(output) {
      fail WouldReplaceListing { file_name }
    }

    io.save(path, sheet.draw(survey, id))
  }
}

fn complain(exit_code: u8, message: Str) -> u8 {
  io.report(exit_code, "splice-sheets: {system.unquoted_line(message)}")
}

fn main() -> u8 {
  options = cli.read<Options>("splice-sheets") catch e { return cli.report(e) }
  run(options) catch e {
    return match e {
      Mistake(mistake) => complain(1, "line {mistake.line_number}: {mistake.message}")
      WouldReplaceListing(clash) => complain(2, "{clash.file_name} would replace the listing")
      io.Error(error) => complain(2, "{error}")
    }
  }

  0
}
