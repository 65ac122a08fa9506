import big { Nat }
import cli
import io
import system
import unicode
import ./listing
import ./naming { BadName }
import ./network { Enclosure, EnclosureId }
import ./planning
import ./report
import ./sections { Mistake }
import ./sheet
import ./survey { Survey }

// Nothing is removed or renamed, and a file is only changed by saving the sheets.
claim never uses files except [files.read, io.make_folders, io.save]
claim never uses io.save except [save_sheets]

const default_max_split: u64 = 64

// Draws a splice sheet for each enclosure, and traces each apartment to the incoming line.
data Options {
  listing: cli.FileOrDash,  // the cables, splitters and splices
  out: cli.File,            // where to save each ENCLOSURE.svg
  plan: Bool,               // also plan the splices that would serve the unserved apartments
  max_split: SplitLimit?,   // the most ways that a plan may split the light, if not 64
  only: List<Text>,         // plan just for these apartments, as in 2B,3C
}
  where plan or max_split is none, "--max-split needs --plan",
    plan or only.is_empty(), "--only needs --plan"

Options is cli.Cli {
  listing as "LISTING",
  out as "-o --out FOLDER",
  max_split as "--max-split N",
  only as "--only NAMES"
}

type SplitLimit { ways: Nat }

SplitLimit is Shown {
  fn text(self) -> Text { @ways.decimal() }
}

SplitLimit is FromText {
  misfit = "must be a whole number from 1 up"

  fn read(text: Str) -> SplitLimit? {
    ways = try Nat.parse_decimal(text, system.no_limit)
    if ways.is_zero() { none } else { SplitLimit { ways } }
  }
}

fn run(options: Options) {
  (source, origin) = read_listing(options.listing.path())
  survey = Survey(listing.parse(sections.decode(source)))
  named = if options.only.is_empty() {
    survey.net.all_apartments()
  } else {
    naming.apartments_in(survey.net, options.only)
  }

  save_sheets(survey, options.out.path(), origin)
  warn_of_leftovers(options.out.path(), survey.net.enclosures.map(sheet_name))
  io.with_stdout(add => add(report.describe(survey)))
  if options.plan {
    plan =
      planning.plan(survey, named, options.max_split?.ways else Nat.from_u64(default_max_split))
    io.with_stdout(add => add("\n" + report.describe_plan(survey.net, named, plan)))
  }
}

// Also returns the file that it came from, which standard input has too after `< file`.
fn read_listing(path: Path?) -> (List<u8>, io.Stat?) {
  if path is some(named) { return (io.reader(named).read_all(), io.stat(named)) }
  file = io.open_stdin() else return (io.read_stdin(), none)
  (file.read_all(), file.stat())
}

fn sheet_name(enclosure: Enclosure) -> Text { "{enclosure.name}.svg" }

type WouldReplaceListing { file_name: Text }

fn save_sheets(survey: Survey, folder: Path, origin: io.Stat?) {
  io.make_folders(folder)
  for id: EnclosureId, enclosure in survey.net.enclosures {
    file_name = sheet_name(enclosure)
    path: Path = "{folder}/{file_name}"
    if origin is some(input) and io.stat(path) is some(output) and input.is_same_file(output) {
      fail WouldReplaceListing { file_name }
    }

    io.save(path, sheet.draw(survey, id))
  }
}

// The sheets are saved by now, so a folder that can't be listed doesn't fail the run.
fn warn_of_leftovers(folder: Path, sheets: [Text]) {
  names = leftovers_in(folder, sheets) catch _ { return }
  for name in names {
    Log.line(
      "splice-sheets: {system.unquoted_line(name)} isn't from this listing, and may be out of date"
    )
  }
}

fn leftovers_in(folder: Path, sheets: [Text]) -> List<Text> {
  sheets_by_key = Map.of(sheets, name => (unicode.name_key(name), name))
  var names = List<Text>()
  for entry in io.list(folder) {
    if entry.stat.kind == :folder or not entry.name.ends_with(".svg") { continue }

    // On a disk that ignores case, the attic.svg that was just saved may be listed as Attic.svg.
    is_sheet = sheets_by_key.get(unicode.name_key(entry.name)) is some(own)
      and (own == entry.name or io.stat("{folder}/{own}")?.is_same_file(entry.stat) == true)
    if not is_sheet { names.push(entry.name) }
  }

  names.sorted_by(system.raw_name_bytes)
}

fn complain(exit_code: u8, message: Str) -> u8 {
  io.report(exit_code, "splice-sheets: {system.unquoted_line(message)}")
}

fn main() -> u8 {
  options = cli.read<Options>("splice-sheets") catch e { return cli.report(e) }
  run(options) catch e {
    return match e {
      Mistake(mistake) => complain(1, "line {mistake.line_number}: {mistake.message}")
      BadName(:empty) => complain(2, "--only has an empty name")
      BadName(:unknown(name)) => complain(2, "--only: there's no apartment named {name}")
      WouldReplaceListing(clash) => complain(2, "{clash.file_name} would replace the listing")
      io.Error(error) => complain(2, "{error}")
    }
  }

  0
}
