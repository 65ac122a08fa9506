// These tests run the real main on a simulated machine, to try its input, report and exit codes.
// Those in command/ use the same helpers, and have a file for each other subject.
import server/scenarios { CommandResult, run_command, write_file }

pub const example: [u8] = embed "../examples/linden-court.txt"

pub fn with_tool(scene: fn()) { scenarios.run(main, autostart: false, scene) }

// Draws a listing, whose lines may be separated by semicolons, into the folder "sheets".
pub fn run_on(lines: Str, options: Str = "") -> CommandResult {
  write_file("listing.txt", lines.replace(";", "\n"))
  run_command("listing.txt --out sheets {options}".trim())
}

test "traces the example's apartments" with scenarios {
  with_tool(() => {
    write_file("in", example)
    result = run_command("in -o out")
    lines = result.stdout.lines()
    expect result.exit_code == 0 and result.stderr == ""
    expect lines[6]
      == "2C  served      drop-2C.white.1 < riser-2.blue.3 < riser-1.orange.1 < S1.10 < street.blue.1 < incoming line"
    expect lines[8]
      == "2E  NOT SERVED  drop-2E.white.1 < riser-2.blue.5 < riser-1.blue.9, which isn't spliced in basement"
    expect lines[12] == "10 of 12 apartments served"
  })
}

test "a mistake in the listing exits with 1, and a missing file or argument with 2" with scenarios {
  with_tool(() => {
    expect run_command("- -o out", input: "\nenclosure") == CommandResult {
      exit_code: 1,
      stderr: "splice-sheets: line 2: expected: enclosure NAME [LOCATION]\n",
    }

    write_file("latin", concat(["#\nbuilding H", [0xf6], "fe"]))
    expect run_command("latin -o out")
      == CommandResult { exit_code: 1, stderr: "splice-sheets: line 2: this isn't UTF-8 text\n" }
    expect run_command("x -o out")
      == CommandResult { exit_code: 2, stderr: "splice-sheets: \"x\": no such file or folder\n" }
    expect run_command("").exit_code == 2
    expect run_command("--help").stdout.contains("usage")
  })
}

test "a damaged listing is drawn or refused, and never panics" (position: u16, new_byte: u8?) {
  var source = copy example
  at = Int(position) % source.size
  if new_byte is some(byte) { source[at] = byte } else { source.truncate(at) }
  net = listing.parse(sections.decode(source)) catch mistake {
    expect 1 <= mistake.line_number <= source.split('\n').count()
    return
  }

  survey = Survey(net)
  expect report.describe(survey).ends_with(" served\n")
  for id: EnclosureId, _ in survey.net.enclosures {
    expect sheet.draw(survey, id).ends_with("</svg>\n")
  }
}

test "a line that ends in a lone CR doesn't swallow the next" with scenarios {
  with_tool(() => {
    drop = "cable drop from incoming to apartment 1\ntube blue 1 # since 2019\rbroken blue.1\n"
    expect run_command("- -o out", input: drop).stdout
      == "1  NOT SERVED  drop.blue.1, which is broken\n0 of 1 apartment served\n"

    write_file("in", example)
    write_file("mac", example.replace("\n", "\r"))
    expect run_command("mac -o out") == run_command("in -o out")
  })
}
