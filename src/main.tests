// These tests run the real main on a simulated machine, to try its input, report and exit codes.
// Those in command/ use the same helpers, and have a file for each other subject.
import server/scenarios { CommandResult, run_command, write_file }

pub const example: [u8] = embed "../examples/linden-court.txt"
const mill_lane: [u8] = embed "../examples/mill-lane.txt"
const readme: [u8] = embed "../README.md"

pub fn with_tool(scene: fn()) { scenarios.run(main, autostart: false, scene) }

// Draws a listing, whose lines may be separated by semicolons, into the folder "sheets".
pub fn run_on(lines: Str, options: Str = "") -> CommandResult {
  write_file("listing.txt", lines.replace(";", "\n"))
  run_command("listing.txt --out sheets {options}".trim())
}

test "README.md shows the whole of its example, and all that's printed for it" with scenarios {
  with_tool(() => {
    result = run_on(mill_lane.utf8_lossy(), each("", "--plan"))
    expect result.exit_code == 0 and result.stderr == ""
    expect readme.contains("```\n{mill_lane.utf8_lossy()}```\n")
    expect readme.contains("```\n{result.stdout}```\n")
  })
}

test "traces the example's apartments" with scenarios {
  with_tool(() => {
    write_file("in", example)
    result = run_command("in -o out")
    lines = result.stdout.lines()
    expect result.exit_code == 0 and result.stderr == ""
    expect lines[6]
      == "2C  served      drop-2C.white.1 < riser-2.blue.3 < riser-1.orange.1 < S1.10 < street.blue.1 < incoming line"
    expect lines[8]
      == "2E  NOT SERVED  drop-2E.white.1 < riser-2.blue.5 < riser-1.blue.9, which isn't spliced in basement"
    expect lines[12] == "10 of 12 apartments served"
  })
}

test "a listing may name fibers in any of its ways, and the report uses just one" with scenarios {
  with_tool(() => {
    lines = """
      building Mill Lane 4
      enclosure Hall Shaft #2  # damp
      splice STREET.grey.1-2 to riser.2.2-1; splice street.slate.blue+ring to riser.1.green
      cable street from hall to incoming; tube slate 13
      cable riser from hall to landing; tube red red green; tube red 2
      enclosure landing; splice riser.2.1 to d1.white.1; splice riser.2.2 to d2.white.1
      splice riser.1.2 to d3.white.orange
      cable d1 from apartment 2.01 to landing; tube white 1
      cable d2 from landing to apartment 2.02; tube white 1
      cable d3 from landing to apartment 2.03; tube white 2
      """
    stdout = """
      2.01  served  d1.white.1 < riser.2.1 < street.slate.2 < incoming line
      2.02  served  d2.white.1 < riser.2.2 < street.slate.1 < incoming line
      2.03  served  d3.white.2 < riser.1.2 < street.slate.13 < incoming line
      3 of 3 apartments served

      """
    expect run_command("- --out sheets", input: lines.replace(";", "\n"))
      == CommandResult { stdout }
  })
}

test "the report says where each miswired path stops, and the run still succeeds" with scenarios {
  with_tool(() => {
    lines = """
      cable street from incoming to hall; tube blue 1
      cable old from hall to nowhere; tube red 1
      cable drop-1A from hall to apartment 1A; tube white 1
      cable drop-1B from hall to apartment 1B; tube white 1
      cable drop-1C from hall to apartment 1C; tube white 1
      cable drop-1D from hall to apartment 1D; tube white 1
      cable drop-1E from hall to apartment 1E; tube white 1
      enclosure hall; splitter S1 1:2; splitter S2 1:2
      splice street.blue.1 to S1.1; splice S1.in to drop-1A.white.1
      splice S2.1 to drop-1B.white.1; splice S2.2 to S2.in
      splice old.red.1 to drop-1C.white.1; splice drop-1D.white.1 to drop-1E.white.1
      """
    stdout = """
      1A  NOT SERVED  drop-1A.white.1 < S1.in, so that splitter is backwards
      1B  NOT SERVED  drop-1B.white.1 < S2.1 < S2.2, and round in a circle
      1C  NOT SERVED  drop-1C.white.1 < old.red.1, which comes from nowhere
      1D  NOT SERVED  drop-1D.white.1 < drop-1E.white.1, which comes from apartment 1E
      1E  NOT SERVED  drop-1E.white.1 < drop-1D.white.1, which comes from apartment 1D
      0 of 5 apartments served

      """
    expect run_on(lines) == CommandResult { stdout }
  })
}

test "an end that's spliced twice is a mistake, however its fiber is named" with scenarios {
  with_tool(() => {
    result = run_on("""
      cable street from incoming to hall; tube blue 2
      cable drop-1A from hall to apartment 1A; tube white 2
      enclosure hall; splice street.blue.1-2 to drop-1A.white.1-2
      splice street.blue.orange to drop-1A.white.1
      """)
    expect result == CommandResult {
      exit_code: 1,
      stderr: "splice-sheets: line 7: street.blue.2 is already spliced to drop-1A.white.2\n",
    }
  })
}

test "a mistake in the listing exits with 1, and a missing file or argument with 2" with scenarios {
  with_tool(() => {
    expect run_command("- -o out", input: "\nenclosure") == CommandResult {
      exit_code: 1,
      stderr: "splice-sheets: line 2: expected: enclosure NAME [LOCATION]\n",
    }

    write_file("latin", concat(["#\nbuilding H", [0xf6], "fe"]))
    expect run_command("latin -o out")
      == CommandResult { exit_code: 1, stderr: "splice-sheets: line 2: this isn't UTF-8 text\n" }
    expect run_command("x -o out")
      == CommandResult { exit_code: 2, stderr: "splice-sheets: \"x\": no such file or folder\n" }
    expect run_command("").exit_code == 2
    expect run_command("--help").stdout.contains("usage")
  })
}

test "a damaged listing is drawn or refused, and never panics" (position: u16, new_byte: u8?) {
  var source = copy example
  at = Int(position) % source.size
  if new_byte is some(byte) { source[at] = byte } else { source.truncate(at) }
  net = listing.parse(sections.decode(source)) catch mistake {
    expect 1 <= mistake.line_number <= source.split('\n').count()
    return
  }

  survey = Survey(net)
  expect report.describe(survey).ends_with(" served\n")
  for id: EnclosureId, _ in survey.net.enclosures {
    expect sheet.draw(survey, id).ends_with("</svg>\n")
  }
}

test "a line that ends in a lone CR doesn't swallow the next" with scenarios {
  with_tool(() => {
    drop = "cable drop from incoming to apartment 1\ntube blue 1 # since 2019\rbroken blue.1\n"
    expect run_command("- -o out", input: drop).stdout
      == "1  NOT SERVED  drop.blue.1, which is broken\n0 of 1 apartment served\n"

    write_file("in", example)
    write_file("mac", example.replace("\n", "\r"))
    expect run_command("mac -o out") == run_command("in -o out")
  })
}
