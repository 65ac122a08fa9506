// These tests run the real main on a simulated machine.
import server/scenarios { CommandResult, read_file, run_command, write_file }

const example: [u8] = embed "../examples/linden-court.txt"

fn with_tool(scene: fn()) {
  scenarios.run(main, autostart: false, () => {
    write_file("in", example)
    scene()
  })
}

test "traces the example's apartments" with scenarios {
  with_tool(() => {
    result = run_command("in -o out")
    lines = result.stdout.lines()
    expect result.exit_code == 0 and result.stderr == ""
    expect lines[6]
      == "2C  served      drop-2C.white.1 < riser-2.blue.3 < riser-1.orange.1 < S1.10 < street.blue.1 < incoming line"
    expect lines[8]
      == "2E  NOT SERVED  drop-2E.white.1 < riser-2.blue.5 < riser-1.blue.9, which isn't spliced in basement"
    expect lines[12] == "10 of 12 apartments served"
  })
}

test "each exit code" with scenarios {
  with_tool(() => {
    expect run_command("- -o out", input: "\nenclosure") == CommandResult {
      exit_code: 1,
      stderr: "splice-sheets: line 2: expected: enclosure NAME [LOCATION]\n",
    }

    write_file("latin", concat(["#\nbuilding H", [0xf6], "fe"]))
    expect run_command("latin -o out")
      == CommandResult { exit_code: 1, stderr: "splice-sheets: line 2: this isn't UTF-8 text\n" }
    expect run_command("x -o out")
      == CommandResult { exit_code: 2, stderr: "splice-sheets: \"x\": no such file or folder\n" }
    expect run_command("").exit_code == 2
    expect run_command("--help").stdout.contains("usage")
  })
}

test "saves a sheet for each enclosure" with scenarios {
  with_tool(() => {
    expect run_command("in --out new/sheets").exit_code == 0
    survey = Survey(listing.parse(sections.decode(example)))
    for at, name in ["basement", "floor-1", "floor-2", "attic"] {
      expect read_file("new/sheets/{name}.svg") is some(saved)
        and saved.contains("<title>{name}</title>")
        and saved == sheet.draw(survey, EnclosureId.at(survey.net.enclosures, at))
    }
  })
}

test "replaces its own sheets, and leaves other files" with scenarios {
  with_tool(() => {
    for name in ["attic.svg", "gone.svg"] { write_file("out/{name}", "old") }
    expect run_command("in -o out").exit_code == 0
    expect read_file("out/attic.svg") is some(saved) and saved.starts_with("<svg")
    expect read_file("out/gone.svg") == "old"
  })
}

test "a listing with a mistake leaves the sheets as they were" with scenarios {
  with_tool(() => {
    expect run_command("in -o out").exit_code == 0
    before = read_file("out/attic.svg")
    write_file("in", concat([example, "splice S2.3 to drop-3C.1.1\nsplice S2.2 to drop-3C.1.2"]))
    expect run_command("in -o out").stderr.ends_with("S2.2 is already spliced to drop-3B.white.1\n")
    expect read_file("out/attic.svg") == before
  })
}

test "never saves over the listing" with scenarios {
  with_tool(() => {
    write_file("a.svg", "enclosure a")
    expect run_command("a.svg -o .")
      == CommandResult { exit_code: 2, stderr: "splice-sheets: a.svg would replace the listing\n" }
    expect run_command("a.svg -o a.svg").exit_code == 2
    expect read_file("a.svg") == "enclosure a"
  })
}

test "a damaged listing is drawn or refused, and never panics" (position: u16, new_byte: u8?) {
  var source = copy example
  at = Int(position) % source.size
  if new_byte is some(byte) { source[at] = byte } else { source.truncate(at) }
  net = listing.parse(sections.decode(source)) catch mistake {
    expect 1 <= mistake.line_number <= source.split('\n').count()
    return
  }

  survey = Survey(net)
  expect report.describe(survey).ends_with(" served\n")
  for id: EnclosureId, _ in survey.net.enclosures {
    expect sheet.draw(survey, id).ends_with("</svg>\n")
  }
}

test "a line that ends in a lone CR doesn't swallow the next" with scenarios {
  with_tool(() => {
    drop = "cable drop from incoming to apartment 1\ntube blue 1 # since 2019\rbroken blue.1\n"
    expect run_command("- -o out", input: drop).stdout
      == "1  NOT SERVED  drop.blue.1, which is broken\n0 of 1 apartment served\n"

    write_file("mac", example.replace("\n", "\r"))
    expect run_command("mac -o out") == run_command("in -o out")
  })
}
