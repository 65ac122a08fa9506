// Which files the command saves, and what it says of the others in the folder.
import file_details
import server/scenarios { CommandResult, read_file, run_command, write_file }
import ../listing
import ../main { example, run_on, with_tool }
import ../network { EnclosureId }
import ../sections
import ../sheet
import ../survey { Survey }

// In byte order, with whether each has to be named when only the hall is listed.
const leftovers: List<(Text, Bool)> = [
  (".svg", true),
  ("10.svg", true),
  ("9.svg", true),
  ("Hall.svg", true),
  ("a b.svg", true),
  ("a.SVG", false),
  ("a.svg", true),
  ("a.svg.bak", false),
  ("asvg", false),
  ("hall.svg", false),
  ("hall.svg.svg", true),
  ("old.svg/attic.svg", false),
  ("z.svg", true),
  ("ä.svg", true),
]

type Leftover = Int where 0 <= it < 14

fn warnings_about(names: [Text]) -> Text {
  names
    .map(name => "splice-sheets: {name} isn't from this listing, and may be out of date\n")
    .join("")
}

test "saves a sheet for each enclosure" with scenarios {
  with_tool(() => {
    write_file("in", example)
    expect run_command("in --out new/sheets").exit_code == 0
    survey = Survey(listing.parse(sections.decode(example)))
    for at, name in ["basement", "floor-1", "floor-2", "attic"] {
      expect read_file("new/sheets/{name}.svg") is some(saved)
        and saved.contains("<title>{name}</title>")
        and saved == sheet.draw(survey, EnclosureId.at(survey.net.enclosures, at))
    }
  })
}

test "replaces its own sheets, and leaves other files" with scenarios {
  with_tool(() => {
    write_file("in", example)
    for name in ["attic.svg", "gone.svg"] { write_file("out/{name}", "old") }
    expect run_command("in -o out").exit_code == 0
    expect read_file("out/attic.svg") is some(saved) and saved.starts_with("<svg")
    expect read_file("out/gone.svg") == "old"
  })
}

test "a listing with a mistake leaves the sheets as they were" with scenarios {
  with_tool(() => {
    write_file("in", example)
    expect run_command("in -o out").exit_code == 0
    before = read_file("out/attic.svg")
    write_file("in", concat([example, "splice S2.3 to drop-3C.1.1\nsplice S2.2 to drop-3C.1.2"]))
    expect run_command("in -o out").stderr.ends_with("S2.2 is already spliced to drop-3B.white.1\n")
    expect read_file("out/attic.svg") == before
  })
}

test "never saves over the listing" with scenarios {
  with_tool(() => {
    write_file("a.svg", "enclosure a")
    expect run_command("a.svg -o .")
      == CommandResult { exit_code: 2, stderr: "splice-sheets: a.svg would replace the listing\n" }
    expect run_command("a.svg -o a.svg").exit_code == 2
    expect read_file("a.svg") == "enclosure a"
  })
}

test "the sheet of an enclosure that's no longer listed is named, and stays" with scenarios {
  with_tool(() => {
    street = "cable street from incoming to hall; tube blue 2"
    first = run_on("""
      {street}; cable riser from hall to attic; tube blue 2
      cable drop from attic to apartment 3A; tube white 1
      enclosure hall; splice street.blue.1 to riser.blue.1
      enclosure attic; splice riser.blue.1 to drop.white.1
      """)
    expect first == CommandResult {
      stdout: "3A  served  drop.white.1 < riser.blue.1 < street.blue.1 < incoming line\n1 of 1 apartment served\n",
    }

    before = read_file("sheets/attic.svg") else panic("it was just saved")
    later = run_on("{street}; cable drop from hall to apartment 3A; tube white 1; enclosure hall")
    expect later == CommandResult {
      stdout: "3A  NOT SERVED  drop.white.1, which isn't spliced in hall\n0 of 1 apartment served\n",
      stderr: "splice-sheets: attic.svg isn't from this listing, and may be out of date\n",
    }

    expect read_file("sheets/attic.svg") == before
  })
}

test "whatever the folder holds, each other .svg file is named, and none is changed" (
  picks: List<Leftover>,
) with scenarios {
  with_tool(() => {
    names = picks.map(pick => leftovers[pick].0)
    for name in names { write_file("sheets/{name}", "old") }
    others = leftovers.filter(each => each.1 and names.has(each.0)).map(each => each.0)
    expect run_on("enclosure hall")
      == CommandResult { stdout: "0 of 0 apartments served\n", stderr: warnings_about(others) }
    for name in names {
      expect (read_file("sheets/{name}") == "old") == (name != "hall.svg")
    }
  })
}

test "a sheet that was just saved isn't a leftover on a disk that ignores case" with scenarios {
  with_tool(() => {
    scenarios.main_host().edit_disk(disk => { disk.ignores_case = true })
    expect run_on("enclosure Hall; enclosure Attic").stderr == ""
    expect run_on("enclosure hall").stderr == warnings_about(["Attic.svg"])
  })
}

test "a folder that can't be listed still gets its sheets" with scenarios {
  with_tool(() => {
    write_file("sheets/attic.svg", "old")
    scenarios.main_host().run_function(() => {
      file_details.chmod("sheets", 0o300) catch e { panic("{e}") }
    })

    expect run_on("enclosure hall") == CommandResult { stdout: "0 of 0 apartments served\n" }
    expect read_file("sheets/hall.svg") is not none
  })
}

test "leftovers aren't named unless the sheets were saved" with scenarios {
  with_tool(() => {
    for name in ["attic.svg", "hall.svg/in-the-way"] { write_file("sheets/{name}", "old") }
    (lines, exit_code) = each(("enclosure", 1), ("enclosure hall", 2))
    result = run_on(lines)
    expect result.exit_code == exit_code and not result.stderr.contains("attic.svg")
  })
}
