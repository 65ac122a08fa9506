// A plan's warnings: "goes dark", "gives up a broken path" and "Too little light".
import server/scenarios { CommandResult }
import ../main { run_on, with_tool }

const idle_landing = """
  cable street from incoming to hall; tube blue 1
  cable riser from hall to landing; tube blue 1
  cable drop-1A from hall to apartment 1A; tube white 1
  cable drop-2A from landing to apartment 2A; tube white 1
  cable drop-2B from landing to apartment 2B; tube white 1
  enclosure hall; splice street.blue.1 to riser.blue.1
  enclosure landing; splitter S1 1:8; splice riser.blue.1 to S1.in
  """

test "a repair that puts out no lit splitter comes before one that does" with scenarios {
  with_tool(() => {
    stdout = """
      1A  NOT SERVED  drop-1A.white.1, which isn't spliced in hall
      2A  NOT SERVED  drop-2A.white.1, which isn't spliced in landing
      2B  NOT SERVED  drop-2B.white.1, which isn't spliced in landing
      0 of 3 apartments served

      Repair 1 serves 2A
        in landing: splice S1.1 to drop-2A.white.1
      Repair 2 serves 2B
        in landing: splice S1.2 to drop-2B.white.1
      No repair found for 1A
      2 of 3 apartments would be served

      """
    expect run_on(idle_landing, "--plan") == CommandResult { stdout }
  })
}

test "a repair says which splitter it puts out" with scenarios {
  with_tool(() => {
    stdout = """
      1A  NOT SERVED  drop-1A.white.1, which isn't spliced in hall
      2A  NOT SERVED  drop-2A.white.1, which isn't spliced in landing
      2B  NOT SERVED  drop-2B.white.1, which isn't spliced in landing
      0 of 3 apartments served

      Repair 1 serves 1A
        in hall: cut street.blue.1 from riser.blue.1
        in hall: splice street.blue.1 to drop-1A.white.1
        in landing: S1 goes dark
      1 of 3 apartments would be served

      """
    expect run_on(idle_landing, "--plan --only 1A") == CommandResult { stdout }
  })
}

test "serving more comes first, and the splitters that go dark are in the listing's order"
    with scenarios {
  with_tool(() => {
    lines = """
      cable street from incoming to hall; tube blue 1
      cable drop-1A from hall to apartment 1A; tube white 1
      cable drop-1B from hall to apartment 1B; tube white 1
      enclosure hall; splitter S1 1:2; splitter S2 1:4; splitter S3 1:32
      splice street.blue.1 to S2.in; splice S2.1 to S1.in
      splice S3.1 to drop-1A.white.1; splice S3.2 to drop-1B.white.1
      """
    stdout = """
      1A  NOT SERVED  drop-1A.white.1 < S3.1, whose splitter's input isn't spliced in hall
      1B  NOT SERVED  drop-1B.white.1 < S3.2, whose splitter's input isn't spliced in hall
      0 of 2 apartments served

      Repair 1 serves 1A, 1B
        in hall: cut street.blue.1 from S2.in
        in hall: splice street.blue.1 to S3.in
        in hall: S1 goes dark
        in hall: S2 goes dark
      2 of 2 apartments would be served

      """
    expect run_on(lines, "--plan") == CommandResult { stdout }
  })
}

test "a repair says that it takes the broken second line of an apartment" with scenarios {
  with_tool(() => {
    lines = """
      cable street from incoming to hall; tube blue 2
      cable drop-1A from hall to apartment 1A; tube white 2; broken white.2
      cable drop-1B from hall to apartment 1B; tube white 1
      enclosure hall; splice street.blue.1-2 to drop-1A.white.1-2
      """
    stdout = """
      1A  served      drop-1A.white.1 < street.blue.1 < incoming line
      1B  NOT SERVED  drop-1B.white.1, which isn't spliced in hall
      1 of 2 apartments served

      Repair 1 serves 1B
        in hall: cut street.blue.2 from drop-1A.white.2
        in hall: splice street.blue.2 to drop-1B.white.1
        gives up a broken path to 1A
      2 of 2 apartments would be served

      """
    expect run_on(lines, "--plan{each("", " --only 1B")}") == CommandResult { stdout }
  })
}

test "one line names everyone who loses a path, after any splitter that goes dark" with scenarios {
  with_tool(() => {
    lines = """
      cable street from incoming to hall; tube blue 3
      cable drop-1A from hall to apartment 1A; tube white 2; broken white.2
      cable drop-1B from hall to apartment 1B; tube white 2; broken white.2
      cable drop-2A from attic to apartment 2A; tube white 1
      cable riser from hall to attic; tube blue 1
      enclosure attic; enclosure hall; splitter S1 1:128; splice street.blue.3 to S1.in
      splice street.blue.1 to drop-1A.white.1; splice S1.2 to drop-1A.white.2
      splice street.blue.2 to drop-1B.white.1; splice S1.1 to drop-1B.white.2
      """
    expect run_on(lines, "--plan").stdout.lines()[5..] == [
      "Repair 1 serves 2A",
      "  in hall: cut street.blue.3 from S1.in",
      "  in hall: splice street.blue.3 to riser.blue.1",
      "  in attic: splice riser.blue.1 to drop-2A.white.1",
      "  in hall: S1 goes dark",
      "  gives up a broken path to 1A, 1B",
      "3 of 3 apartments would be served",
    ]
  })
}

test "a plan names an apartment whose only light is split too far" with scenarios {
  with_tool(() => {
    lines = """
      cable street from incoming to hall; tube blue 1
      cable drop-1A from hall to apartment 1A; tube white 1
      cable drop-1B from hall to apartment 1B; tube white 2
      cable drop-1C from hall to apartment 1C; tube white 1
      cable drop-1D from hall to apartment 1D; tube white 1; broken white.1
      enclosure hall; splitter S1 1:32; splitter S2 1:32; splitter S3 1:2
      splice street.blue.1 to S1.in; splice S1.1 to S2.in; splice S1.2 to S3.in
      splice S2.1 to drop-1A.white.1; splice S2.2 to drop-1B.white.1
      splice S1.3 to drop-1B.white.2; splice S3.1 to drop-1C.white.1
      """
    stdout = """
      1A  served      drop-1A.white.1 < S2.1 < S1.1 < street.blue.1 < incoming line
      1B  served      drop-1B.white.1 < S2.2 < S1.1 < street.blue.1 < incoming line
      1C  served      drop-1C.white.1 < S3.1 < S1.2 < street.blue.1 < incoming line
      1D  NOT SERVED  drop-1D.white.1, which is broken
      3 of 4 apartments served

      No repair found for 1D
      Too little light for 1A
      3 of 4 apartments would be served

      """
    expect run_on(lines, "--plan{each("", " --only 1D")}") == CommandResult { stdout }
    expect run_on(lines, "--plan --max-split 31").stdout
      == stdout.replace("for 1A", "for 1A, 1B, 1C")
  })
}

test "an apartment isn't short of light once a repair has given it a better path" with scenarios {
  with_tool(() => {
    lines = """
      cable street from incoming to hall; tube blue 2
      cable drop-1A from hall to apartment 1A; tube white 2
      cable drop-1B from hall to apartment 1B; tube white 1
      enclosure hall; splitter S1 1:128; splitter S2 1:2; splice street.blue.1 to S1.in
      splice S1.1 to drop-1A.white.1; splice S2.1 to drop-1A.white.2; splice S2.2 to drop-1B.white.1
      """
    expect run_on(lines, "--plan --only 1A").stdout.contains("\nToo little light for 1A\n")
    expect run_on(lines, "--plan").stdout.ends_with("to S2.in\n2 of 2 apartments would be served\n")
  })
}
