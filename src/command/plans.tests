// The repairs that --plan prints, and the limit that --max-split sets on them.
import server/scenarios { CommandResult, read_file, run_command, write_file }
import ../main { example, run_on, with_tool }

const one_served = """
  cable street from incoming to hall; tube blue 2
  cable drop from hall to apartment 1A; tube white 1
  enclosure hall; splice street.blue.2 to drop.white.1
  """

pub const two_splitters = """
  cable street from incoming to hall; tube blue 2
  cable riser from hall to landing; tube blue 2
  cable drop-1A from landing to apartment 1A; tube white 1
  cable drop-1B from landing to apartment 1B; tube white 1
  enclosure hall; splitter S1 1:16; splice street.blue.1 to S1.in
  splice S1.1 to riser.blue.1
  enclosure landing; splitter S2 1:8; splice S2.1 to drop-1A.white.1
  splice S2.2 to drop-1B.white.1
  """

const deep_behind_a_break = """
  cable street from incoming to hall; tube blue 2; broken blue.2
  cable drop-1A from hall to apartment 1A; tube white 1
  cable drop-1B from hall to apartment 1B; tube white 1
  cable drop-1C from hall to apartment 1C; tube white 1; broken white.1
  enclosure hall; splitter S1 1:16; splitter S2 1:4; splitter S3 1:16
  splice street.blue.1 to S1.in; splice street.blue.2 to S2.in
  splice S2.1 to drop-1A.white.1; splice S2.2 to drop-1B.white.1
  splice S2.3 to S3.in; splice S3.1 to drop-1C.white.1
  """

test "a plan goes round a break" with scenarios {
  with_tool(() => {
    lines = """
      cable street from incoming to hall; tube blue 2
      cable riser from hall to landing; tube blue 4; broken blue.2
      cable drop-2A from landing to apartment 2A; tube white 1
      cable drop-2B from landing to apartment 2B; tube white 1
      enclosure hall; splitter S1 1:2; splice street.blue.1 to S1.in
      splice S1.1-2 to riser.blue.1-2
      enclosure landing; splice riser.blue.1 to drop-2A.white.1
      splice riser.blue.2 to drop-2B.white.1
      """
    stdout = """
      2A  served      drop-2A.white.1 < riser.blue.1 < S1.1 < street.blue.1 < incoming line
      2B  NOT SERVED  drop-2B.white.1 < riser.blue.2, which is broken
      1 of 2 apartments served

      Repair 1 serves 2B
        in hall: cut S1.2 from riser.blue.2
        in hall: splice S1.2 to riser.blue.3
        in landing: cut drop-2B.white.1 from riser.blue.2
        in landing: splice riser.blue.3 to drop-2B.white.1
      2 of 2 apartments would be served

      """
    expect run_on(lines, "--plan") == CommandResult { stdout }
  })
}

test "a plan leaves a broken drop's output for it, and takes the street's fiber last"
    with scenarios {
  with_tool(() => {
    lines = """
      cable street from incoming to hall; tube blue 2
      cable drop-1A from hall to apartment 1A; tube white 1
      cable drop-1B from hall to apartment 1B; tube white 1; broken white.1
      cable drop-1C from hall to apartment 1C; tube white 2; broken white.1
      cable drop-1D from hall to apartment 1D; tube white 1
      cable drop-1E from hall to apartment 1E; tube white 1
      enclosure hall; splitter S1 1:3; splice street.blue.1 to S1.in
      splice S1.1 to drop-1B.white.1; splice S1.2 to drop-1C.white.1
      """
    stdout = """
      1A  NOT SERVED  drop-1A.white.1, which isn't spliced in hall
      1B  NOT SERVED  drop-1B.white.1, which is broken
      1C  NOT SERVED  drop-1C.white.1, which is broken
      1D  NOT SERVED  drop-1D.white.1, which isn't spliced in hall
      1E  NOT SERVED  drop-1E.white.1, which isn't spliced in hall
      0 of 5 apartments served

      Repair 1 serves 1A
        in hall: splice S1.3 to drop-1A.white.1
      Repair 2 serves 1C
        in hall: cut S1.2 from drop-1C.white.1
        in hall: splice S1.2 to drop-1C.white.2
      Repair 3 serves 1D
        in hall: splice street.blue.2 to drop-1D.white.1
      No repair found for 1B, 1E
      3 of 5 apartments would be served

      """
    expect run_on(lines, "--plan") == CommandResult { stdout }
  })
}

test "a plan first relights the splitter that serves the most" with scenarios {
  with_tool(() => {
    lines = """
      cable street from incoming to hall; tube blue 1
      cable riser from hall to attic; tube blue 2; broken blue.1
      cable drop-3A from attic to apartment 3A; tube white 1
      cable drop-3B from attic to apartment 3B; tube white 2
      cable drop-3C from attic to apartment 3C; tube white 1
      enclosure hall; splitter S1 1:2; splice street.blue.1 to S1.in
      splice S1.1 to riser.blue.1
      enclosure attic; splitter S2 1:4; splice riser.blue.1 to S2.in
      splice S2.1 to drop-3B.white.1; splice S2.2 to drop-3C.white.1
      """
    stdout = """
      3A  NOT SERVED  drop-3A.white.1, which isn't spliced in attic
      3B  NOT SERVED  drop-3B.white.1 < S2.1 < riser.blue.1, which is broken
      3C  NOT SERVED  drop-3C.white.1 < S2.2 < riser.blue.1, which is broken
      0 of 3 apartments served

      Repair 1 serves 3B, 3C
        in hall: splice S1.2 to riser.blue.2
        in attic: cut S2.in from riser.blue.1
        in attic: splice riser.blue.2 to S2.in
      Repair 2 serves 3A
        in attic: splice S2.3 to drop-3A.white.1
      3 of 3 apartments would be served

      """
    expect run_on(lines, "--plan") == CommandResult { stdout }
  })
}

test "a plan keeps the splices that fit, and takes no fiber that another apartment waits on"
    with scenarios {
  with_tool(() => {
    lines = """
      cable street from incoming to hall; tube blue 1
      cable lower from hall to first; tube blue 3
      cable upper from second to first; tube blue 3
      cable drop-1A from first to apartment 1A; tube white 1
      cable drop-2A from second to apartment 2A; tube white 1
      cable drop-2B from second to apartment 2B; tube white 1
      cable drop-2C from second to apartment 2C; tube white 1
      enclosure hall; splitter S1 1:4; splice street.blue.1 to S1.in
      enclosure first; splice lower.blue.1-3 to upper.blue.1-3
      enclosure second; splice upper.blue.1 to drop-2C.white.1
      """
    stdout = """
      1A  NOT SERVED  drop-1A.white.1, which isn't spliced in first
      2A  NOT SERVED  drop-2A.white.1, which isn't spliced in second
      2B  NOT SERVED  drop-2B.white.1, which isn't spliced in second
      2C  NOT SERVED  drop-2C.white.1 < upper.blue.1 < lower.blue.1, which isn't spliced in hall
      0 of 4 apartments served

      Repair 1 serves 1A
        in hall: splice S1.1 to lower.blue.2
        in first: cut lower.blue.2 from upper.blue.2
        in first: splice lower.blue.2 to drop-1A.white.1
      Repair 2 serves 2A
        in hall: splice S1.2 to lower.blue.3
        in second: splice upper.blue.3 to drop-2A.white.1
      Repair 3 serves 2C
        in hall: splice S1.3 to lower.blue.1
      No repair found for 2B
      3 of 4 apartments would be served

      """
    expect run_on(lines, "--plan") == CommandResult { stdout }
  })
}

test "a plan for a building that's all served is just the count" with scenarios {
  with_tool(() => {
    stdout = """
      1A  served  drop.white.1 < street.blue.2 < incoming line
      1 of 1 apartment served

      1 of 1 apartment would be served

      """
    expect run_on(one_served, "--plan") == CommandResult { stdout }
  })
}

test "with a plan, the sheets and the report still show the building as listed" with scenarios {
  with_tool(() => {
    write_file("in", example)
    plain = run_command("in -o plain")
    planned = run_command("in -o planned --plan{each("", " --only 2E")}")
    expect planned.stdout.starts_with("{plain.stdout}\nRepair 1 serves 2E\n")
    for name in ["basement", "floor-1", "floor-2", "attic"] {
      expect read_file("planned/{name}.svg") is some(saved)
        and saved == read_file("plain/{name}.svg")
    }
  })
}

test "a plan doesn't split the light more than 64 ways" with scenarios {
  with_tool(() => {
    stdout = """
      1A  NOT SERVED  drop-1A.white.1 < S2.1, whose splitter's input isn't spliced in landing
      1B  NOT SERVED  drop-1B.white.1 < S2.2, whose splitter's input isn't spliced in landing
      0 of 2 apartments served

      Repair 1 serves 1A, 1B
        in hall: splice street.blue.2 to riser.blue.2
        in landing: splice riser.blue.2 to S2.in
      2 of 2 apartments would be served

      """
    expect run_on(two_splitters, "--plan") == CommandResult { stdout }
  })
}

test "--max-split sets another limit, however large" with scenarios {
  with_tool(() => {
    stdout = """
      1A  NOT SERVED  drop-1A.white.1 < S2.1, whose splitter's input isn't spliced in landing
      1B  NOT SERVED  drop-1B.white.1 < S2.2, whose splitter's input isn't spliced in landing
      0 of 2 apartments served

      Repair 1 serves 1A, 1B
        in landing: splice riser.blue.1 to S2.in
      2 of 2 apartments would be served

      """
    limit = each("128", "1000000000000000000000000000000")
    expect run_on(two_splitters, "--plan --max-split {limit}") == CommandResult { stdout }
    expect run_on(two_splitters, "--plan --max-split 127") == run_on(two_splitters, "--plan")
  })
}

test "the limit is 64 unless it's set, and may be as low as 1" with scenarios {
  with_tool(() => {
    (outputs, options, is_served) =
      each((64, "", true), (65, "", false), (2, "--max-split 1", false), (2, "--max-split 2", true))
    lines = """
      cable street from incoming to hall; tube blue 1
      cable drop from hall to apartment 1A; tube white 1
      enclosure hall; splitter S 1:{outputs}; splice S.1 to drop.1.1; splice street.1.1 to S.in
      cable other from hall to apartment 1B; tube white 1
      """
    expect run_on(lines, "--plan {options}").stdout
      .ends_with("\n{if is_served { 2 } else { 1 }} of 2 apartments would be served\n")
  })
}

test "the limit covers the new path of an apartment that's waiting for a mend" with scenarios {
  with_tool(() => {
    stdout = """
      1A  NOT SERVED  drop-1A.white.1 < S2.1 < street.blue.2, which is broken
      1B  NOT SERVED  drop-1B.white.1 < S2.2 < street.blue.2, which is broken
      1C  NOT SERVED  drop-1C.white.1, which is broken
      0 of 3 apartments served

      Repair 1 serves 1A, 1B
        in hall: cut street.blue.1 from S1.in
        in hall: cut S2.in from street.blue.2
        in hall: splice street.blue.1 to S2.in
        in hall: S1 goes dark
      No repair found for 1C
      2 of 3 apartments would be served

      """
    expect run_on(deep_behind_a_break, "--plan") == CommandResult { stdout }
    expect run_on(deep_behind_a_break, "--plan --only 1A,1B").stdout
      == stdout.replace("No repair found for 1C\n", "")
  })
}

test "a new path that has a break may be split just as many ways as the limit" with scenarios {
  with_tool(() => {
    stdout = """
      1A  NOT SERVED  drop-1A.white.1 < S2.1 < street.blue.2, which is broken
      1B  NOT SERVED  drop-1B.white.1 < S2.2 < street.blue.2, which is broken
      1C  NOT SERVED  drop-1C.white.1, which is broken
      0 of 3 apartments served

      Repair 1 serves 1A, 1B
        in hall: cut S2.in from street.blue.2
        in hall: splice S1.1 to S2.in
      No repair found for 1C
      2 of 3 apartments would be served

      """
    expect run_on(deep_behind_a_break, "--plan --max-split 1024") == CommandResult { stdout }
  })
}

test "a wrong limit, or one without --plan, saves nothing" with scenarios {
  with_tool(() => {
    (options, named) = each(
      ("--max-split 32", "--plan"),
      ("--max-split 64", "--plan"),
      ("--plan --max-split", "--max-split"),
      ("--plan --max-split=", "--max-split"),
      ("--plan --max-split 0", "--max-split must be a whole number from 1 up"),
      ("--plan --max-split -1", "--max-split must be a whole number from 1 up"),
      ("--plan --max-split 1.5", "--max-split must be a whole number from 1 up"),
      ("--plan --max-split many", "--max-split must be a whole number from 1 up"),
    )
    result = run_on(one_served, options)
    expect result.exit_code == 2
      and result.stdout == ""
      and result.stderr.lines()[0].contains(named)
    expect read_file("sheets/hall.svg") is none
  })
}
