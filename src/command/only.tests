// Planning for some of the apartments, with --only.
import server/scenarios { CommandResult, read_file }
import ../helpers
import ../main { example, run_on, with_tool }
import ./plans { two_splitters }

const one_floor = """
  cable street from incoming to hall; tube blue 1
  cable drop-1A from hall to apartment 1A; tube white 1
  cable drop-1B from hall to apartment 1B; tube white 1
  cable drop-1C from hall to apartment 1C; tube white 1
  cable drop-1D from hall to apartment 1D; tube white 1
  enclosure hall; splitter S1 1:4; splice street.blue.1 to S1.in; splice S1.1 to drop-1A.white.1
  """

const last_riser_fiber = """
  cable street from incoming to hall; tube blue 1
  cable riser from hall to landing; tube blue 2
  cable drop-2A from landing to apartment 2A; tube white 1
  cable drop-2B from landing to apartment 2B; tube white 1
  cable drop-2C from landing to apartment 2C; tube white 1
  enclosure hall; splitter S1 1:4; splice street.blue.1 to S1.in; splice S1.1 to riser.blue.1
  enclosure landing; splice riser.blue.1 to drop-2A.white.1; splice riser.blue.2 to drop-2B.white.1
  """

const dark_attic = """
  cable street from incoming to hall; tube blue 1
  cable riser from hall to attic; tube blue 1
  cable drop-1A from hall to apartment 1A; tube white 1
  cable drop-3A from attic to apartment 3A; tube white 1
  cable drop-3B from attic to apartment 3B; tube white 1
  cable drop-3C from attic to apartment 3C; tube white 1
  enclosure hall; splitter S1 1:4; splice street.blue.1 to S1.in
  enclosure attic; splitter S2 1:4; splice riser.blue.1 to S2.in; splice S2.1 to drop-3A.white.1
  splice S2.2 to drop-3B.white.1; splice S2.3 to drop-3C.white.1
  """

test "--only repairs just the named apartments" with scenarios {
  with_tool(() => {
    stdout = """
      1A  served      drop-1A.white.1 < S1.1 < street.blue.1 < incoming line
      1B  NOT SERVED  drop-1B.white.1, which isn't spliced in hall
      1C  NOT SERVED  drop-1C.white.1, which isn't spliced in hall
      1D  NOT SERVED  drop-1D.white.1, which isn't spliced in hall
      1 of 4 apartments served

      Repair 1 serves 1C
        in hall: splice S1.2 to drop-1C.white.1
      2 of 4 apartments would be served

      """
    expect run_on(one_floor, "--plan --only 1C") == CommandResult { stdout }
  })
}

test "a named apartment that's served needs no repair" with scenarios {
  with_tool(() => {
    stdout = """
      1A  served      drop-1A.white.1 < S1.1 < street.blue.1 < incoming line
      1B  NOT SERVED  drop-1B.white.1, which isn't spliced in hall
      1C  NOT SERVED  drop-1C.white.1, which isn't spliced in hall
      1D  NOT SERVED  drop-1D.white.1, which isn't spliced in hall
      1 of 4 apartments served

      1 of 4 apartments would be served

      """
    expect run_on(one_floor, "--plan --only 1A") == CommandResult { stdout }
  })
}

test "a fiber is held back for a named apartment, and --only can be given again" with scenarios {
  with_tool(() => {
    stdout = """
      2A  served      drop-2A.white.1 < riser.blue.1 < S1.1 < street.blue.1 < incoming line
      2B  NOT SERVED  drop-2B.white.1 < riser.blue.2, which isn't spliced in hall
      2C  NOT SERVED  drop-2C.white.1, which isn't spliced in landing
      1 of 3 apartments served

      Repair 1 serves 2B
        in hall: splice S1.2 to riser.blue.2
      No repair found for 2C
      2 of 3 apartments would be served

      """
    expect run_on(last_riser_fiber, "--plan --only 2c,2B --only 2C") == CommandResult { stdout }
  })
}

test "a dark fiber isn't held back for an apartment that isn't named" with scenarios {
  with_tool(() => {
    stdout = """
      2A  served      drop-2A.white.1 < riser.blue.1 < S1.1 < street.blue.1 < incoming line
      2B  NOT SERVED  drop-2B.white.1 < riser.blue.2, which isn't spliced in hall
      2C  NOT SERVED  drop-2C.white.1, which isn't spliced in landing
      1 of 3 apartments served

      Repair 1 serves 2C
        in hall: splice S1.2 to riser.blue.2
        in landing: cut riser.blue.2 from drop-2B.white.1
        in landing: splice riser.blue.2 to drop-2C.white.1
      2 of 3 apartments would be served

      """
    expect run_on(last_riser_fiber, "--plan --only 2C") == CommandResult { stdout }
  })
}

test "the only path to a broken drop is held back, though its apartment isn't named"
    with scenarios {
  with_tool(() => {
    report = """
      2A  NOT SERVED  drop-2A.white.1, which is broken
      2B  NOT SERVED  drop-2B.white.1, which isn't spliced in landing
      0 of 2 apartments served

      """
    repair = """
      Repair 1 serves 2B
        in hall: splice S1.2 to riser.blue.2
        in landing: splice riser.blue.2 to drop-2B.white.1
      1 of 2 apartments would be served

      """
    (fibers, plan) =
      each((2, repair), (1, "No repair found for 2B\n0 of 2 apartments would be served\n"))
    lines = """
      cable street from incoming to hall; tube blue 1
      cable riser from hall to landing; tube blue {fibers}
      cable drop-2A from landing to apartment 2A; tube white 1; broken white.1
      cable drop-2B from landing to apartment 2B; tube white 1
      enclosure hall; splitter S1 1:2; splice street.blue.1 to S1.in; splice S1.1 to riser.blue.1
      enclosure landing; splice riser.blue.1 to drop-2A.white.1
      """
    expect run_on(lines, "--plan --only 2B") == CommandResult { stdout: "{report}\n{plan}" }
  })
}

test "a repair lists everyone that it serves, but only the named ones count in choosing"
    with scenarios {
  with_tool(() => {
    stdout = """
      1A  NOT SERVED  drop-1A.white.1, which isn't spliced in hall
      3A  NOT SERVED  drop-3A.white.1 < S2.1 < riser.blue.1, which isn't spliced in hall
      3B  NOT SERVED  drop-3B.white.1 < S2.2 < riser.blue.1, which isn't spliced in hall
      3C  NOT SERVED  drop-3C.white.1 < S2.3 < riser.blue.1, which isn't spliced in hall
      0 of 4 apartments served

      Repair 1 serves 1A
        in hall: splice S1.1 to drop-1A.white.1
      Repair 2 serves 3A, 3B, 3C
        in hall: splice S1.2 to riser.blue.1
      4 of 4 apartments would be served

      """
    expect run_on(dark_attic, "--plan --only 3B --only 1A") == CommandResult { stdout }
  })
}

test "the repair that serves the most named apartments comes first" with scenarios {
  with_tool(() => {
    stdout = """
      1A  NOT SERVED  drop-1A.white.1, which isn't spliced in hall
      3A  NOT SERVED  drop-3A.white.1 < S2.1 < riser.blue.1, which isn't spliced in hall
      3B  NOT SERVED  drop-3B.white.1 < S2.2 < riser.blue.1, which isn't spliced in hall
      3C  NOT SERVED  drop-3C.white.1 < S2.3 < riser.blue.1, which isn't spliced in hall
      0 of 4 apartments served

      Repair 1 serves 3A, 3B, 3C
        in hall: splice S1.1 to riser.blue.1
      Repair 2 serves 1A
        in hall: splice S1.2 to drop-1A.white.1
      4 of 4 apartments would be served

      """
    expect run_on(dark_attic, "--plan --only 3C,1A,3B") == CommandResult { stdout }
  })
}

test "naming every apartment gives the same plan as naming none" with scenarios {
  with_tool(() => {
    lines = each(one_floor, last_riser_fiber, dark_attic, two_splitters, example.utf8_lossy())
    names = helpers.network_of(lines).apartments.map(apartment => apartment.name).reversed()
    expect run_on(lines, "--plan --only {names.join(",")}") == run_on(lines, "--plan")
  })
}

test "a wrong name, or --only without --plan, saves nothing" with scenarios {
  with_tool(() => {
    (options, named) = each(
      ("--plan --only 1B,9Z", "there's no apartment named 9Z"),
      ("--plan --only 8Y --only 9Z", "there's no apartment named 8Y"),
      ("--only 1B", "--only needs --plan"),
      ("--only=", "--only needs --plan"),
      ("--plan --only 1B,", "--only has an empty name"),
      ("--plan --only=", "--only has an empty name"),
      ("--plan --only", "--only"),
    )
    result = run_on(one_floor, options)
    expect result.exit_code == 2
      and result.stdout == ""
      and result.stderr.lines()[0].contains(named)
    expect read_file("sheets/hall.svg") is none
  })
}
