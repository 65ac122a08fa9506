// What the saved sheets say of fibers that serve nobody.
import server/scenarios { CommandResult, read_file }
import ../main { run_on, with_tool }
import ../reading { Reading }

fn labels_on(enclosure: Str) -> List<Text> {
  picture = read_file("sheets/{enclosure}.svg") else panic("no such sheet")
  Reading(picture).rows().map(row => "{row.fiber}: {row.label}").sorted()
}

test "the fibers that lead to a broken drop name the apartment that's cut off" with scenarios {
  with_tool(() => {
    result = run_on("""
      cable street from incoming to hall; tube blue 2
      cable riser from hall to landing; tube blue 2
      cable drop from landing to apartment 2C; tube white 1; broken white.1
      enclosure hall; splitter S1 1:2
      splice street.blue.1 to S1.in; splice S1.1-2 to riser.blue.1-2
      enclosure landing; splice riser.blue.1 to drop.white.1
      """)
    expect result == CommandResult {
      stdout: "2C  NOT SERVED  drop.white.1, which is broken\n0 of 1 apartment served\n",
    }

    expect labels_on("hall") == [
      "S1.1: cut off from 2C",
      "S1.2: unused",
      "S1.in: cut off from 2C",
      "riser.1.1: cut off from 2C",
      "riser.1.2: unused",
      "street.1.1: cut off from 2C",
      "street.1.2: spare",
    ]
    expect labels_on("landing")
      == ["drop.1.1: broken, to 2C", "riser.1.1: cut off from 2C", "riser.1.2: unused"]
  })
}

test "only a fiber that's cut off names the apartments behind every break" with scenarios {
  with_tool(() => {
    result = run_on("""
      cable street from incoming to hall; tube blue 2
      cable riser from hall to landing; tube blue 2; broken blue.1
      cable drop-1A from hall to apartment 1A; tube white 1
      cable drop-2A from landing to apartment 2A; tube white 1
      cable drop-2B from landing to apartment 2B; tube white 1; broken white.1
      enclosure hall; splitter S1 1:4
      splice street.blue.1 to S1.in; splice S1.1 to drop-1A.white.1; splice S1.2 to riser.blue.1
      enclosure landing; splitter S2 1:2
      splice riser.blue.1 to S2.in; splice S2.1 to drop-2A.white.1; splice S2.2 to drop-2B.white.1
      """)
    stdout = """
      1A  served      drop-1A.white.1 < S1.1 < street.blue.1 < incoming line
      2A  NOT SERVED  drop-2A.white.1 < S2.1 < riser.blue.1, which is broken
      2B  NOT SERVED  drop-2B.white.1, which is broken
      1 of 3 apartments served

      """
    expect result == CommandResult { stdout }
    expect labels_on("hall").filter(label => not label.ends_with("spare")) == [
      "S1.1: 1A",
      "S1.2: cut off from 2A, 2B",
      "S1.in: 1A",
      "drop-1A.1.1: 1A",
      "riser.1.1: broken, to 2A",
      "street.1.1: 1A",
    ]
    expect labels_on("landing") == [
      "S2.1: dark, to 2A",
      "S2.2: cut off from 2B",
      "S2.in: dark, to 2A",
      "drop-2A.1.1: dark, to 2A",
      "drop-2B.1.1: broken, to 2B",
      "riser.1.1: broken, to 2A",
      "riser.1.2: spare",
    ]
  })
}

test "a loose input isn't a spare if its splitter's outputs are spliced" with scenarios {
  with_tool(() => {
    result = run_on("""
      cable riser from hall to nowhere; tube blue 2
      cable drop from hall to apartment 1A; tube white 1; broken white.1
      enclosure hall; splitter S1 1:2; splitter S2 1:2; splitter S3 1:2
      splice S1.1-2 to riser.blue.1-2; splice S2.1 to drop.white.1
      """)
    expect result == CommandResult {
      stdout: "1A  NOT SERVED  drop.white.1, which is broken\n0 of 1 apartment served\n",
    }

    expect labels_on("hall").filter(label => label.contains(".in") or label.starts_with("S2")) == [
      "S1.in: unused",
      "S2.1: cut off from 1A",
      "S2.2: spare",
      "S2.in: cut off from 1A",
      "S3.in: spare",
    ]
  })
}
