// Apartments' names, from the listing and --only through to what's printed and drawn.
import server/scenarios { CommandResult, read_file }
import ../main { run_on, with_tool }

test "Weiß and Weiss are two apartments, and Weiss and WEISS are one" with scenarios {
  with_tool(() => {
    result = run_on("""
      cable street from incoming to hall; tube blue 2
      cable d1 from hall to apartment Weiß; tube white 1
      cable d2 from hall to apartment Weiss; tube white 1
      cable d3 from hall to apartment WEISS; tube white 1
      enclosure hall; splice street.blue.1 to d1.white.1
      """)
    stdout = """
      Weiß   served      d1.white.1 < street.blue.1 < incoming line
      Weiss  NOT SERVED  d2.white.1, which isn't spliced in hall
      1 of 2 apartments served

      """
    expect result == CommandResult { stdout }
  })
}

test "Turkish ı doesn't match I, and İ doesn't match i" with scenarios {
  with_tool(() => {
    (listed, ordered) = each(("Yıldız", "YILDIZ"), ("İnce", "ince"))
    lines = """
      cable street from incoming to hall; tube blue 1
      cable drop from hall to apartment {listed}; tube white 1
      enclosure hall
      """
    expect run_on(lines, "--plan --only {ordered}") == CommandResult {
      exit_code: 2,
      stderr: "splice-sheets: --only: there's no apartment named {ordered}\n",
    }
  })
}

test "a Persian name may have a zero-width non-joiner, and matches without it" with scenarios {
  with_tool(() => {
    (written, bare) = ("علی\u{200c}زاده", "علیزاده")
    lines = """
      cable street from incoming to hall; tube blue 1
      cable drop-1 from hall to apartment {written}; tube white 1
      cable drop-2 from hall to apartment {bare}; tube white 1
      cable drop-1B from hall to apartment 1B; tube white 1
      enclosure hall
      """
    stdout = """
      {written}  NOT SERVED  drop-1.white.1, which isn't spliced in hall
      1B       NOT SERVED  drop-1B.white.1, which isn't spliced in hall
      0 of 2 apartments served

      Repair 1 serves {written}
        in hall: splice street.blue.1 to drop-1.white.1
      1 of 2 apartments would be served

      """
    expect run_on(lines, "--plan --only {bare}") == CommandResult { stdout }
    expect read_file("sheets/hall.svg") is some(saved)
      and saved.count(written) == 2
      and not saved.contains(bare)
  })
}

// Everything that's printed and drawn for an apartment that's served, and is named twice.
fn shown_for(first: Str, second: Str, ordered: Str) -> Text {
  result = run_on(
    """
      cable street from incoming to hall; tube blue 2
      cable d1 from hall to apartment {first}; tube white 1
      cable d2 from hall to apartment {second}; tube white 1
      cable d3 from hall to apartment 1B; tube white 1
      enclosure hall; splitter S 1:128; splice street.1.1 to S.in; splice S.1 to d1.1.1
      """,
    "--plan --only 1B,{ordered}",
  )
  expect result.exit_code == 0
  result.stdout + (read_file("sheets/hall.svg") else panic("it was just saved"))
}

data Joiner { position: u8, is_non_joiner: Bool }

fn with_joiners(name: Str, joiners: [Joiner]) -> Text {
  var letters = name.char_list().map(c => "{c}")
  for joiner in joiners {
    letters[Int(joiner.position) % letters.size] += if joiner.is_non_joiner {
      "\u{200c}"
    } else {
      "\u{200d}"
    }
  }

  letters.join("")
}

test "joiners in a name change nothing but its spelling, which is as it was first written" (
  first: List<Joiner>,
  second: List<Joiner>,
  ordered: List<Joiner>,
) with scenarios {
  with_tool(() => {
    for name in ["علیزاده", "क्षमा", "Su\u{308}d", "Weiß", "Spare"] {
      written = with_joiners(name, first)
      shown = shown_for(written, with_joiners(name, second), with_joiners(name, ordered))

      // A name that isn't ASCII is followed by a left-to-right mark.
      expect shown.replace("\u{200e}", "")
        == shown_for(name, name, name).replace("\u{200e}", "").replace(name, written)
    }
  })
}
