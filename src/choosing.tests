import ./helpers { apartments_named, network_of, tip_names }

fn chosen(
  lines: Str,
  max_split: u64 = 64,
  named: [Text] = ["A", "B", "C"],
  protected: [Text] = [],
) -> Text {
  net = network_of(lines)
  wiring = Wiring(net)
  stock = Stock(wiring, apartments_named(net, named), apartments_named(net, protected))
  choice = next_repair(wiring, stock, Nat.from_u64(max_split)) else return "none"
  names = choice.serves.map(id => net.apartments[id].name).join("")
  "{names}: {tip_names(net, wiring, choice.path.tips)}"
}

const attic = """
  cable street from incoming to hall; tube blue 2
  cable up from hall to attic; tube red 2
  cable a from attic to apartment A; tube white 1
  cable b from attic to apartment B; tube white 1
  cable c from attic to apartment C; tube white 1
  """

test "serves the most apartments, or else the first, however much work that is" {
  building = "{attic}; enclosure hall; splice street.1.1 to up.1.1; enclosure attic; splitter T 1:2"
  expect chosen("{building}; splice T.1 to c.1.1; splice T.2 to b.1.1")
    == "BC: b.white.1 T.2 up.red.1 street.blue.1"
  expect chosen("{building}; splice T.1 to c.1.1; splice up.1.2 to b.1.1")
    == "A: a.white.1 up.red.1 street.blue.1"
}

test "only named apartments count, and the path is that of the first of them" {
  building = """
    {attic}; enclosure hall; splice street.1.1 to up.1.1
    enclosure attic; splitter T 1:2; splice T.1 to c.1.1; splice T.2 to b.1.1
    """
  expect chosen(building, named: ["C"]) == "BC: c.white.1 T.1 up.red.1 street.blue.1"
  expect chosen(building, named: ["A", "C"]) == "A: a.white.1 up.red.1 street.blue.1"
  expect chosen(building, named: []) == "none"
}

test "an apartment that isn't named doesn't win a tie by being first" {
  building = """
    {attic}; enclosure hall; splice street.1.1 to up.1.1
    enclosure attic; splitter T 1:2; splice T.1 to c.1.1; splice T.2 to a.1.1
    """
  expect chosen(building, named: ["B", "C"]) == "B: b.white.1 up.red.1 street.blue.1"
}

const lit_hall = "enclosure hall; splitter S 1:16; splice street.1.1 to S.in"

test "makes more splices to go through a splitter" {
  expect chosen("{attic}; {lit_hall}; splice street.1.2 to up.1.1; enclosure attic")
    == "A: a.white.1 up.red.2 S.1"
}

test "a splitter in the kept part is one that the path goes through" {
  expect chosen("""
    {attic}; {lit_hall}; splice street.1.2 to up.1.1
    enclosure attic; splitter T 1:2; splice T.1 to a.1.1
    """)
    == "A: a.white.1 T.1 up.red.1 street.blue.2"
}

test "a path may be split just as many ways as the limit" {
  building = """
    {attic}; {lit_hall}; splice S.1 to up.1.1
    enclosure attic; splitter T 1:4; splice T.1 to b.1.1; splice T.2 to c.1.1
    """
  expect chosen(building, 64) == "BC: b.white.1 T.1 up.red.1 S.1"
  expect chosen(building, each(63, 4)) == "BC: b.white.1 T.1 up.red.2 street.blue.2"
  expect chosen(building, 3) == "A: a.white.1 up.red.2 street.blue.2"
}

test "doesn't take the fiber that lights the splitter it ends at" {
  (fibers, expected) = each((1, "A: a.white.1 street.blue.1"), (2, "A: a.white.1 up.red.2 S.1"))
  expect chosen("""
    cable street from incoming to hall; tube blue 1
    cable up from hall to attic; tube red {fibers}
    cable a from hall to apartment A; tube white 1
    enclosure hall; splice street.1.1 to up.1.1
    enclosure attic; splitter S 1:2; splice up.1.1 to S.in
    """)
    == expected
}

test "may take the fiber that lights another splitter, if that serves nobody" {
  expect chosen("""
    cable street from incoming to hall; tube blue 1
    cable roof from incoming to attic; tube blue 1
    cable up from hall to attic; tube red 1
    cable a from hall to apartment A; tube white 1
    enclosure hall; splice street.1.1 to up.1.1
    enclosure attic; splitter S 1:2; splitter T 1:2; splice up.1.1 to S.in; splice roof.1.1 to T.in
    """)
    == "A: a.white.1 up.red.1 T.1"
}

test "a splitter whose feed would be the best path may still beat the others without it" {
  expect chosen("""
    cable street from incoming to hall; tube blue 1
    cable roof from incoming to attic; tube blue 1
    cable up from hall to attic; tube red 3; broken red.3
    cable a from hall to apartment A; tube white 1
    enclosure hall; splice street.1.1 to up.1.1; splice up.1.2 to up.1.3
    enclosure attic; splitter S 1:2; splitter T 1:2; splice up.1.1 to S.in; splice roof.1.1 to T.in
    splice up.1.2 to up.1.3; splice T.1 to T.2
    """)
    == "A: a.white.1 up.red.2 S.1"
}

test "a splitter that's dark is no source" {
  expect chosen("cable a from hall to apartment A; tube white 1; enclosure hall; splitter S 1:2")
    == "none"
}

// Mending would serve B by S.1 and up.red.1, and by road.blue.1 and up.red.2. For A, the first
// output and the first whole riser fiber are as good as any, but they'd take from both.
fn chosen_beside_lifelines(in_attic: Str, protected: [Text]) -> Text {
  building = """
    cable street from incoming to hall; tube blue 1
    cable road from incoming to hall; tube blue 1; broken blue.1
    cable up from hall to attic; tube red 4; broken red.1
    cable a from attic to apartment A; tube white 1
    cable b from attic to apartment B; tube white 3; broken white.1-3
    cable c from incoming to apartment C; tube white 1; broken white.1
    enclosure hall; splitter S 1:3; splice street.1.1 to S.in; splice S.1 to up.1.1
    splice road.1.1 to up.1.2; splice S.2 to S.3; splice up.1.3 to up.1.4
    enclosure attic; splice up.1.3 to up.1.4; splice up.1.1-2 to b.1.{each("1-2", "2-1")}; {in_attic}
    """
  chosen(building, named: ["A"], protected: protected)
}

test "takes the best of the paths that leave a protected apartment a lifeline" {
  expect chosen_beside_lifelines("", ["B", "C"]) == "A: a.white.1 up.red.2 S.2"
}

test "an apartment that isn't protected keeps no lifeline" {
  expect chosen_beside_lifelines("", ["C"]) == "A: a.white.1 up.red.2 S.1"
}

test "may take from every lifeline if the new path will be another" {
  in_attic = "splitter T 1:2; splice T.1 to a.1.1; splice T.2 to b.1.3"
  expect chosen_beside_lifelines(in_attic, ["B", "C"]) == "A: a.white.1 T.1 up.red.2 S.1"
}
