import ./helpers { network_of, tip_named }

const building = """
  cable street from incoming to box; tube blue 2
  cable up from box to attic; tube red 4; broken red.4
  cable a from box to apartment A; tube white 2
  cable b from box to apartment B; tube white 2; broken white.2
  cable c from attic to apartment C; tube white 2; broken white.2
  enclosure box; splitter S 1:2; splitter T 1:2
  """

// Which of the street's and the riser's fibers a repair that keeps `root` may not take.
fn barred(root: Str, in_box: Str, in_attic: Str = "", may_put_out: Bool = true) -> Text {
  net = network_of("{building}; {in_box}; enclosure attic; {in_attic}")
  wiring = Wiring(net)
  takeable =
    Stock(wiring, net.all_apartments()).takeable(wiring, tip_named(net, wiring, root), may_put_out)
  ["street.blue.1", "street.blue.2", "up.red.1", "up.red.2", "up.red.3", "up.red.4"]
    .filter(name => not takeable[wiring.tips[tip_named(net, wiring, name)].fiber])
    .join(" ")
}

test "a fiber that's broken or serves anyone can't be taken, but one that's only lit can" {
  expect barred("a.white.1", "splice street.1.1-2 to up.1.1-2", "splice up.1.1 to c.1.1")
    == "street.blue.1 up.red.1 up.red.4"
}

test "a fiber that leads to another unserved apartment can't be taken, even past a break" {
  expect barred("a.white.1", "", "splice up.1.1-2 to c.1.1-2") == "up.red.1 up.red.2 up.red.4"
}

test "a dark fiber to an apartment that's served can be taken" {
  expect barred("a.white.1", "splice street.1.1 to b.1.1; splice up.1.1 to b.1.2")
    == "street.blue.1 up.red.4"
}

test "a fiber can be taken if the kept part leads to everyone who waits on it" {
  in_box = "splice up.1.1 to a.1.2; splice up.1.2 to T.in; splice T.1 to a.1.1; splice T.2 to b.1.1"
  expect barred("a.white.1", in_box) == "up.red.2 up.red.4"
  expect barred("T.in", in_box) == "up.red.4"
}

test "a fiber by which the kept part leads to an apartment can't be taken" {
  in_box = "splice S.1-2 to up.1.1-2"
  in_attic = "splice up.1.1 to c.1.2; splice up.1.3 to c.1.1"
  expect barred("S.in", in_box, in_attic) == "up.red.1 up.red.4"

  // That holds though the apartment is served another way.
  expect barred("S.in", "{in_box}; splice street.1.1 to up.1.3", in_attic)
    == "street.blue.1 up.red.1 up.red.3 up.red.4"
}

test "a lit splitter's feed can be taken only by a repair that may put it out" {
  in_box = "splice street.1.1 to up.1.1; splice up.1.2 to S.in; splice up.1.3 to T.in"
  in_attic = "splice up.1.1 to up.1.2"
  expect barred("a.white.1", in_box, in_attic) == "up.red.4"
  expect barred("a.white.1", in_box, in_attic, may_put_out: false)
    == "street.blue.1 up.red.1 up.red.2 up.red.4"

  // That holds though the feed also leads to the apartment that's being repaired.
  expect barred("b.white.1", "{in_box}; splice S.1 to b.1.2", in_attic, may_put_out: false)
    == "street.blue.1 up.red.1 up.red.2 up.red.4"
}

test "knows who's unserved, and how far each lit splitter's light is split" {
  net = network_of("""
    {building}; splice street.1.1 to T.in; splice T.1 to S.in; splice S.1 to b.1.1
    enclosure attic; splitter U 1:8
    """)
  stock = Stock(Wiring(net), net.all_apartments())
  expect stock.unserved.keys().map(id => net.apartments[id].name) == ["A", "C"]
  expect stock.light.splits.values().map(split => split.decimal()) == ["2", "4"]
}
