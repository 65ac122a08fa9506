import ./helpers { network_of, tip_named, tip_names }
import ./stock { Stock }

// The cheapest path from the first stub to the street's first fiber.
fn path_in(lines: Str) -> Text {
  net = network_of(lines)
  wiring = Wiring(net)
  stock = Stock(wiring, net.all_apartments())
  stub = stubs.of_named(wiring, stock).sorted_by(each => each.priority(may_put_out: true))[0]
  takeable = stock.takeable(wiring, stub.root(wiring), may_put_out: true)
  path =
    cheapest(wiring, stub, takeable, [tip_named(net, wiring, "street.blue.1")]) else return "none"
  "{path.work.splices} new, {path.work.cuts} cut: {tip_names(net, wiring, path.tips)}"
}

fn path_with(in_hall: Str, in_attic: Str, breaks: Str = "") -> Text {
  path_in("""
    cable up from hall to attic; tube red 2; tube blue 2; {breaks}
    cable street from incoming to hall; tube blue 1
    cable a from attic to apartment A; tube white 2
    enclosure hall; {in_hall}; enclosure attic; {in_attic}
    """)
}

test "takes the first fibers, if they're as good as any" {
  expect path_with("", "") == "2 new, 0 cut: a.white.1 up.red.1 street.blue.1"
}

test "keeps the splices that fit, on either side of a new one" {
  expect path_with("splice street.1.1 to up.2.2", "")
    == "1 new, 0 cut: a.white.1 up.blue.2 street.blue.1"
  expect path_with("", "splice up.2.1 to a.1.2")
    == "1 new, 0 cut: a.white.2 up.blue.1 street.blue.1"
}

test "saves a splice before it saves a cut, and a cut before it takes the first fiber" {
  expect path_with("splice street.1.1 to up.2.2", "splice up.2.2 to up.2.1")
    == "1 new, 1 cut: a.white.1 up.blue.2 street.blue.1"
  expect path_with("", "splice up.1.1 to up.1.2")
    == "2 new, 0 cut: a.white.1 up.blue.1 street.blue.1"
}

test "goes through an enclosure twice if that saves a cut" {
  expect path_with(
    "splice street.1.1 to up.1.2; splice up.1.1 to up.2.1",
    "splice up.1.2 to up.1.1",
  ) == "1 new, 0 cut: a.white.1 up.blue.1 up.red.1 up.red.2 street.blue.1"
}

test "leaves a ring of fibers before it has gone all the way round" {
  expect path_with(
    "splice up.1.1-2 to up.2.2-1",
    "splice up.1.1 to up.1.2; splice up.2.1 to up.2.2",
  ) == "2 new, 2 cut: a.white.1 up.red.1 up.blue.2 up.blue.1 street.blue.1"
}

test "takes no broken fiber" {
  expect path_with("", "", "broken 1.1-2") == "2 new, 0 cut: a.white.1 up.blue.1 street.blue.1"
  expect path_with("", "", "broken 1.1-2; broken 2.1-2") == "none"
}
