import ./helpers { box_with, tip_names }

// Who each stub serves, how far it splits the light, and its paths. What's after | needn't be kept.
fn stubs_in(lines: Str) -> List<Text> {
  net = box_with(lines)
  wiring = Wiring(net)
  found = of_named(wiring, Stock(wiring, net.all_apartments()))
  found.sorted_by(stub => stub.priority(may_put_out: true)).map(stub => {
    names = stub.serves.map(id => net.apartments[id].name).join("")
    paths = stub.paths.map(path => {
      (least, more) = (path[..stub.shortest], path[stub.shortest..])
      tip_names(net, wiring, least)
        + if more.is_empty() { "" } else { " | {tip_names(net, wiring, more)}" }
    })

    "{names} 1:{stub.split(wiring).decimal()} {paths.join(", ")}"
  })
}

test "a splitter's stub comes before those of the apartments behind it" {
  expect stubs_in("splice S.1 to b.1.1; splice S.2-3 to a.1.4-3") == [
    "AB 1:4 a.white.3 S.3",
    "A 1:1 a.white.1, a.white.2, a.white.3, a.white.4",
    "B 1:1 b.white.1, b.white.2, b.white.3, b.white.4",
  ]
}

const both_served = "splice street.1.1 to a.1.1; splice street.1.2 to b.1.1"

test "a kept part is unbroken, and ends in an enclosure" {
  expect stubs_in("""
    {both_served}; splice c.1.2 to up.1.1; splice c.1.3 to stub.1.1
    cable c from box to apartment C; tube red 3; broken red.1
    cable d from incoming to apartment D; tube red 1; broken red.1
    cable up from box to attic; tube red 2; broken red.2
    enclosure attic; splice up.1.1 to up.1.2
    """)
    == ["C 1:1 c.red.2 | up.red.1, c.red.3"]
}

test "the split counts a second path to a served apartment, and one past a break, but no dead end" {
  (onward, split) = each(("a.1.2", 8), ("stub.1.1", 2), ("c.1.2", 8))
  expect stubs_in("""
    {both_served}; splice T.1 to c.1.1; splice T.2 to S.in; splice S.1 to {onward}
    cable c from box to apartment C; tube red 2; broken red.2
    """)
    == ["C 1:1 c.red.1", "C 1:{split} c.red.1 T.1"]
}
