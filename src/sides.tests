import ./helpers { box_with, first_enclosure }

fn cables_on_left(lines: Str) -> List<Text> {
  net = box_with(lines)
  enclosure = first_enclosure(net)
  chosen = choose(Survey(net), enclosure, bands.in_enclosure(net, enclosure))
  chosen.filter_map((part, side) => if part is :cable(id) and side is :left {
    net.cables[id].name
  } else {
    none
  })
}

test "light flows from left to right" {
  expect cables_on_left("") == ["street"]
  expect cables_on_left("splice street.1.1 to S.in; splice S.1 to a.1.1; splice S.2 to b.1.1")
    == ["street"]
  expect cables_on_left(
    "splice up.1.1 to a.1.1; enclosure attic; cable up from box to attic; tube red 1"
  ) == ["street", "up"]
}

test "a cable moves if most of its splices would turn back" {
  expect cables_on_left("splice x.1.1 to stub.1.1; cable x from box to nowhere; tube red 1")
    == ["street", "stub"]
  expect cables_on_left("splice a.1.1-3 to b.1.1-3; splice street.1.1 to a.1.4") == ["street", "b"]
}

test "splices within a cable don't move it" {
  expect cables_on_left("splice street.1.1-4 to street.2.1-4") == ["street"]
}
