import ./network { EnclosureId, Fiber, Network, Splitter, SplitterId }

fn output(number: Size) -> End {
  net = Network { splitters: [Splitter { name: "S", outputs: 3, enclosure: EnclosureId(0) }] }
  splitter = SplitterId.at(net.splitters, 0)
  End { fiber: Fiber { group: :outputs(splitter), number }, place: :nowhere }
}

test "a spliced end is refused, whichever way round it's given" {
  (a, b, c) = (output(1), output(2), output(3))
  var splices = Splices.new()
  expect splices.join(a, a) fails :same_end(_)

  splices.join(a, b)
  expect splices.join(a, c) fails :taken(_, _)
  expect splices.join(c, b) fails :taken(_, _)
  expect splices.join(b, a) fails :taken(_, _)
  expect splices.mates == Map.of_pairs([(a, b), (b, a)])
}
