import ./helpers { box_with, network_of }

test "lists each apartment, and counts those that are served" {
  survey = Survey(box_with("splice street.1.1 to S.in; splice S.2 to a.1.3; splice T.1 to a.1.1"))
  expect describe(survey).lines() == [
    "A  served      a.white.3 < S.2 < street.blue.1 < incoming line",
    "B  NOT SERVED  b.white.1, which isn't spliced in box",
    "1 of 2 apartments served",
  ]
  expect describe(Survey(network_of(""))) == "0 of 0 apartments served\n"
}

test "says why an apartment isn't served" {
  cases = [
    ("splice a.1.2 to S.1", "a.white.2 < S.1, whose splitter's input isn't spliced in box"),
    ("splice a.1.2 to S.in", "a.white.2 < S.in, so that splitter is backwards"),
    ("splice a.1.2 to b.1.1", "a.white.2 < b.white.1, which comes from apartment B"),
    ("splice a.1.2 to stub.1.1", "a.white.2 < stub.red.1, which comes from nowhere"),
    ("splice a.1.2 to S.1; splice S.2 to S.in", "a.white.2 < S.1 < S.2, and round in a circle"),
    ("cable c from incoming to apartment A; tube red 1; broken 1.1", "c.red.1, which is broken"),
  ]
  for (lines, reason) in cases {
    expect describe(Survey(box_with(lines))).lines()[0] == "A  NOT SERVED  {reason}"
  }
}

test "prints the first path that reaches the line, however long the others are" {
  cases = [
    ("splice a.1.1 to S.1; splice S.in to T.1; splice a.1.2 to street.1.1", "a.white.2"),
    ("splice a.1.1 to street.1.1; splice a.1.2 to S.1; splice S.in to street.1.2", "a.white.1"),
  ]
  for (lines, first) in cases {
    expect describe(Survey(box_with(lines))).lines()[0]
      == "A  served      {first} < street.blue.1 < incoming line"
  }
}
