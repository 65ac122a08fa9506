import ./helpers { box_with, end_named }

fn use_in(survey: Survey, fiber: Str) -> Text {
  (word, apartments) = match survey.use_of(end_named(survey.net, fiber)) {
    :serves(ids) => ("serves", ids)
    :dark(ids) => ("dark", ids)
    :broken(ids) => ("broken", ids)
    :cut_off(ids) => ("cut off", ids)
    :unused => return "unused"
    :spare => return "spare"
  }

  "{word} {apartments.map(id => survey.net.apartments[id].name).join("")}"
}

test "a fiber before a splitter serves each apartment behind it once" {
  survey =
    Survey(box_with("splice street.1.1 to S.in; splice S.1 to b.1.1; splice S.2-3 to a.1.1-2"))
  expect use_in(survey, each("street.blue.1", "S.in")) == "serves AB"
  expect use_in(survey, each("S.1", "b.white.1")) == "serves B"
  expect use_in(survey, each("S.4", "a.white.3", "street.blue.2", "T.in")) == "spare"
}

test "fibers that don't join an apartment to the line" {
  survey = Survey(box_with("splice S.1 to a.1.1; splice street.1.1 to stub.1.1"))
  expect use_in(survey, each("S.in", "S.1", "a.white.1")) == "dark A"
  expect use_in(survey, each("street.blue.1", "stub.red.1")) == "unused"
}

test "a break, and a splice at the far end" {
  survey = Survey(box_with("""
    splice up.1.1 to a.1.1
    cable up from attic to box; tube red 4; broken red.1; broken red.3
    cable roof from incoming to attic; tube red 2
    enclosure attic; splice roof.1.1-2 to up.1.1-2
    """))
  expect use_in(survey, "a.white.1") == "dark A"
  expect [1, 2, 3, 4].map(number => use_in(survey, "up.red.{number}"))
    == ["broken A", "unused", "broken ", "spare"]
}

test "a fiber that's cut off names each apartment once and in order, with or without the line" {
  survey = Survey(box_with("""
    splice {each("street", "stub")}.1.1 to S.in; splice S.1 to c.1.1; splice S.2-3 to d.1.1-2
    cable c from box to apartment B; tube red 1; broken red.1
    cable d from box to apartment A; tube red 2; broken red.1-2
    """))
  expect use_in(survey, "S.in") == "cut off AB"
  expect use_in(survey, "S.1") == "cut off B"
}
