import ./helpers { network_of }

fn found(lists: [Text]) -> List<Text> {
  doors = ["2B", "3/4", "Süd", "Weiß", "Weiss"]
  cables = List.filled_by(
    doors.size,
    at => "cable c{at} from incoming to apartment {doors[at]}; tube red 1",
  )
  net = network_of(cables.join(";"))
  apartments_in(net, lists).keys().sorted_by(id => Int(id)).map(id => net.apartments[id].name)
}

test "order, repeats and spaces around a name don't matter" {
  expect found(["3/4,2B"]) == ["2B", "3/4"]
  expect found(["2B,2B", "3/4", "2B"]) == ["2B", "3/4"]
  expect found([" 2B, 3/4\u{a0}"]) == ["2B", "3/4"]
}

test "names match as they do in the listing" {
  expect found(["2b,SU\u{308}D"]) == ["2B", "Süd"]
  expect found(["\u{200c}2\u{200d}b\u{200c}"]) == ["2B"]
  expect found(["WEIẞ"]) == ["Weiß"]
  expect found(["WEISS"]) == ["Weiss"]
  expect found(["Sud"]) fails :unknown("Sud")
  expect found(["Wei ß"]) fails :unknown("Wei ß")
}

test "a name can't be empty" {
  expect found([each("", " ", ",", "2B,", ",2B", "2B,,3/4")]) fails :empty
  expect found(["2B", ""]) fails :empty
}

test "the first unknown name is the one that's given" {
  expect found(["2B,9z,1A", "0"]) fails :unknown("9z")
  expect found([",2B", "c0"]) fails :unknown("c0")
}
