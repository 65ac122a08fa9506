import ./helpers { network_of }
import ./listing { mistake_in, parse }

test "an apartment is named as on its door" {
  cable = "cable c from incoming to apartment"
  expect mistake_in("{cable} {each("2.01", "3/4", "#7", "Süd")};tube red 1") == "no mistake"
  expect mistake_in("cable c from apartment to to nowhere;tube red 1") == "no mistake"
  expect mistake_in("{cable} to;tube red 1") == "no mistake"
  expect mistake_in("{cable} {each("1,2", "1\u{1b}")}").starts_with("1: an apartment's name can't")
}

test "the only unprintable characters in an apartment's name are joiners, and not at its start" {
  cable = "cable c from incoming to apartment"
  for code in 0..0x3000 {
    c = Char.of(u32(code)) else panic("these are characters")
    if unicode.is_printable(c) or c.is_space() { continue }
    is_joiner = code == 0x200c or code == 0x200d
    expect (mistake_in("{cable} 1{c}A;tube red 1") == "no mistake") == is_joiner
    expect (mistake_in("{cable} 1A{c};tube red 1") == "no mistake") == is_joiner
    expect mistake_in("{cable} {c}1A;tube red 1").starts_with("1: an apartment's name can't")
  }
}

// Ways to write some letters, each with the small letters that a reader takes it for.
const spellings: List<(Text, Text)> = [
  ("", ""),
  ("s", "s"),
  ("S", "s"),
  ("ſ", "s"),
  ("ss", "ss"),
  ("SS", "ss"),
  ("ß", "ß"),
  ("ẞ", "ß"),
  ("ﬆ", "st"),
  ("T", "t"),
  ("u", "u"),
  ("ü", "ü"),
  ("U\u{308}", "ü"),
  ("\u{200c}", ""),
  ("u\u{200d}\u{308}", "ü"),
  ("Σ", "σ"),
  ("ς", "σ"),
]

test "two names are one apartment just if they have the same letters, and ß is a letter of its own" {
  names = spellings.flat_map(one => spellings.map(next => ("1{one.0}{next.0}", "1{one.1}{next.1}")))
  var text = ""
  for at, (written, _) in names {
    text += "cable c{at} from incoming to apartment {written}\ntube red 1\n"
  }

  net = parse(text)
  for at, (written, letters) in names {
    :apartment(id) = net.cables[at].to else panic("each cable goes to an apartment")
    first_alike = names.first_where(name => name.1 == letters) else panic("it's like itself")
    expect (written, net.apartments[id].name) == (written, first_alike.0)
  }
}

// The apartments that these values of --only name.
fn found(lists: [Text]) -> List<Text> {
  doors = ["2B", "3/4", "Süd", "Weiß", "Weiss"]
  cables = List.filled_by(
    doors.size,
    at => "cable c{at} from incoming to apartment {doors[at]}; tube red 1",
  )
  net = network_of(cables.join(";"))
  apartments_in(net, lists).keys().sorted_by(id => Int(id)).map(id => net.apartments[id].name)
}

test "in --only, order, repeats and spaces around a name don't matter" {
  expect found(["3/4,2B"]) == ["2B", "3/4"]
  expect found(["2B,2B", "3/4", "2B"]) == ["2B", "3/4"]
  expect found([" 2B, 3/4\u{a0}"]) == ["2B", "3/4"]
}

test "names in --only match as they do in the listing" {
  expect found(["2b,SU\u{308}D"]) == ["2B", "Süd"]
  expect found(["\u{200c}2\u{200d}b\u{200c}"]) == ["2B"]
  expect found(["WEIẞ"]) == ["Weiß"]
  expect found(["WEISS"]) == ["Weiss"]
  expect found(["Sud"]) fails :unknown("Sud")
  expect found(["Wei ß"]) fails :unknown("Wei ß")
}

test "a name in --only can't be empty" {
  expect found([each("", " ", ",", "2B,", ",2B", "2B,,3/4")]) fails :empty
  expect found(["2B", ""]) fails :empty
}

test "the first unknown name in --only is the one that's reported" {
  expect found(["2B,9z,1A", "0"]) fails :unknown("9z")
  expect found([",2B", "c0"]) fails :unknown("c0")
}
