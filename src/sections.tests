// Unicode's mandatory line breaks (UAX #14).
const line_ends: List<Text> = [
  "\n",
  "\r\n",
  "\r",
  "\u{b}",
  "\u{c}",
  "\u{85}",
  "\u{2028}",
  "\u{2029}",
]

type LineEnd = Int where 0 <= it < 8

// Each of these would take in the words of a line that ran on from it.
const open_ended: List<Text> = [
  "building Mill Lane", "enclosure hall", "tube red 1 # old", "# note",
]

test "each line is read by itself, with its own number, however it ends" (ends: List<LineEnd>) {
  var text = "", expected = List<Line>()
  for at, end in ends {
    line = open_ended[at % open_ended.size]
    text += line + line_ends[end]
    words = line.cut('#').0.words().map(word => "{word}")
    if not words.is_empty() { expected.push(Line { number: at + 1, words }) }
  }

  expect split(text).flat_map(section => [section.heading] + section.body) == expected
  expect decode(concat([text, [0xf6]])) fails Mistake {
    line_number: ends.size + 1,
    message: "this isn't UTF-8 text",
  }
}
