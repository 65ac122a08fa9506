// Splits the caretaker's listing into lines of words, grouped under their headings.
import unicode

pub data Mistake { line_number: Int, message: Text }
pub data Line { number: Int, words: List<Text> }

pub type Kind = building | cable | enclosure
pub data Section { kind: Kind, heading: Line, body: List<Line> = [] }

pub fn Line.mistake(self, message: Str) -> Mistake { Mistake { line_number: @number, message } }

pub fn decode(source: [u8]) -> Str {
  source.utf8() else {
    at = source.split('\n').list().find_where(line => line.utf8() is none)
      else panic("a newline is never part of a longer character")
    fail Mistake { line_number: at + 1, message: "this isn't UTF-8 text" }
  }
}

pub fn split(text: Str) -> List<Section> {
  var sections = List<Section>()
  for at, source in text.trim_prefix("\u{feff}").lines() {
    line = Line { number: at + 1, words: words_before_comment(source) }
    keyword = line.words.first() else continue
    if Kind.from_name(keyword) is some(kind) {
      sections.push(Section { kind, heading: line })
    } else {
      edit section = sections.last() else fail line.mistake("expected building, cable or enclosure")
      section.body.push(line)
    }
  }

  sections
}

// After the start of a line, only a # by itself begins a comment, so that "Shaft #2" can be
// written.
fn words_before_comment(source: Str) -> List<Text> {
  var words = List<Text>()
  for word in unicode.words(source) {
    if word == "#" or (words.is_empty() and word.starts_with("#")) { break }
    words.push(word)
  }

  words
}

expect words_before_comment(" enclosure a\tShaft #2 # damp") == ["enclosure", "a", "Shaft", "#2"]
expect words_before_comment("#cable a").is_empty()
