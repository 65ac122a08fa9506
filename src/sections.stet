// Splits the caretaker's listing into lines of words, grouped under their headings.
import unicode

pub data Mistake { line_number: Int, message: Text }
pub data Line { number: Int, words: List<Text> }

pub type Kind = building | cable | enclosure
pub data Section { kind: Kind, heading: Line, body: List<Line> = [] }

pub fn Line.mistake(self, message: Str) -> Mistake { Mistake { line_number: @number, message } }

pub fn decode(source: [u8]) -> Str {
  source.utf8() else {
    at = source.find_invalid_utf8() else panic("what isn't UTF-8 has an invalid byte")
    line_number = lines_of(source[..at].utf8_lossy()).size
    fail Mistake { line_number, message: "this isn't UTF-8 text" }
  }
}

fn lines_of(text: Str) -> List<Text> {
  unicode.split_where(text.replace("\r\n", "\n"), is_line_break).map(line => "{line}")
}

// If one of these were taken for a space, it would hide the next line in a comment or a location.
fn is_line_break(c: Char) -> Bool { c is '\n'..='\r' | '\u{85}' | '\u{2028}' | '\u{2029}' }

pub fn split(text: Str) -> List<Section> {
  var sections = List<Section>()
  for at, source in lines_of(text.trim_prefix("\u{feff}")) {
    line = Line { number: at + 1, words: words_before_comment(source) }
    keyword = line.words.first() else continue
    if Kind.from_name(keyword) is some(kind) {
      sections.push(Section { kind, heading: line })
    } else {
      edit section = sections.last() else fail line.mistake("expected building, cable or enclosure")
      section.body.push(line)
    }
  }

  sections
}

// After the start of a line, only a # by itself begins a comment, so that "Shaft #2" can be
// written.
fn words_before_comment(source: Str) -> List<Text> {
  var words = List<Text>()
  for word in unicode.words(source) {
    if word == "#" or (words.is_empty() and word.starts_with("#")) { break }
    words.push(word)
  }

  words
}

expect words_before_comment(" enclosure a\tShaft #2 # damp") == ["enclosure", "a", "Shaft", "#2"]
expect words_before_comment("#cable a").is_empty()
