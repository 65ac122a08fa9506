// The colors of tubes and fibers.

// The first twelve are in the order of the TIA-598 color code. Text on a pale one has to be dark.
pub table Color | hex: Str  | is_pale: Bool {
  blue          | "#1f63d0" | false
  orange        | "#f58a1f" | true
  green         | "#1c9444" | false
  brown         | "#86522b" | false
  slate         | "#788491" | false
  white         | "#ffffff" | true
  red           | "#dc2f2f" | false
  black         | "#1b1b1f" | false
  yellow        | "#f7d716" | true
  violet        | "#8646c9" | false
  rose          | "#f7a1c4" | true
  aqua          | "#45d3dc" | true
  clear         | "#e9e4d2" | true
}

const colors_in_code = 12

// The color code goes round twice, and marks each fiber with rings the second time.
pub const fibers_in_code = 2 * colors_in_code

// What a fiber looks like.
pub data Coat { color: Color, is_ringed: Bool = false }

pub fn Coat.name(self) -> Text {
  if @is_ringed { "{@color.name}+ring" } else { "{@color.name}" }
}

pub fn standard_coat(number: Int) -> Coat {
  require 1 <= number <= fibers_in_code

  Coat { color: Color.all[(number - 1) % colors_in_code], is_ringed: number > colors_in_code }
}

pub fn parse_color(word: Str) -> Color? {
  name = word.lower_ascii()
  match name {
    "gray" | "grey" => :slate
    "purple" => :violet
    "pink" => :rose
    "turquoise" => :aqua
    else => Color.from_name(name)
  }
}

pub fn parse_coat(word: Str) -> Coat? {
  name = word.lower_ascii()
  Coat { color: try parse_color(name.trim_suffix("+ring")), is_ringed: name.ends_with("+ring") }
}

expect [1, 2, 12, 13, 24].map(number => standard_coat(number).name())
  == ["blue", "orange", "aqua", "blue+ring", "aqua+ring"]

expect parse_color("Grey") == :slate and parse_color("mauve") is none

expect ["gray", "purple", "pink", "turquoise"].filter_map(word => parse_color(word))
  == [Color.slate, :violet, :rose, :aqua]

test "a coat's name reads back" (coat: Coat) { expect parse_coat(coat.name()) == coat }
