// The shapes, type and inks that a sheet is drawn with. Lengths are in pixels.
import markup
import unicode

pub const row_height = 24

pub const ink = "#232a33"
pub const faint_ink = "#69727e"
pub const paper = "#ffffff"
pub const tray_fill = "#f1f3f6"
pub const spare_ink = "#1a7f4b"
pub const warning_ink = "#b3261e"

pub table Font | size: Int | weight: Str | slant: Str {
  title        | 25        | "bold"      | "normal"
  heading      | 13        | "bold"      | "normal"
  detail       | 13        | "normal"    | "normal"
  label        | 11        | "bold"      | "normal"
  small        | 11        | "normal"    | "normal"
  aside        | 11        | "normal"    | "italic"
}

pub type Anchor = start | middle | end

// All the type is monospaced, so that it can be measured without the font.
pub fn Font.width(self, words: Str) -> Int {
  (unicode.display_width(words) * @size * 61).ceil_div(100)
}

pub fn text(
  x: Int,
  y: Int,
  words: Str,
  font: Font,
  fill: Str = ink,
  anchor: Anchor = :start,
) -> Html {
  """
    <text x="{x}" y="{y}" font-size="{font.size}" font-weight="{font.weight}" font-style="{font.slant}" fill="{fill}" text-anchor="{anchor.name}">{words}</text>

    """
}

pub fn stroke(path: Str, color: Str, width: Int) -> Html {
  "<path d=\"{path}\" stroke=\"{color}\" stroke-width=\"{width}\"/>\n"
}

// The dark edge lets white and yellow show on paper.
pub fn outlined(path: Str, color: Str, width: Int) -> Html {
  Html.join([stroke(path, ink, width + 1), stroke(path, color, width)])
}

pub fn rings(path: Str, color: Str, width: Int) -> Html {
  "<path d=\"{path}\" stroke=\"{color}\" stroke-width=\"{width}\" stroke-dasharray=\"2 10\"/>\n"
}

pub fn filled(path: Str, fill: Str) -> Html { "<path d=\"{path}\" fill=\"{fill}\"/>\n" }

pub fn dot(x: Int, y: Int, fill: Str) -> Html {
  "<circle cx=\"{x}\" cy=\"{y}\" r=\"4\" fill=\"{fill}\" stroke=\"{ink}\"/>\n"
}

// The two sides can come in either order, which suits a mirrored column.
pub fn box(x: Int, other_x: Int, top: Int, height: Int, fill: Str) -> Html {
  "<rect x=\"{min(x, other_x)}\" y=\"{top}\" width=\"{(other_x - x).abs()}\" height=\"{height}\" rx=\"6\" fill=\"{fill}\"/>\n"
}

// A piece of a path that eases from one level to another.
pub fn ease(from_x: Int, from_y: Int, to_x: Int, to_y: Int) -> Text {
  middle = (from_x + to_x) / 2
  "C{middle} {from_y} {middle} {to_y} {to_x} {to_y}"
}

// A path through points that are joined by level or upright lines, with its corners rounded.
pub fn rounded(points: [(Int, Int)]) -> Text {
  var path = "M{points[0].0} {points[0].1}"
  for at in 1..points.size - 1 {
    (x, y) = points[at]
    (back_x, back_y) = (points[at - 1].0 - x, points[at - 1].1 - y)
    (on_x, on_y) = (points[at + 1].0 - x, points[at + 1].1 - y)
    radius = min(10, min((back_x + back_y).abs(), (on_x + on_y).abs()) / 2)
    path += "L{x + radius * back_x.sign()} {y + radius * back_y.sign()}"
    path += "Q{x} {y} {x + radius * on_x.sign()} {y + radius * on_y.sign()}"
  }

  (last_x, last_y) = points[points.size - 1]
  "{path}L{last_x} {last_y}"
}

expect rounded([(0, 0), (40, 0), (40, 12)]) == "M0 0L34 0Q40 0 40 6L40 12"

pub fn document(width: Int, height: Int, title: Str, shapes: [Html]) -> Text {
  page: Html = """
    <svg xmlns="http://www.w3.org/2000/svg" width="{width}" height="{height}" viewBox="0 0 {width} {height}" fill="none" font-family="'DejaVu Sans Mono', Menlo, Consolas, monospace">
    <title>{title}</title>
    <rect width="{width}" height="{height}" fill="{paper}"/>
    {shapes}</svg>

    """
  page.xml()
}
