// Reads a finished sheet as a person would, by following its lines. This knows nothing of the
// network, so a fiber's name comes from its cable's heading, its tube's tag and its own.
import html
import unicode

pub data Point { y: Int, x: Int }

pub data Row {
  fiber: Text,
  tag: Text,
  coat: Text,
  label: Text,
  label_style: Text,
  is_loose: Bool,
  is_crossed_out: Bool,
  tip: Point,
}

pub data Tube { tag: Text, color: Text, mouth: Point }

pub data Part {
  name: Text,
  detail: Text,
  is_left: Bool,
  top: Int,
  tubes: List<Tube>,
  rows: List<Row> = [],
}

// A route is the pairs of fibers that it joins, from the top down.
pub data Reading { parts: List<Part> = [], routes: List<List<(Text, Text)>> = [] }

pub fn Reading.rows(self) -> List<Row> { @parts.flat_map(part => part.rows) }

pub fn Reading.new(picture: Str) -> Reading {
  var reading = Reading {}, fan = List<Stroke>()
  check_reading_order(picture)
  groups = groups_in(picture.replace("{left_to_right_mark}", ""))
  for group in groups {
    match group.class {
      "fiber" => reading.parts[reading.parts.size - 1].add_row(group, fan)
      "route" => reading.routes.push(fibers_joined_by(group, reading.rows()))
      else => {
        reading.parts.push(read_part(group))
        fan = group.strokes_of(fiber_width)
      }
    }
  }

  expect Set.of(reading.rows().map(row => row.tip)).size == reading.rows().size
  check_spacing(reading.parts, page_size(picture))
  check_routes_apart(groups.filter(group => group.class == "route"))
  reading
}

// `look` is the sample's style or shape, and `sample` is its words, if it has any.
pub data KeyLine { look: Text, sample: Text = "", meaning: Text }

data KeyItem { at: Point, look: Text, text: Text = "" }

// The key is all that's below the three lines of the title, apart from the columns and the routes.
// Each sample is explained by the next words to its right.
pub fn key_of(picture: Str) -> List<KeyLine> {
  drawn = outside_groups(picture)
  var items = drawn.dots.map(dot => KeyItem { at: dot.center, look: "{dot.color} dot" })
  for stroke in drawn.strokes.filter(each => each.color != "white") {
    items.push(KeyItem { at: stroke.start, look: stroke.look() })
  }

  for words in drawn.words[3..] {
    items.push(KeyItem {
      at: Point { x: words.x, y: words.y },
      look: words.style,
      text: words.text,
    })
  }

  page = page_size(picture)
  var key = List<KeyLine>()
  while items.map(item => item.at.y).min() is some(top) {
    line = items.filter(item => item.at.y < top + 11).sorted_by(item => item.at.x)
    items.retain(item => item.at.y >= top + 11)
    for at, item in line {
      // A gap of one space would make a sample read as the first words of its meaning.
      expect item.at.x + width_of("{item.text}   ") < (line.get(at + 1)?.at.x else page.x)
      expect item.at.y < page.y
    }

    for pair in line.chunks(2) {
      expect pair.size == 2 and pair[1].look == "faint ink"
      key.push(KeyLine { look: pair[0].look, sample: pair[0].text, meaning: pair[1].text })
    }
  }

  key
}

const left_to_right_mark: Char = '\u{200e}'

// By Unicode's bidirectional algorithm, Hebrew or Arabic takes the numbers and punctuation after it
// into its own direction, up to the next left-to-right letter or mark. If that went past a comma or
// a middle dot, it would shuffle the items on either side.
pub fn check_reading_order(picture: Str) {
  for token in html.tokens(picture) {
    :text(words) = token else continue
    var is_reversed = false
    for c in words.chars {
      if unicode.script(c) is :hebrew | :arabic {
        is_reversed = true
      } else if unicode.is_letter(c) or c == left_to_right_mark {
        is_reversed = false
      }

      expect not (is_reversed and c is ',' | '·')
    }
  }
}

fn page_size(picture: Str) -> Point {
  for token in html.tokenizer(picture) {
    if token is :start(tag) {
      return Point { x: number_in(tag, "width"), y: number_in(tag, "height") }
    }
  }

  panic("a picture has a root")
}

// Every fiber is on the page, and no cable or splitter is drawn over another in its column.
fn check_spacing(parts: [Part], page: Point) {
  var last_line_by_column = Map<Int, Int>()
  for part in parts.sorted_by(each => each.top) {
    expect part.rows.all(row => 0 < row.tip.x < page.x and part.top < row.tip.y < page.y)
    last = part.rows[part.rows.size - 1].tip
    expect part.top > (last_line_by_column.get(last.x) else 0)
    last_line_by_column[last.x] = last.y
  }
}

// The widths of the strokes tell them apart.
const cross_width = "2"
const fiber_width = "3"
const band_width = "10"
const tube_width = "16"

fn Stroke.look(self) -> Text {
  diagonals = [Point { x: 10, y: 10 }, Point { x: 0, y: -10 }, Point { x: -10, y: 10 }]
  if @width == cross_width and @points[1..] == diagonals { return "{@color} cross" }
  if @width == band_width and @start != @end { "{@color} band" } else { "{@color} line" }
}

fn read_part(group: Drawn) -> Part {
  tubes = group.strokes_of(tube_width).map(stroke => {
    tag = only(group.words.filter(words => (words.y - stroke.end.y).abs() < 8))
    is_pale = ["orange", "white", "yellow", "rose", "aqua", "clear"].has(stroke.color)
    expect tag.style == if is_pale { "bold ink" } else { "bold white" }
    Tube { tag: tag.text, color: stroke.color, mouth: stroke.end }
  })

  heading = group.words.filter(words => words.is_heading)
  expect heading.size == 2
  Part {
    name: heading[0].text,
    detail: heading[1].text,
    is_left: heading[0].x < heading[1].x,
    top: heading[0].y,
    tubes,
  }
}

fn Part.add_row(edit self, group: Drawn, fan: [Stroke]) {
  line = only(group.strokes_of(fiber_width))
  feed = only(fan.filter(strand => strand.start == line.start or strand.end == line.start))
  expect feed.color == line.color

  // A row's words are between its own line and the one above, so they can't be read as another's.
  above = @rows.last()?.tip.y else @top
  expect group.words.all(words => above < words.y < line.end.y)
  check_words_fit(group.words, line)
  expect group.dots.all(dot => dot == Dot { center: line.end, color: "white" })
  expect group.strokes_of(cross_width).all(stroke => stroke.look() == "red ink cross")

  tag = group.words[0].text
  number = tag.trim_prefix("out ").cut(' ').0
  tube = @tubes.first_where(each => each.mouth == feed.start)
  @rows.push(Row {
    fiber: if tube is some(it) {
      "{@name}.{it.tag.cut(' ').0}.{number}"
    } else {
      "{@name}.{number}"
    },
    tag,
    coat: line.color,
    label: group.words[1..].sorted_by(words => words.y).map(words => words.text).join(" "),
    label_style: only(Set.of(group.words[1..].map(words => words.style)).keys()),
    is_loose: not group.dots.is_empty(),
    is_crossed_out: not group.strokes_of(cross_width).is_empty(),
    tip: line.end,
  })
}

// A letter is 0.6 em wide.
fn width_of(text: Str) -> Int { text.char_count() * 11 * 6 / 10 }

// The tag comes first along the line, and the label ends before the tray.
fn check_words_fit(words: [Words], line: Stroke) {
  starts = words.map(each => (each.x - line.start.x).abs())
  ends = List.filled_by(words.size, at => starts[at] + width_of(words[at].text))
  expect starts[1..].all(start => start > ends[0])
  expect ends.all(end => end < (line.end.x - line.start.x).abs())
}

// A fiber keeps its color across the tray, as far as the dot that marks its splice.
fn fibers_joined_by(route: Drawn, rows: [Row]) -> List<(Text, Text)> {
  crossings = strands_across(route)
  expect route.dots == crossings.map(strand => Dot { center: strand.end, color: "ink" })
  crossings.map(strand => {
    from = only(rows.filter(row => row.tip == strand.start))
    expect strand.color == from.coat
    (from.fiber, only(rows.filter(row => row.tip == strand.end)).fiber)
  })
}

// Follows each strand from tip to tip. A band joins its strands from the top down.
fn strands_across(route: Drawn) -> List<Stroke> {
  strands = route.strokes_of(fiber_width).sorted_by(strand => strand.start.y)
  if strands.size == 1 {
    expect route.strokes_of(band_width).is_empty()
    return strands
  }

  band = only(route.strokes_of(band_width))
  expect band.look() == "steel blue band"
  these = strands.filter(strand => strand.end == band.start)
  those = strands.filter(strand => strand.end == band.end)
  expect 2 * these.size == strands.size
  expect these.map(strand => strand.color) == those.map(strand => strand.color)
  expect route.words.map(words => words.text) == ["×{these.size}", "×{these.size}"]
  List.filled_by(these.size, at => Stroke { ..these[at], end: those[at].start })
}

// A straight piece of a route, from `low` to `high` along a line that's at `offset`.
data Stretch { is_upright: Bool, offset: Int, low: Int, high: Int }

fn stretches_of(route: Drawn) -> List<Stretch> {
  points = (route.strokes_of(band_width) + route.strokes_of(fiber_width))[0].points
  List
    .filled_by(points.size - 1, at => {
      (a, b) = (points[at], points[at + 1])
      expect a.x == b.x or a.y == b.y
      if a.x == b.x {
        Stretch { is_upright: true, offset: a.x, low: min(a.y, b.y), high: max(a.y, b.y) }
      } else {
        Stretch { is_upright: false, offset: a.y, low: min(a.x, b.x), high: max(a.x, b.x) }
      }
    })
    .filter(stretch => stretch.low < stretch.high)
}

// A band is 10 wide, so lines that were any closer would run into each other.
const least_gap = 12

fn Stretch.runs_along(self, other: Stretch) -> Bool {
  @is_upright == other.is_upright
    and (@offset - other.offset).abs() < least_gap
    and max(@low, other.low) <= min(@high, other.high)
}

// The eye can only follow a route that never runs along another, or through a band's funnel.
fn check_routes_apart(routes: [Drawn]) {
  var earlier = List<Stretch>()
  for route in routes {
    own = stretches_of(route)
    expect not own.any(stretch => earlier.any(other => stretch.runs_along(other)))
    earlier += own
  }

  for route in routes.filter(each => not each.strokes_of(band_width).is_empty()) {
    for strand in route.strokes_of(fiber_width) {
      (left, right) = (min(strand.start.x, strand.end.x), max(strand.start.x, strand.end.x))
      expect not earlier.any(stretch => stretch.is_upright and left <= stretch.offset <= right)
    }
  }
}

fn only<T: Copy>(items: [T]) -> T {
  expect items.size == 1
  items[0]
}

data Stroke { start: Point, end: Point, points: List<Point>, width: Text, color: Text }
data Dot { center: Point, color: Text }
data Words { text: Text, x: Int, y: Int, style: Text, is_heading: Bool }

// One of the picture's groups, without the groups inside it.
data Drawn {
  class: Text,
  strokes: List<Stroke> = [],
  dots: List<Dot> = [],
  words: List<Words> = [],
}

fn Drawn.strokes_of(self, width: Str) -> List<Stroke> {
  @strokes.filter(stroke => stroke.width == width)
}

fn groups_in(picture: Str) -> List<Drawn> {
  var groups = List<Drawn>(), is_open = false
  for token in html.tokens(picture) {
    match token {
      :start(tag) if tag.name == "g" => {
        groups.push(Drawn { class: tag.get("class") else "" })
        is_open = true
      }
      :end("g") => is_open = false
      :start(tag) if is_open => groups[groups.size - 1].add(tag)
      :text(text) if is_open and not text.is_blank() => {
        edit words = groups[groups.size - 1].words.last() else panic("text is in a <text>")
        words.text += text
      }
      else => {}
    }
  }

  groups
}

fn outside_groups(picture: Str) -> Drawn {
  var drawn = Drawn { class: "" }, depth = 0
  for token in html.tokens(picture) {
    match token {
      :start(tag) if tag.name == "g" => depth += 1
      :end("g") => depth -= 1
      :start(tag) if depth == 0 => drawn.add(tag)
      :text(text) if depth == 0 and not text.is_blank() => {
        if edit drawn.words.last() is some(words) { words.text += text }
      }
      else => {}
    }
  }

  drawn
}

fn Drawn.add(edit self, tag: html.Tag) {
  if tag.name == "circle" {
    center = Point { x: number_in(tag, "cx"), y: number_in(tag, "cy") }
    @dots.push(Dot { center, color: color_name(tag.get("fill") else "") })
  } else if tag.name == "text" {
    is_heading = tag.get("font-size") == "13"
    @words.push(Words {
      text: "",
      x: number_in(tag, "x"),
      y: number_in(tag, "y"),
      style: style_of(tag),
      is_heading,
    })
  } else if stroke_of(tag) is some(stroke) {
    if tag.get("stroke-dasharray") is none { @strokes.push(stroke) } else { @add_rings(stroke) }
  }
}

// Rings lie on the strand that was just drawn, and have to stand out from it.
fn Drawn.add_rings(edit self, rings: Stroke) {
  edit strand = @strokes.last() else panic("rings are on a strand")
  expect Stroke { ..rings, color: strand.color } == strand
  expect rings.color == if strand.color == "black" { "white" } else { "ink" }
  strand.color += "+ring"
}

// Such as "bold ink".
fn style_of(tag: html.Tag) -> Text {
  face = [tag.get("font-weight"), tag.get("font-style")].filter_map(word => word)
  (face.filter(word => word != "normal") + [color_name(tag.get("fill") else "")]).join(" ")
}

fn number_in(tag: html.Tag, attribute: Str) -> Int {
  tag.get(attribute)?.to_int() else panic("a position is a whole number")
}

fn stroke_of(tag: html.Tag) -> Stroke? {
  width = try tag.get("stroke-width")
  path = try tag.get("d")
  numbers = path.split_in(separators).filter_map(word => word.to_int())
  start = Point { x: numbers[0], y: numbers[1] }
  [before, last] = numbers.last_items(2) else panic("a path has two ends")
  end = if path.contains("H") {
    Point { x: last, y: start.y }
  } else if path.contains("h") {
    Point { x: start.x + last, y: start.y }
  } else {
    Point { x: before, y: last }
  }

  // These only make sense for a route, whose path has no H or V.
  points =
    List.filled_by(numbers.size / 2, at => Point { x: numbers[2 * at], y: numbers[2 * at + 1] })
  Stroke { start, end, points, width, color: color_name(try tag.get("stroke")) }
}

const separators = ascii_set("MLHVQChlmv ")

// What a person would call each color. It's kept apart from the program's table, to check that.
table color_name(hex: Str) -> Str {
  "#1f63d0" => "blue"
  "#f58a1f" => "orange"
  "#1c9444" => "green"
  "#86522b" => "brown"
  "#788491" => "slate"
  "#ffffff" => "white"
  "#dc2f2f" => "red"
  "#1b1b1f" => "black"
  "#f7d716" => "yellow"
  "#8646c9" => "violet"
  "#f7a1c4" => "rose"
  "#45d3dc" => "aqua"
  "#e9e4d2" => "clear"
  "#232a33" => "ink"
  "#69727e" => "faint ink"
  "#1a7f4b" => "green ink"
  "#b3261e" => "red ink"
  "#4d6480" => "steel blue"
  else      => "some other color"
}
