// Reads a finished sheet as a person would, by following its lines, and compares it with the model.
import html
import ./listing
import ./model { Building, Repair }
import ./network { EnclosureId }
import ./report
import ./sheet
import ./survey { Survey }

data Point { y: Int, x: Int }
data Stroke { start: Point, end: Point, is_band: Bool }

// One of the picture's groups, without the groups inside it.
data Drawn { class: Text, strokes: List<Stroke> = [], words: List<Text> = [], heading: Text = "" }

fn groups_in(picture: Str) -> List<Drawn> {
  var groups = List<Drawn>(), is_open = false, is_heading = false
  for token in html.tokens(picture) {
    if token is :start(tag) and tag.name == "g" {
      groups.push(Drawn { class: tag.get("class") else "" })
      is_open = true
    }

    if token is :end("g") { is_open = false }
    if not is_open { continue }
    edit group = groups[groups.size - 1]
    match token {
      :start(tag) => {
        is_heading = tag.get("font-size") == "13" and tag.get("font-weight") == "bold"
        if stroke_of(tag) is some(stroke) { group.strokes.push(stroke) }
      }
      :text(words) if not words.is_blank() => if is_heading {
        group.heading = words
      } else {
        group.words.push(words)
      }
      else => {}
    }
  }

  groups
}

fn stroke_of(tag: html.Tag) -> Stroke? {
  width = try tag.get("stroke-width")
  if width != "3" and width != "10" { return none }
  path = try tag.get("d")
  numbers = path.split_in(separators).filter_map(word => word.to_int())
  start = Point { x: numbers[0], y: numbers[1] }
  [before, last] = numbers.last_items(2) else panic("a path has two ends")
  end = if path.contains("H") {
    Point { x: last, y: start.y }
  } else {
    Point { x: before, y: last }
  }

  Stroke { start, end, is_band: width == "10" }
}

const separators = ascii_set("MLHVQC ")

// Returns the pairs of fiber tips that a route joins. A band joins them from the top down.
fn tips_joined_by(route: Drawn) -> List<(Point, Point)> {
  if route.strokes is [single] { return [(single.start, single.end)] }
  band = route.strokes[0]
  strands = route.strokes[1..].sorted_by(strand => strand.start.y)
  these = strands.filter(strand => strand.end == band.start)
  those = strands.filter(strand => strand.end == band.end)
  expect band.is_band and 2 * these.size == strands.size and these.size == those.size
  expect route.words == ["×{these.size}", "×{these.size}"]
  List.filled_by(these.size, at => (these[at].start, those[at].start))
}

data Reading { labels: Map<Text, Text>, routes: List<List<(Text, Text)>> }

fn read_back(picture: Str) -> Reading {
  var reading = Reading { labels: Map(), routes: [] }
  var tips = Map<Point, Text>(), expected = List<Text>(), above = 0
  for group in groups_in(picture) {
    match group.class {
      "fiber" => {
        fiber = expected.remove(0)
        tip = group.strokes[0].end
        expect tip.y > above and not tips.has(tip)
        expect fiber.cut_last('.').1 == group.words[0].trim_prefix("out ").cut(' ').0
        above = tip.y
        tips[tip] = fiber
        reading.labels[fiber] = group.words[1..].join(" ")
      }
      "route" =>
        reading.routes.push(tips_joined_by(group).map(((one, other)) => (tips[one], tips[other])))
      else => {
        expected = model.fibers_of(group.heading)
        above = 0
      }
    }
  }

  reading
}

fn next_fiber(fiber: Str) -> Text {
  (tube, number) = fiber.cut_last('.')
  if number?.to_int() is some(n) { "{tube}.{n + 1}" } else { "nothing follows an input" }
}

fn check_splices(building: Building, place: Str, reading: Reading) {
  drawn_ends =
    reading.routes.flat_map(route => route.map(pair => pair.0) + route.map(pair => pair.1))
  expect drawn_ends.sorted()
    == model.fibers_in(place).filter(fiber => building.mate(place, fiber) is not none).sorted()
  for route in reading.routes {
    for at, (one, other) in route {
      expect building.mate(place, one) == other

      // The band goes on if, and only if, the next two fibers are joined as well.
      next = (next_fiber(one), next_fiber(other))
      if building.mate(place, next.0) == next.1 {
        expect route.get(at + 1) == next
      } else {
        expect at == route.size - 1
      }
    }
  }
}

fn check_labels(building: Building, place: Str, reading: Reading) {
  paths = building.lit_paths()
  expect reading.labels.keys().sorted() == model.fibers_in(place).sorted()
  for fiber, label in reading.labels {
    served = model.apartments.filter(
      name => paths.any(path => path.has(fiber) and path.has("apartment {name}"))
    )
    if not served.is_empty() {
      expect label == served.join(", ")
    } else if building.broken.has(fiber) {
      expect label.starts_with("broken")
    } else if model.enclosures.any(each => building.mate(each, fiber) is not none) {
      expect label == "unused" or label.starts_with("dark, to ")
    } else {
      expect label == "spare" or (fiber.ends_with(".in") and label.starts_with("dark, to "))
    }
  }
}

test "after any repairs, the sheets and the report show what the model does" (
  repairs: List<Repair>,
) {
  building = Building(repairs)
  survey = Survey(listing.parse(building.listing()))
  for id: EnclosureId, enclosure in survey.net.enclosures {
    reading = read_back(sheet.draw(survey, id))
    check_splices(building, enclosure.name, reading)
    check_labels(building, enclosure.name, reading)
  }

  printed = report.describe(survey)
  for name in model.apartments {
    is_lit = building.lit_paths().any(path => path.has("apartment {name}"))
    expect printed.contains("{name}  {if is_lit { "served" } else { "NOT SERVED" }}")
  }
}
