// Compares what can be read from the finished sheets and the report with the model.
import ./buildings { Alteration }
import ./listing
import ./model { Beam, Building, Exit }
import ./network { EnclosureId }
import ./reading { KeyLine, Part, Reading, Row }
import ./report
import ./sheet
import ./survey { Survey }

// Each fiber comes out of its own tube, in numbered order, with its own color and that color's
// name.
fn check_fibers(building: Building, part: Part) {
  piece = building.piece_of(part.name)
  expect part.rows.map(row => row.fiber) == piece.fibers()
  expect part.rows.map(row => row.coat) == piece.coats()
  for row in part.rows {
    (_, some(number)) = row.fiber.cut_last('.') else panic("a fiber's name has a dot")
    expect row.tag
      == if not piece.is_splitter() {
        "{number} {row.coat}"
      } else if number == "in" {
        "in"
      } else {
        "out {number}"
      }
  }

  expect part.tubes.size == piece.tubes.size
  for at, tube in piece.tubes {
    expect (part.tubes[at].color, part.tubes[at].tag) == (tube.color, "{at + 1} {tube.color}")
  }
}

fn check_marks(building: Building, place: Str, shown: Reading) {
  for row in shown.rows() {
    expect row.is_loose == (building.mate(place, row.fiber) is none)
    expect row.is_crossed_out == building.broken.has(row.fiber)
  }
}

fn next_fiber(fiber: Str) -> Text {
  (tube, number) = fiber.cut_last('.')
  if number?.to_int() is some(n) { "{tube}.{n + 1}" } else { "nothing follows an input" }
}

fn check_splices(building: Building, place: Str, shown: Reading) {
  drawn_ends = shown.routes.flat_map(route => route.map(pair => pair.0) + route.map(pair => pair.1))
  expect drawn_ends.sorted()
    == building.fibers_in(place).filter(fiber => building.mate(place, fiber) is not none).sorted()
  for route in shown.routes {
    for at, (one, other) in route {
      expect building.mate(place, one) == other

      // The band goes on if, and only if, the next two fibers are joined as well.
      next = (next_fiber(one), next_fiber(other))
      if building.mate(place, next.0) == next.1 {
        expect route.get(at + 1) == next
      } else {
        expect at == route.size - 1
      }
    }
  }
}

// Splitters are on the left, and no cable would have fewer splices turn back on the other side.
// Splices to a splitter's input or within one cable don't count.
fn check_sides(building: Building, place: Str, shown: Reading) {
  is_left = Map.of(shown.parts, part => (part.name, part.is_left))
  for part in shown.parts {
    if building.piece_of(part.name).is_splitter() {
      expect part.is_left
      continue
    }

    partners = part.rows
      .filter_map(row => building.mate(place, row.fiber))
      .filter(mate => not mate.ends_with(".in"))
      .map(mate => building.piece_of(mate).name)
      .filter(name => name != part.name)
    expect 2 * partners.count(name => is_left[name] == part.is_left) <= partners.size

    // A cable with nothing to move it is on the left if, and only if, it brings light in.
    if partners.is_empty() { expect part.is_left == part.detail.starts_with("from ") }
  }
}

fn apartments_reached_by(building: Building, beams: [Beam]) -> Text {
  building.apartments().filter(name => beams.any(beam => beam.ends_in(name))).join(", ")
}

// Returns the words and their style, leaving aside what mending the breaks would do.
fn label_today(building: Building, beams: [Beam], fiber: Str) -> (Text, Text) {
  through = beams.filter(beam => beam.passes(fiber))
  served = apartments_reached_by(building, through.filter(beam => beam.is_lit))
  if served != "" { return (served, "bold ink") }

  beyond = apartments_reached_by(building, through)
  if building.broken.has(fiber) {
    return (if beyond == "" { "broken" } else { "broken, to {beyond}" }, "bold red ink")
  }

  legs = if fiber.ends_with(".in") { building.piece_of(fiber).fibers() } else { [fiber] }
  is_spliced = legs.any(leg => building.is_spliced(leg))
  if beyond != "" and is_spliced { return ("dark, to {beyond}", "bold red ink") }

  if is_spliced { ("unused", "faint ink") } else { ("spare", "italic green ink") }
}

fn expected_labels(
  building: Building,
  beams: [Beam],
  mended_beams: [Beam],
) -> Map<Text, (Text, Text)> {
  mended = building.mended()
  Map.of(building.pieces.flat_map(piece => piece.fibers()), fiber => {
    today = label_today(building, beams, fiber)
    (later, _) = label_today(mended, mended_beams, fiber)
    if today.0 != "unused" or later == "unused" { return (fiber, today) }
    (fiber, ("cut off from {later.trim_prefix("dark, to ")}", "red ink"))
  })
}

fn check_labels(building: Building, labels: Map<Text, (Text, Text)>, place: Str, shown: Reading) {
  expect shown.rows().map(row => row.fiber).sorted() == building.fibers_in(place).sorted()
  for row in shown.rows() { expect (row.label, row.label_style) == labels[row.fiber] }
}

// A reader looks a broken fiber up by its cross, and any other by its label's style and words.
fn explains(line: KeyLine, row: Row) -> Bool {
  if row.is_crossed_out { return line.look == "red ink cross" }
  line.look == row.label_style and (line.sample == "bold" or row.label.starts_with(line.sample))
}

// Each fiber has one line in the key, and what that says is true of it.
fn check_key(
  building: Building,
  beams: [Beam],
  mended_beams: [Beam],
  shown: Reading,
  key: [KeyLine],
) {
  light = Beam { exits: building.lit_exits().keys(), is_lit: true }
  for row in shown.rows() {
    meanings = key.filter(line => explains(line, row)).map(line => line.meaning)
    now = beams.filter(beam => beam.passes(row.fiber))
    later = mended_beams.filter(beam => beam.passes(row.fiber))
    piece = building.piece_of(row.fiber)
    is_true = match meanings {
      ["the apartments that it serves"] =>
        row.label == apartments_reached_by(building, now.filter(beam => beam.is_lit))
      ["doesn't reach the incoming line"] => not light.passes(row.fiber)
      ["a break keeps it from these apartments"] =>
        now.is_empty() and row.label == "cut off from {apartments_reached_by(building, later)}"
      ["it or its splitter is spliced, but leads to no apartment"] => later.is_empty()
        and piece.fibers()
          .any(fiber => (fiber == row.fiber or piece.is_splitter()) and building.is_spliced(fiber))
      ["spliced at neither end"] => not building.is_spliced(row.fiber)
      ["broken somewhere along the cable"] => building.broken.has(row.fiber)
      else => false
    }

    expect (row.label, meanings, is_true) is (_, _, true)
  }
}

fn place_name(place: Str) -> Text {
  if place == "incoming" { "the incoming line" } else { place }
}

fn expected_detail(building: Building, beams: [Beam], place: Str, part: Part) -> Text {
  piece = building.piece_of(part.name)
  if piece.is_splitter() { return "splitter 1:{piece.outputs}" }

  far = piece.far_end(place)
  lit = building.lit_exits()
  coming = piece.fibers().count(fiber => lit.has(Exit { fiber, place }))
  going = piece.fibers().count(fiber => lit.has(Exit { fiber, place: far }))
  is_traced = piece.fibers().any(fiber => beams.any(beam => beam.exits.has(Exit { fiber, place })))
  brings_light = far == "incoming"
    or coming > going
    or (coming == going and is_traced and not far.starts_with("apartment "))
  is_cut_off = far.strip_prefix("apartment ") is some(name)
    and not beams.any(beam => beam.is_lit and beam.ends_in(name))
  direction = if brings_light { "from" } else { "to" }
  "{direction} {place_name(far)}{if is_cut_off { ", NOT SERVED" } else { "" }}"
}

fn printed_path(building: Building, beam: Beam) -> Text {
  beam.exits.reversed().map(exit => building.printed_name(exit.fiber)).join(" < ")
}

// Says why no light comes to the start of a beam, which can't be made any longer.
fn reason_for_dark(building: Building, start: Exit) -> Text {
  piece = building.piece_of(start.fiber)
  far = piece.far_end(start.place)
  if building.broken.has(start.fiber) { return "which is broken" }
  if start.fiber.ends_with(".in") { return "so that splitter is backwards" }
  if not building.enclosures.has(far) { return "which comes from {far}" }
  entry = if piece.is_splitter() { "{piece.name}.in" } else { start.fiber }
  if building.mate(far, entry) is not none { return "and round in a circle" }
  "{if piece.is_splitter() { "whose splitter's input" } else { "which" }} isn't spliced in {far}"
}

// If an apartment isn't served, any of its longest paths will do.
fn allowed_lines(building: Building, beams: [Beam], name: Str) -> List<Text> {
  own = beams.filter(beam => beam.ends_in(name))
  for fiber in building.fibers_in("apartment {name}") {
    if own.first_where(beam => beam.is_lit and beam.exits.last()?.fiber == fiber) is some(first) {
      return ["{name} served {printed_path(building, first)} < incoming line"]
    }
  }

  longest = own.map(beam => beam.exits.size).max()
  own
    .filter(beam => beam.exits.size == longest)
    .map(
      beam => "{name} NOT SERVED {printed_path(building, beam)}, {reason_for_dark(building, beam.exits[0])}"
    )
}

fn check_report(building: Building, beams: [Beam], printed: Str) {
  lines = printed.lines().map(line => line.words().list().join(" "))
  total = building.apartments().size
  expect lines.size == total + 1
  for at, name in building.apartments() {
    expect allowed_lines(building, beams, name).has(lines[at])
  }

  served =
    building.apartments().count(name => beams.any(beam => beam.is_lit and beam.ends_in(name)))
  expect lines[total] == "{served} of {total.with_noun("apartment", "apartments")} served"
}

// Returns all that was shown, so that a test can tell what it has tried.
fn check(building: Building) -> Text {
  beams = building.beams()
  mended_beams = building.mended().beams()
  labels = expected_labels(building, beams, mended_beams)
  survey = Survey(listing.parse(building.listing()))
  expect survey.net.enclosures.map(enclosure => enclosure.name) == building.enclosures
  var output = report.describe(survey)
  check_report(building, beams, output)
  for id: EnclosureId, enclosure in survey.net.enclosures {
    picture = sheet.draw(survey, id)
    output += picture
    shown = Reading(picture)
    for part in shown.parts {
      check_fibers(building, part)
      expect part.detail == expected_detail(building, beams, enclosure.name, part)
    }

    check_marks(building, enclosure.name, shown)
    check_splices(building, enclosure.name, shown)
    check_sides(building, enclosure.name, shown)
    check_labels(building, labels, enclosure.name, shown)
    check_key(building, beams, mended_beams, shown, reading.key_of(picture))
  }

  output
}

test "after any alterations, the sheets and the report show what the model does" (
  alterations: List<Alteration>,
) {
  _ = check(buildings.altered(alterations))
}

test "in any building, the sheets and the report show what the model does" (seed: u64) {
  _ = check(buildings.generated(seed))
}

// A quick run tries few seeds, and a change to the generator could leave a case out unnoticed.
test "60 fixed buildings have every kind of label, band and reason" {
  set_time_limit(120s)
  output = List.filled_by(60, seed => check(buildings.generated(u64(seed)))).join("")
  kinds = [
    ">spare<",
    ">unused<",
    ">broken<",
    ">broken, to ",
    ">dark, to ",
    ">cut off from ",
    ",</text>",
    ">×2<",
    ">×5<",
    ">24 aqua+ring<",
    ">25 ",
    " black+ring<",
    " clear<",
    "< incoming line",
    "which is broken",
    "which isn't spliced",
    "input isn't spliced",
    "from nowhere\n",
    "comes from apartment",
    "is backwards",
    "in a circle",
  ]
  expect kinds.filter(kind => not output.contains(kind)) == []
}
