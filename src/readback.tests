// Compares what can be read from the finished sheets and the report with the model.
import ./listing
import ./model { Building, Repair }
import ./network { EnclosureId }
import ./reading { Part, Reading }
import ./report
import ./sheet
import ./survey { Survey }

// Each fiber comes out of its own tube, in numbered order, with its own color and that color's
// name.
fn check_fibers(part: Part) {
  piece = model.piece_of(part.name)
  expect part.rows.map(row => row.fiber) == piece.fibers()
  expect part.rows.map(row => row.coat) == piece.coats()
  for row in part.rows {
    (_, some(number)) = row.fiber.cut_last('.') else panic("a fiber's name has a dot")
    expect row.tag
      == if not piece.is_splitter() {
        "{number} {row.coat}"
      } else if number == "in" {
        "in"
      } else {
        "out {number}"
      }
  }

  expect part.tubes.size == piece.tubes.size
  for at, tube in piece.tubes {
    expect (part.tubes[at].color, part.tubes[at].tag) == (tube.color, "{at + 1} {tube.color}")
  }
}

fn check_marks(building: Building, place: Str, shown: Reading) {
  for row in shown.rows() {
    expect row.is_loose == (building.mate(place, row.fiber) is none)
    expect row.is_crossed_out == building.broken.has(row.fiber)
  }
}

fn next_fiber(fiber: Str) -> Text {
  (tube, number) = fiber.cut_last('.')
  if number?.to_int() is some(n) { "{tube}.{n + 1}" } else { "nothing follows an input" }
}

fn check_splices(building: Building, place: Str, shown: Reading) {
  drawn_ends = shown.routes.flat_map(route => route.map(pair => pair.0) + route.map(pair => pair.1))
  expect drawn_ends.sorted()
    == model.fibers_in(place).filter(fiber => building.mate(place, fiber) is not none).sorted()
  for route in shown.routes {
    for at, (one, other) in route {
      expect building.mate(place, one) == other

      // The band goes on if, and only if, the next two fibers are joined as well.
      next = (next_fiber(one), next_fiber(other))
      if building.mate(place, next.0) == next.1 {
        expect route.get(at + 1) == next
      } else {
        expect at == route.size - 1
      }
    }
  }
}

fn check_labels(building: Building, place: Str, shown: Reading) {
  paths = building.lit_paths()
  expect shown.rows().map(row => row.fiber).sorted() == model.fibers_in(place).sorted()
  for row in shown.rows() {
    (fiber, label) = (row.fiber, row.label)
    served = model.apartments.filter(
      name => paths.any(path => path.has(fiber) and path.has("apartment {name}"))
    )
    if not served.is_empty() {
      expect label == served.join(", ")
    } else if building.broken.has(fiber) {
      expect label.starts_with("broken")
    } else if model.enclosures.any(each => building.mate(each, fiber) is not none) {
      expect label == "unused" or label.starts_with("dark, to ")
    } else {
      expect label == "spare" or (fiber.ends_with(".in") and label.starts_with("dark, to "))
    }
  }
}

test "after any repairs, the sheets and the report show what the model does" (
  repairs: List<Repair>,
) {
  building = Building(repairs)
  survey = Survey(listing.parse(building.listing()))
  for id: EnclosureId, enclosure in survey.net.enclosures {
    shown = Reading(sheet.draw(survey, id))
    for part in shown.parts { check_fibers(part) }
    check_marks(building, enclosure.name, shown)
    check_splices(building, enclosure.name, shown)
    check_labels(building, enclosure.name, shown)
  }

  printed = report.describe(survey)
  for name in model.apartments {
    is_lit = building.lit_paths().any(path => path.has("apartment {name}"))
    expect printed.contains("{name}  {if is_lit { "served" } else { "NOT SERVED" }}")
  }
}
