import ./helpers { Run, box_with, first_enclosure, tangled_box }
import ./network { Network }
import ./survey { Survey }

fn tray_of(net: Network) -> Tray {
  folded = bands.in_enclosure(net, first_enclosure(net))
  route(folded, layout.arrange(Survey(net), first_enclosure(net), folded).ports())
}

// Every point of the grid that a route passes.
fn Route.points(self) -> List<Corner> {
  var points: List<Corner> = [@corners[0]], at = @corners[0]
  for next in @corners {
    expect at.x == next.x or at.y == next.y
    while at != next {
      at = Corner { x: at.x + (next.x - at.x).sign(), y: at.y + (next.y - at.y).sign() }
      points.push(at)
    }
  }

  points
}

// Routes that ran along each other would share a corner of one of them, which this rules out.
fn count_clean_crossings(tray: Tray) -> Int {
  var count = 0
  for at, one in tray.routes {
    for other in tray.routes[..at] {
      for point in Set.of(one.points()).intersection(Set.of(other.points())) {
        expect not one.corners.has(point) and not other.corners.has(point)
        count += 1
      }
    }
  }

  count
}

test "a swapped pair crosses once" {
  expect count_clean_crossings(tray_of(box_with("splice street.1.1-2 to a.1.2-1"))) == 1
  expect count_clean_crossings(tray_of(box_with("splice street.1.1-3 to a.1.3-1"))) == 3
}

test "routes that keep their order, or nest, don't cross" {
  lines = each(
    "splice street.1.1-4 to street.2.4-1",
    "splice street.1.1 to a.1.2; splice street.1.2 to a.1.4; splice street.1.3 to b.1.1",
    "splice S.1 to a.1.1; splice S.3 to a.1.2; splice T.1 to b.1.1",
  )
  expect count_clean_crossings(tray_of(box_with(lines))) == 0
}

test "in any tangle, routes end at their ports and meet only by crossing" (runs: List<Run>) {
  tray = tray_of(tangled_box(runs))
  _ = count_clean_crossings(tray)
  for found in tray.routes {
    for (corner, end) in [(found.corners.first(), found.from), (found.corners.last(), found.to)] {
      x = if end.port.side is :left { 0 } else { tray.width }
      expect corner == Corner { x, y: 2 * end.port.level }
    }
  }
}
