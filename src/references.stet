// How fibers are named, in a listing and in messages: riser.blue.3, riser.2.1-4, S1.in and S1.5.
import ./colors
import ./network { CableId, Fiber, Group, Network, Place, SplitterId }
import ./sections { Line }

pub fn fiber_name(net: Network, fiber: Fiber) -> Text {
  match fiber.group {
    :tube(id, tube) => {
      cable = net.cables[id]
      color = cable.tubes[tube].color
      is_unique = cable.tubes.count(each => each.color == color) == 1
      tube_name = if is_unique { "{color.name}" } else { "{tube + 1}" }
      "{cable.name}.{tube_name}.{fiber.number}"
    }
    :input(id) => "{net.splitters[id].name}.in"
    :outputs(id) => "{net.splitters[id].name}.{fiber.number}"
  }
}

pub fn place_name(net: Network, place: Place) -> Text {
  match place {
    :incoming => "the incoming line"
    :enclosure(id) => net.enclosures[id].name
    :apartment(id) => "apartment {net.apartments[id].name}"
    :nowhere => "nowhere"
  }
}

// `tube` is a color or a number, and `fibers` is a color, a number or a range.
pub fn cable_fibers(net: Network, line: Line, id: CableId, tube: Str, fibers: Str) -> List<Fiber> {
  cable = net.cables[id]
  tube_at = if colors.parse_color(tube) is some(color) {
    only_match(line, cable.tubes.map(each => each.color == color), cable.name, "{tube} tube")
  } else {
    number_up_to(line, tube, cable.tubes.size, "tube") - 1
  }

  group = Group.tube(id, tube_at)
  coat = colors.parse_coat(fibers) else return numbered(net, line, group, fibers)
  has_coat = cable.tubes[tube_at].coats.map(each => each == coat)
  [Fiber { group, number: only_match(line, has_coat, "{cable.name}.{tube}", "{fibers} fiber") + 1 }]
}

// `legs` is "in", an output's number or a range.
pub fn splitter_fibers(net: Network, line: Line, id: SplitterId, legs: Str) -> List<Fiber> {
  if legs == "in" { return [Fiber { group: :input(id), number: 1 }] }
  numbered(net, line, :outputs(id), legs)
}

fn only_match(line: Line, matches: [Bool], owner: Str, what: Str) -> Size {
  if matches.count(is_match => is_match) > 1 {
    fail line.mistake("{owner} has more than one {what}, so give its number")
  }

  matches.find(true) else fail line.mistake("{owner} has no {what}")
}

// A range may count down, as 4-1 does.
fn numbered(net: Network, line: Line, group: Group, range: Str) -> List<Fiber> {
  (start, end) = range.cut('-')
  noun = if group is :outputs(_) { "output" } else { "fiber" }
  first = number_up_to(line, start, net.fiber_count(group), noun)
  last = number_up_to(line, end else start, net.fiber_count(group), noun)
  step = (last - first).sign()
  List.filled_by((last - first).abs() + 1, at => Fiber { group, number: first + at * step })
}

fn number_up_to(line: Line, word: Str, count: Int, noun: Str) -> Int {
  if word.to_int() is some(number) and 1 <= number <= count { return number }
  fail line.mistake("there's no {noun} \"{word}\": they're numbered from 1 to {count}")
}
