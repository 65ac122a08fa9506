// Routes each band across the tray between the columns, by one vertical lane at most.
// Routes may cross at right angles, but never run along each other.
import ./bands { Band }
import ./layout { Port }
import ./network { Fiber }

// `x` counts lanes from the tray's left edge, and `y` counts half rows.
pub data Corner { x: Int, y: Int }

// One end of a band. Its fibers gather at the port of the middle one.
pub data Terminal { fibers: List<Fiber>, port: Port }

// A route goes from left to right, or downward if it turns back to the side that it came from.
pub data Route { from: Terminal, to: Terminal, corners: List<Corner> = [] }

pub data Tray { routes: List<Route>, width: Int }

pub fn route(bands: [Band], ports: Map<Fiber, Port>) -> Tray {
  all = bands.map(band => unrouted(band, ports))
  var on_left = all.filter(each => each.to.port.side is :left).sorted_by(each => each.drop())
  var on_right = all.filter(each => each.from.port.side is :right).sorted_by(each => each.drop())
  var across =
    all.filter(each => each.from.port.side != each.to.port.side).sorted_by(crossing_order)
  (left_lanes, middle_lanes, right_lanes) = (lanes(on_left), lanes(across), lanes(on_right))

  // From the left: the lanes that turn back, those that cross, one for sidesteps, and the right's.
  middle_start = left_lanes.max() else 0
  sidestep = middle_start + (middle_lanes.max() else 0) + 1
  width = sidestep + (right_lanes.max() else 0) + 1
  for at, edit each in on_left { each.run_by(0, left_lanes[at], 0) }
  for at, edit each in on_right { each.run_by(width, width - right_lanes[at], width) }

  rising_from = Set.of(across.filter(each => each.drop() < 0).map(each => each.from.port.level))
  for at, edit each in across {
    each.run_by(0, middle_start + middle_lanes[at], width)
    if each.drop() > 0 and rising_from.has(each.to.port.level) { each.arrive_from_above(sidestep) }
  }

  Tray { routes: across + on_left + on_right, width }
}

fn unrouted(band: Band, ports: Map<Fiber, Port>) -> Route {
  one = terminal(band.splices.map(splice => splice.one), ports)
  other = terminal(band.splices.map(splice => splice.other), ports)
  is_in_order = if one.port.side == other.port.side {
    one.port.level < other.port.level
  } else {
    one.port.side is :left
  }

  if is_in_order { Route { from: one, to: other } } else { Route { from: other, to: one } }
}

fn terminal(take fibers: List<Fiber>, ports: Map<Fiber, Port>) -> Terminal {
  Terminal { port: ports[fibers[(fibers.size - 1) / 2]], fibers }
}

fn Route.drop(self) -> Int { @to.port.level - @from.port.level }

// In this order, two routes that keep their order from one side to the other don't cross.
fn crossing_order(route: Route) -> (Bool, Int) {
  is_rising = route.drop() < 0
  (is_rising, if is_rising { route.from.port.level } else { -route.from.port.level })
}

// Gives each route the next lane after those of all the earlier routes that share a level with it.
fn lanes(routes: [Route]) -> List<Int> {
  var last_lane_by_level = List<Int>(), chosen = List<Int>()
  for route in routes {
    top = min(route.from.port.level, route.to.port.level)
    bottom = top + route.drop().abs()
    last_lane_by_level.grow_to(bottom + 1, 0)
    var lane = 1
    for level in top..=bottom { lane = max(lane, last_lane_by_level[level] + 1) }
    for level in top..=bottom { last_lane_by_level[level] = lane }
    chosen.push(lane)
  }

  chosen
}

fn Route.run_by(edit self, start_x: Int, lane: Int, end_x: Int) {
  start = Corner { x: start_x, y: 2 * @from.port.level }
  end = Corner { x: end_x, y: 2 * @to.port.level }
  @corners = if start.y == end.y {
    [start, end]
  } else {
    [start, Corner { ..start, x: lane }, Corner { ..end, x: lane }, end]
  }
}

// A rising route leaves from the level that this one ends on, and has a later lane. So this one
// stays half a row above it until it has passed every lane.
fn Route.arrive_from_above(edit self, sidestep: Int) {
  [start, turn, _, end] = @corners else panic("a falling route has two bends")
  above = end.y - 1
  @corners = [
    start,
    turn,
    Corner { ..turn, y: above },
    Corner { x: sidestep, y: above },
    Corner { ..end, x: sidestep },
    end,
  ]
}
