// Follows a fiber back through splices and splitters, toward the incoming line.
import ./network { End, Fiber, Network, Place }

// Why a trace went no further than the last fiber on its path.
pub type Stop =
  | incoming
  | broken
  | unspliced(Place)
  | dead_end(Place)  // The cable ends in an apartment, or nowhere.
  | backwards        // The path enters a splitter by its input.
  | circle

// Each end on the path is the one by which light would leave its fiber, toward the apartment.
pub data Trace { path: List<End>, stop: Stop }

spec fn is_whole_between(net: Network, fiber: Fiber, here: Place, there: Place) -> Bool {
  :tube(id, _) = fiber.group else return false
  cable = net.cables.get(Int(id)) else return false
  not net.broken.has(fiber)
    and ((cable.from == here and cable.to == there) or (cable.from == there and cable.to == here))
}

// Whether light that leaves `source` crosses one splice, and comes out at `end`.
spec fn feeds(net: Network, source: End, end: End) -> Bool {
  entry = net.splices.mates.get(source) else return false
  match end.fiber.group {
    :tube(_, _) => entry.fiber == end.fiber
      and entry.place is :enclosure(_)
      and is_whole_between(net, end.fiber, entry.place, end.place)
    :outputs(id) => entry == End { fiber: Fiber { group: :input(id), number: 1 }, place: end.place }
    :input(_) => false
  }
}

pub spec fn reaches_line(net: Network, path: [End]) -> Bool {
  last = path.last() else return false
  is_whole_between(net, last.fiber, :incoming, last.place)
    and every at in 1..path.size { feeds(net, path[at], path[at - 1]) }
}

// Whether light from the incoming line comes out at this end.
pub spec fn is_lit(net: Network, end: End) -> Bool {
  any path: List<End> { reaches_line(net, path) and path[0] == end }
}

type Upstream = fed_by(End) | stop(Stop)

fn step_back(net: Network, end: End) -> Upstream {
  claim (result == :stop(:incoming)) == is_whole_between(net, end.fiber, :incoming, end.place)
  claim every source: End { (result == :fed_by(source)) == feeds(net, source, end) }

  entry = match end.fiber.group {
    :input(_) => return :stop(:backwards)
    :outputs(id) => End { fiber: Fiber { group: :input(id), number: 1 }, place: end.place }
    :tube(id, _) => {
      if net.broken.has(end.fiber) { return :stop(:broken) }
      place = net.cables[id].far_end(end.place)
      match place {
        :incoming => return :stop(:incoming)
        :apartment(_) | :nowhere => return :stop(:dead_end(place))
        :enclosure(_) => End { fiber: end.fiber, place }
      }
    }
  }

  :fed_by(net.splices.mates.get(entry) else return :stop(:unspliced(entry.place)))
}

pub fn trace_back(net: Network, start: End) -> Trace {
  claim result.path.first() == start
  claim if result.stop == :incoming {
    reaches_line(net, result.path)
  } else {
    is_dark(net, result.path)
  }

  // So if any path from here reaches the line, it's the one that's found.
  claim every other: List<End> {
    if reaches_line(net, other) and other[0] == start {
      result.stop == :incoming and result.path == other
    }
  } by {
    if result.stop == :incoming {
      only_one_path(net, result.path, other)
    } else {
      no_path_is_missed(net, result.path, other)
    }
  }

  // And if nothing but breaks keeps a path from the line, the trace stops at a break.
  claim every other: List<End> {
    if reaches_line(net.mended(), other) and not reaches_line(net, other) and other[0] == start {
      result.stop == :broken
    }
  } by {
    if result.stop == :incoming {
      only_one_path(net.mended(), result.path, other)
    } else if result.stop != :broken {
      no_path_is_missed(net.mended(), result.path, other)
    }
  }

  var path: List<End> = [start], seen = Set.of([start]), end = start
  loop {
    invariant path.first() == start and path.last() == end
    invariant every each in seen { path.has(each) }

    // The path so far is unbroken, and it's the only way for light to get to its start.
    invariant every at in 1..path.size { feeds(net, path[at], path[at - 1]) }
    invariant every at in 0..path.size - 1 { is_fed_only_from(net, path[at], path) }
    invariant every at in 0..path.size - 1 { is_fed_only_from(net.mended(), path[at], path) }

    end = match step_back(net, end) {
      :stop(stop) => return Trace { path, stop }
      :fed_by(source) => source
    }

    if not seen.add(end) { return Trace { path, stop: :circle } }
    path.push(end)
  }
}

pub fn has_light(net: Network, end: End) -> Bool {
  claim result == is_lit(net, end)

  trace_back(net, end).stop == :incoming
}

spec fn is_fed_only_from(net: Network, end: End, ends: [End]) -> Bool {
  not is_whole_between(net, end.fiber, :incoming, end.place) and every source: End {
    if feeds(net, source, end) { ends.has(source) }
  }
}

// No light can come to these ends, except from one another.
pub spec fn is_dark(net: Network, ends: [End]) -> Bool {
  every end in ends { is_fed_only_from(net, end, ends) }
}

// So when a trace stops short, no other path from its start reaches the incoming line either.
pub proof fn no_path_is_missed(net: Network, dark: [End], path: [End]) {
  require is_dark(net, dark) and path.size > 0 and dark.has(path[0])

  claim not reaches_line(net, path)

  if path.size > 1 and feeds(net, path[1], path[0]) { no_path_is_missed(net, dark, path[1..]) }
}

// Light can get to an end in only one way, since an end has only one splice.
proof fn only_one_path(net: Network, one: [End], other: [End]) {
  require reaches_line(net, one) and reaches_line(net, other) and one[0] == other[0]

  claim one == other

  if one.size > 1 and other.size > 1 { only_one_path(net, one[1..], other[1..]) }
}
