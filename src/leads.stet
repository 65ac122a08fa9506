// Traces each fiber that enters an apartment, and indexes the traces by apartment and by fiber.
import ./network { ApartmentId, CableId, End, Fiber, Network, Place }
import ./tracing { Trace, reaches_line }

// The trace of one of the fibers that enter an apartment.
pub data Lead { apartment: ApartmentId, trace: Trace }

// Whether this is the end of a cable's fiber in the apartment.
spec fn enters(net: Network, end: End, apartment: ApartmentId) -> Bool {
  :tube(id, _) = end.fiber.group else return false
  cable = net.cables.get(Int(id)) else return false
  end.place == :apartment(apartment)
    and (cable.from == end.place or cable.to == end.place)
    and net.is_in_cable(end.fiber, id)
}

pub spec fn joins_to_line(net: Network, path: [End], apartment: ApartmentId) -> Bool {
  reaches_line(net, path) and enters(net, path[0], apartment)
}

pub spec fn is_sound(net: Network, lead: Lead) -> Bool {
  lead.trace.stop != :incoming or joins_to_line(net, lead.trace.path, lead.apartment)
}

spec fn follows(lead: Lead, path: [End], apartment: ApartmentId) -> Bool {
  lead.apartment == apartment and lead.trace.stop == :incoming and lead.trace.path == path
}

pub spec fn has_every_path(net: Network, leads: [Lead]) -> Bool {
  every apartment: ApartmentId {
    every path: List<End> {
      if joins_to_line(net, path, apartment) {
        any lead in leads { follows(lead, path, apartment) }
      }
    }
  }
}

spec fn stops_at_break(lead: Lead, start: End) -> Bool {
  lead.trace.stop == :broken and lead.trace.path.first() == start
}

pub spec fn stops_on_every_broken_path(net: Network, leads: [Lead]) -> Bool {
  every apartment: ApartmentId {
    every path: List<End> {
      if joins_to_line(net.mended(), path, apartment) and not joins_to_line(net, path, apartment) {
        any lead in leads {
          lead.apartment == apartment and stops_at_break(lead, path[0])
        }
      }
    }
  }
}

// A path through one of a splitter's outputs goes through its input too.
pub spec fn passes(path: [End], fiber: Fiber) -> Bool {
  any end in path {
    end.fiber == fiber
      or (end.fiber.group is :outputs(id) and fiber == Fiber { group: :input(id), number: 1 })
  }
}

// An apartment's leads come together, in the order of its cables and their fibers.
pub fn trace_apartments(net: Network) -> List<Lead> {
  claim every lead in result { is_sound(net, lead) }
  claim has_every_path(net, result)
  claim stops_on_every_broken_path(net, result)

  var leads = List<Lead>()
  starts = ends_in_apartments(net).sorted_by(start => start.0)
  for at, (apartment, start) in starts {
    invariant leads.size == at
    invariant every done in 0..at {
      every path: List<End> {
        if reaches_line(net, path) and path[0] == starts[done].1 {
          follows(leads[done], path, starts[done].0)
        }
      }
    }

    invariant every done in 0..at {
      every path: List<End> {
        if reaches_line(net.mended(), path)
            and not reaches_line(net, path)
            and path[0] == starts[done].1 {
          leads[done].apartment == starts[done].0 and stops_at_break(leads[done], path[0])
        }
      }
    }

    leads.push(Lead { apartment, trace: tracing.trace_back(net, start) })
  }

  leads
}

// Whether these leads follow each path that mending the breaks would make whole.
pub spec fn has_every_mended_path(net: Network, leads: [Lead]) -> Bool {
  every apartment: ApartmentId {
    every path: List<End> {
      if joins_to_line(net.mended(), path, apartment) and not joins_to_line(net, path, apartment) {
        any lead in leads { follows(lead, path, apartment) }
      }
    }
  }
}

// Traces again, as if no fiber were broken, the leads that stop at a break. The others wouldn't
// change.
pub fn trace_past_breaks(net: Network, leads: [Lead]) -> List<Lead> {
  claim if stops_on_every_broken_path(net, leads) { has_every_mended_path(net, result) }

  mended = net.mended()
  var retraced = List<Lead>()
  for at, lead in leads {
    invariant every done in leads[..at] {
      every path: List<End> {
        if reaches_line(mended, path) and stops_at_break(done, path[0]) {
          any each in retraced { follows(each, path, done.apartment) }
        }
      }
    }

    if lead.trace.stop == :broken {
      retraced.push(Lead {
        apartment: lead.apartment,
        trace: tracing.trace_back(mended, lead.trace.path[0]),
      })
    }
  }

  retraced
}

fn ends_in_apartments(net: Network) -> List<(ApartmentId, End)> {
  claim every (apartment, end) in result { enters(net, end, apartment) }
  claim every apartment: ApartmentId {
    every end: End {
      if enters(net, end, apartment) { result.has((apartment, end)) }
    }
  }

  var ends = List<(ApartmentId, End)>()
  for id: CableId, cable in net.cables {
    invariant every apartment: ApartmentId {
      every end: End {
        if enters(net, end, apartment) and end.fiber.group is :tube(done, _) and Int(done) < id {
          ends.has((apartment, end))
        }
      }
    }

    ends += ends_in_apartment(net, id, cable.from) + ends_in_apartment(net, id, cable.to)
  }

  ends
}

fn ends_in_apartment(net: Network, cable: CableId, place: Place) -> List<(ApartmentId, End)> {
  claim every (apartment, end) in result {
    place == :apartment(apartment) and end.place == place and net.is_in_cable(end.fiber, cable)
  }

  claim if place is :apartment(apartment) {
    every fiber: Fiber {
      if net.is_in_cable(fiber, cable) { result.has((apartment, End { fiber, place })) }
    }
  }

  :apartment(apartment) = place else return []
  net.fibers(:cable(cable)).map(fiber => (apartment, End { fiber, place }))
}

pub spec fn is_index_by_apartment(index: Map<ApartmentId, List<Size>>, leads: [Lead]) -> Bool {
  every apartment, positions in index {
    every at in positions { at < leads.size and leads[at].apartment == apartment }
  }
    and every at, lead in leads {
      index.get(lead.apartment) is some(positions) and positions.has(at)
    }
}

pub fn index_by_apartment(leads: [Lead]) -> Map<ApartmentId, List<Size>> {
  claim is_index_by_apartment(result, leads)

  var index = Map<ApartmentId, List<Size>>()
  for at, lead in leads {
    invariant is_index_by_apartment(index, leads[..at])

    index.get_or_insert(lead.apartment, []).push(at)
  }

  index
}

pub spec fn is_index_by_fiber(index: Map<Fiber, List<Size>>, leads: [Lead]) -> Bool {
  lists_only_passing(index, leads) and lists_all_passing(index, leads)
}

spec fn lists_only_passing(index: Map<Fiber, List<Size>>, leads: [Lead]) -> Bool {
  every fiber, positions in index {
    every at in positions { at < leads.size and passes(leads[at].trace.path, fiber) }
  }
}

spec fn lists_all_passing(index: Map<Fiber, List<Size>>, leads: [Lead]) -> Bool {
  every at, lead in leads {
    every fiber: Fiber {
      if passes(lead.trace.path, fiber) { lists(index, fiber, at) }
    }
  }
}

spec fn lists(index: Map<Fiber, List<Size>>, fiber: Fiber, at: Int) -> Bool {
  index.get(fiber) is some(positions) and any each in positions { each == at }
}

pub fn index_by_fiber(leads: [Lead]) -> Map<Fiber, List<Size>> {
  claim is_index_by_fiber(result, leads)

  var index = Map<Fiber, List<Size>>()
  for at, lead in leads {
    invariant lists_only_passing(index, leads) and lists_all_passing(index, leads[..at])

    fibers = fibers_on(lead.trace.path)
    for step, fiber in fibers {
      invariant lists_only_passing(index, leads) and lists_all_passing(index, leads[..at])
      invariant every done in fibers[..step] { lists(index, done, at) }

      index.get_or_insert(fiber, []).push(at)
    }
  }

  index
}

fn fibers_on(path: [End]) -> List<Fiber> {
  claim every fiber: Fiber { result.has(fiber) == passes(path, fiber) }

  var fibers = List<Fiber>()
  for end in path {
    fibers.push(end.fiber)
    if end.fiber.group is :outputs(id) { fibers.push(Fiber { group: :input(id), number: 1 }) }
  }

  fibers
}
