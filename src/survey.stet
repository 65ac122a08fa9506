// Traces every apartment, and works out from that what each fiber is used for.
import ./network { ApartmentId, CableId, End, Fiber, Network, Place }
import ./tracing { Trace, reaches_line }

pub type Use =
  | serves(List<ApartmentId>)
  | dark(List<ApartmentId>)    // It leads to these apartments, but not to the incoming line.
  | broken(List<ApartmentId>)  // These apartments' traces stop at it.
  | unused                     // It's spliced, but leads to no apartment.
  | spare

// The trace of one of the fibers that enter an apartment.
pub data Lead { apartment: ApartmentId, trace: Trace }

pub type Survey {
  pub readonly net: Network,
  leads: List<Lead>,
  leads_of: Map<ApartmentId, List<Size>>,
  leads_through: Map<Fiber, List<Size>>,
  outlets: Set<End>,
}
  claim every lead in @leads { is_sound(@net, lead) }
  claim has_every_path(@net, @leads)
  claim is_index_by_apartment(@leads_of, @leads)
  claim is_index_by_fiber(@leads_through, @leads)

// Whether this is the end of a cable's fiber in the apartment.
spec fn enters(net: Network, end: End, apartment: ApartmentId) -> Bool {
  :tube(id, _) = end.fiber.group else return false
  cable = net.cables.get(Int(id)) else return false
  end.place == :apartment(apartment)
    and (cable.from == end.place or cable.to == end.place)
    and net.is_in_cable(end.fiber, id)
}

spec fn joins_to_line(net: Network, path: [End], apartment: ApartmentId) -> Bool {
  reaches_line(net, path) and enters(net, path[0], apartment)
}

spec fn is_sound(net: Network, lead: Lead) -> Bool {
  lead.trace.stop != :incoming or joins_to_line(net, lead.trace.path, lead.apartment)
}

spec fn follows(lead: Lead, path: [End], apartment: ApartmentId) -> Bool {
  lead.apartment == apartment and lead.trace.stop == :incoming and lead.trace.path == path
}

spec fn has_every_path(net: Network, leads: [Lead]) -> Bool {
  every apartment: ApartmentId {
    every path: List<End> {
      if joins_to_line(net, path, apartment) {
        any lead in leads { follows(lead, path, apartment) }
      }
    }
  }
}

// A path through one of a splitter's outputs goes through its input too.
spec fn passes(path: [End], fiber: Fiber) -> Bool {
  any end in path {
    end.fiber == fiber
      or (end.fiber.group is :outputs(id) and fiber == Fiber { group: :input(id), number: 1 })
  }
}

pub fn Survey.new(take net: Network) -> Survey {
  claim identical(result.net, old net)

  leads = trace_apartments(net)
  var outlets = Set<End>()
  for lead in leads { outlets.extend(lead.trace.path) }
  Survey {
    leads_of: index_by_apartment(leads),
    leads_through: index_by_fiber(leads),
    net,
    leads,
    outlets,
  }
}

fn trace_apartments(net: Network) -> List<Lead> {
  claim every lead in result { is_sound(net, lead) }
  claim has_every_path(net, result)

  var leads = List<Lead>()
  starts = ends_in_apartments(net).sorted_by(start => start.0)
  for at, (apartment, start) in starts {
    invariant leads.size == at
    invariant every done in 0..at {
      every path: List<End> {
        if reaches_line(net, path) and path[0] == starts[done].1 {
          follows(leads[done], path, starts[done].0)
        }
      }
    }

    leads.push(Lead { apartment, trace: tracing.trace_back(net, start) })
  }

  leads
}

fn ends_in_apartments(net: Network) -> List<(ApartmentId, End)> {
  claim every (apartment, end) in result { enters(net, end, apartment) }
  claim every apartment: ApartmentId {
    every end: End {
      if enters(net, end, apartment) { result.has((apartment, end)) }
    }
  }

  var ends = List<(ApartmentId, End)>()
  for id: CableId, cable in net.cables {
    invariant every apartment: ApartmentId {
      every end: End {
        if enters(net, end, apartment) and end.fiber.group is :tube(done, _) and Int(done) < id {
          ends.has((apartment, end))
        }
      }
    }

    ends += ends_in_apartment(net, id, cable.from) + ends_in_apartment(net, id, cable.to)
  }

  ends
}

fn ends_in_apartment(net: Network, cable: CableId, place: Place) -> List<(ApartmentId, End)> {
  claim every (apartment, end) in result {
    place == :apartment(apartment) and end.place == place and net.is_in_cable(end.fiber, cable)
  }

  claim if place is :apartment(apartment) {
    every fiber: Fiber {
      if net.is_in_cable(fiber, cable) { result.has((apartment, End { fiber, place })) }
    }
  }

  :apartment(apartment) = place else return []
  net.fibers(:cable(cable)).map(fiber => (apartment, End { fiber, place }))
}

spec fn is_index_by_apartment(index: Map<ApartmentId, List<Size>>, leads: [Lead]) -> Bool {
  every apartment, positions in index {
    every at in positions { at < leads.size and leads[at].apartment == apartment }
  }
    and every at, lead in leads {
      index.get(lead.apartment) is some(positions) and positions.has(at)
    }
}

fn index_by_apartment(leads: [Lead]) -> Map<ApartmentId, List<Size>> {
  claim is_index_by_apartment(result, leads)

  var index = Map<ApartmentId, List<Size>>()
  for at, lead in leads {
    invariant is_index_by_apartment(index, leads[..at])

    index.get_or_insert(lead.apartment, []).push(at)
  }

  index
}

spec fn is_index_by_fiber(index: Map<Fiber, List<Size>>, leads: [Lead]) -> Bool {
  lists_only_passing(index, leads) and lists_all_passing(index, leads)
}

spec fn lists_only_passing(index: Map<Fiber, List<Size>>, leads: [Lead]) -> Bool {
  every fiber, positions in index {
    every at in positions { at < leads.size and passes(leads[at].trace.path, fiber) }
  }
}

spec fn lists_all_passing(index: Map<Fiber, List<Size>>, leads: [Lead]) -> Bool {
  every at, lead in leads {
    every fiber: Fiber {
      if passes(lead.trace.path, fiber) { lists(index, fiber, at) }
    }
  }
}

spec fn lists(index: Map<Fiber, List<Size>>, fiber: Fiber, at: Int) -> Bool {
  index.get(fiber) is some(positions) and any each in positions { each == at }
}

fn index_by_fiber(leads: [Lead]) -> Map<Fiber, List<Size>> {
  claim is_index_by_fiber(result, leads)

  var index = Map<Fiber, List<Size>>()
  for at, lead in leads {
    invariant lists_only_passing(index, leads) and lists_all_passing(index, leads[..at])

    fibers = fibers_on(lead.trace.path)
    for step, fiber in fibers {
      invariant lists_only_passing(index, leads) and lists_all_passing(index, leads[..at])
      invariant every done in fibers[..step] { lists(index, done, at) }

      index.get_or_insert(fiber, []).push(at)
    }
  }

  index
}

fn fibers_on(path: [End]) -> List<Fiber> {
  claim every fiber: Fiber { result.has(fiber) == passes(path, fiber) }

  var fibers = List<Fiber>()
  for end in path {
    fibers.push(end.fiber)
    if end.fiber.group is :outputs(id) { fibers.push(Fiber { group: :input(id), number: 1 }) }
  }

  fibers
}

pub fn Survey.traces(self, apartment: ApartmentId) -> List<Trace> {
  @leads_of[apartment].map(at => @leads[at].trace)
}

// Whether an apartment's light comes to this place by the cable, or would if the path were whole.
pub fn Survey.brings_light(self, cable: CableId, place: Place) -> Bool {
  @net.cables[cable].far_end(place) == :incoming
    or @net.fibers(:cable(cable)).any(fiber => @outlets.has(End { fiber, place }))
}

pub fn Survey.is_served(self, apartment: ApartmentId) -> Bool {
  claim result == any path: List<End> { joins_to_line(@net, path, apartment) }

  @leads_of[apartment].any(at => @leads[at].trace.stop == :incoming)
}

pub fn Survey.use_of(self, end: End) -> Use {
  // A fiber serves just the apartments whose paths it's on. If there are any, it's marked no other
  // way.
  claim every apartment: ApartmentId {
    (result is :serves(apartments) and apartments.has(apartment))
      == is_served_through(@net, apartment, end.fiber)
  }

  claim result is not :serves([])

  // Taking a spare never means cutting a splice, here or at the fiber's other end.
  claim if result == :spare {
    not @net.broken.has(end.fiber) and not @net.splices.mates.has(end)
  }

  claim if result == :spare and end.fiber.group is :tube(id, _) {
    every place in [@net.cables[id].from, @net.cables[id].to] {
      not @net.splices.mates.has(End { ..end, place })
    }
  }

  // A tube's fiber or a splitter's output that connects to nothing is a spare, unless it's lit.
  claim if result is not :serves(_)
      and end.fiber.group is not :input(_)
      and connects_to_nothing(@net, end) {
    result == :spare
  }

  claim if result is not :serves(_) { (result is :broken(_)) == @net.broken.has(end.fiber) }

  served = @apartments_through(end.fiber, with_line: true)
  if not served.is_empty() { return :serves(served) }

  cut_off = @apartments_through(end.fiber, with_line: false)
  if @net.broken.has(end.fiber) { return :broken(cut_off) }

  // An unspliced fiber into an apartment is a spare. A splitter's input isn't, if someone needs it.
  is_needed_input = end.fiber.group is :input(_) and not cut_off.is_empty()
  if not is_spliced(@net, end) and not is_needed_input { return :spare }
  if cut_off.is_empty() { :unused } else { :dark(cut_off) }
}

spec fn connects_to_nothing(net: Network, end: End) -> Bool {
  not net.broken.has(end.fiber)
    and every spliced, _ in net.splices.mates { spliced.fiber != end.fiber }
}

spec fn is_served_through(net: Network, apartment: ApartmentId, fiber: Fiber) -> Bool {
  any path: List<End> { joins_to_line(net, path, apartment) and passes(path, fiber) }
}

fn Survey.apartments_through(self, fiber: Fiber, with_line: Bool) -> List<ApartmentId> {
  claim if with_line {
    every apartment: ApartmentId {
      result.has(apartment) == is_served_through(@net, apartment, fiber)
    }
  }

  positions = @leads_through.get(fiber) else return []
  var apartments = List<ApartmentId>()
  for step, at in positions {
    invariant if with_line {
      every apartment in apartments { is_served_through(@net, apartment, fiber) }
    }

    invariant if with_line {
      every done in positions[..step] {
        @leads[done].trace.stop != :incoming or apartments.has(@leads[done].apartment)
      }
    }

    lead = @leads[at]

    // An apartment's leads are next to each other, so only the last one can be a repeat.
    if (lead.trace.stop == :incoming) == with_line and apartments.last() != lead.apartment {
      apartments.push(lead.apartment)
    }
  }

  apartments
}

// Whether the fiber has a splice at either of its ends.
fn is_spliced(net: Network, end: End) -> Bool {
  if net.splices.mates.has(end) { return true }
  :tube(id, _) = end.fiber.group else return false
  net.splices.mates.has(End { ..end, place: net.cables[id].far_end(end.place) })
}
