// Traces every apartment, and works out from that what each fiber is used for.
import ./network { ApartmentId, CableId, End, Fiber, Network, Place }
import ./tracing { Trace, reaches_line }

pub type Use =
  | serves(List<ApartmentId>)
  | dark(List<ApartmentId>)    // It leads to these apartments, but not to the incoming line.
  | broken(List<ApartmentId>)  // These apartments' traces stop at it.
  | unused                     // It's spliced, but leads to no apartment.
  | spare

// The trace of one of the fibers that enter an apartment.
pub data Lead { apartment: ApartmentId, trace: Trace }

pub type Survey {
  pub readonly net: Network,
  leads: List<Lead> = [],
  leads_of: Map<ApartmentId, List<Size>> = Map(),
  leads_through: Map<Fiber, List<Size>> = Map(),
  outlets: Set<End> = Set(),
}
  claim every lead in @leads { is_sound(@net, lead) }
  claim every apartment, positions in @leads_of {
    every at in positions { at < @leads.size and @leads[at].apartment == apartment }
  }
  claim every fiber, positions in @leads_through {
    every at in positions { at < @leads.size and passes(@leads[at].trace.path, fiber) }
  }

spec fn joins_to_line(net: Network, path: [End], apartment: ApartmentId) -> Bool {
  reaches_line(net, path) and path[0].place == :apartment(apartment)
}

spec fn is_sound(net: Network, lead: Lead) -> Bool {
  lead.trace.stop != :incoming or joins_to_line(net, lead.trace.path, lead.apartment)
}

// A path through one of a splitter's outputs goes through its input too.
spec fn passes(path: [End], fiber: Fiber) -> Bool {
  any end in path {
    end.fiber == fiber or (end.fiber.group is :outputs(id) and fiber.group == :input(id))
  }
}

pub fn Survey.new(take net: Network) -> Survey {
  var starts = List<(ApartmentId, Fiber)>()
  for id: ApartmentId, apartment in net.apartments {
    for cable in apartment.cables {
      starts += net.fibers(:cable(cable)).map(fiber => (id, fiber))
    }
  }

  var survey = Survey { net }
  for (apartment, fiber) in starts { survey.add_lead(apartment, fiber) }
  survey
}

fn Survey.add_lead(edit self, apartment: ApartmentId, start: Fiber) {
  found = tracing.trace_back(@net, End { fiber: start, place: :apartment(apartment) })
  fibers = fibers_on(found.path)
  @outlets.extend(found.path)
  at = @leads.size
  @leads.push(Lead { apartment, trace: found })
  @leads_of.get_or_insert(apartment, []).push(at)
  for fiber in fibers { @leads_through.get_or_insert(fiber, []).push(at) }
}

fn fibers_on(path: [End]) -> List<Fiber> {
  claim every fiber in result { passes(path, fiber) }

  var fibers = List<Fiber>()
  for end in path {
    fibers.push(end.fiber)
    if end.fiber.group is :outputs(id) { fibers.push(Fiber { group: :input(id), number: 1 }) }
  }

  fibers
}

pub fn Survey.traces(self, apartment: ApartmentId) -> List<Trace> {
  @leads_of[apartment].map(at => @leads[at].trace)
}

// Whether an apartment's light comes to this place by the cable, or would if the path were whole.
pub fn Survey.brings_light(self, cable: CableId, place: Place) -> Bool {
  @net.cables[cable].far_end(place) == :incoming
    or @net.fibers(:cable(cable)).any(fiber => @outlets.has(End { fiber, place }))
}

pub fn Survey.is_served(self, apartment: ApartmentId) -> Bool {
  claim if result {
    any lead in @leads { joins_to_line(@net, lead.trace.path, apartment) }
  }

  @leads_of[apartment].any(at => @leads[at].trace.stop == :incoming)
}

pub fn Survey.use_of(self, end: End) -> Use {
  claim if result is :serves(apartments) {
    every apartment in apartments { @is_served_through(apartment, end.fiber) }
  }

  // Taking a spare never means cutting a splice, here or at the fiber's other end.
  claim if result == :spare {
    not @net.broken.has(end.fiber) and not @net.splices.mates.has(end)
  }

  claim if result == :spare and end.fiber.group is :tube(id, _) {
    every place in [@net.cables[id].from, @net.cables[id].to] {
      not @net.splices.mates.has(End { ..end, place })
    }
  }

  served = @apartments_through(end.fiber, with_line: true)
  if not served.is_empty() { return :serves(served) }

  cut_off = @apartments_through(end.fiber, with_line: false)
  if @net.broken.has(end.fiber) { return :broken(cut_off) }

  // An unspliced fiber into an apartment is a spare. A splitter's input isn't, if someone needs it.
  is_needed_input = end.fiber.group is :input(_) and not cut_off.is_empty()
  if not is_spliced(@net, end) and not is_needed_input { return :spare }
  if cut_off.is_empty() { :unused } else { :dark(cut_off) }
}

spec fn Survey.is_served_through(self, apartment: ApartmentId, fiber: Fiber) -> Bool {
  any lead in @leads {
    joins_to_line(@net, lead.trace.path, apartment) and passes(lead.trace.path, fiber)
  }
}

fn Survey.apartments_through(self, fiber: Fiber, with_line: Bool) -> List<ApartmentId> {
  claim if with_line {
    every apartment in result { @is_served_through(apartment, fiber) }
  }

  positions = @leads_through.get(fiber) else return []
  var apartments = List<ApartmentId>()
  for at in positions {
    lead = @leads[at]

    // An apartment's leads are next to each other, so only the last one can be a repeat.
    if (lead.trace.stop == :incoming) == with_line and apartments.last() != lead.apartment {
      apartments.push(lead.apartment)
    }
  }

  apartments
}

// Whether the fiber has a splice at either of its ends.
fn is_spliced(net: Network, end: End) -> Bool {
  if net.splices.mates.has(end) { return true }
  :tube(id, _) = end.fiber.group else return false
  net.splices.mates.has(End { ..end, place: net.cables[id].far_end(end.place) })
}
