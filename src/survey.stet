// Works out from the apartments' traces what each fiber is used for.
import ./leads {
  Lead, has_every_mended_path, has_every_path, index_by_apartment, index_by_fiber,
  is_index_by_apartment, is_index_by_fiber, is_sound, joins_to_line, passes, trace_apartments,
  trace_past_breaks,
}
import ./network { ApartmentId, CableId, End, Fiber, Network, Place }
import ./tracing { Trace, is_lit }

pub type Use =
  | serves(List<ApartmentId>)
  | dark(List<ApartmentId>)     // It leads to these apartments, but not to the incoming line.
  | broken(List<ApartmentId>)   // These apartments' traces stop at it.
  | cut_off(List<ApartmentId>)  // It would be unused, but leads to these apartments past a break.
  | unused                      // It or its splitter is spliced, but leads to no apartment.
  | spare

pub type Survey {
  pub readonly net: Network,
  leads: List<Lead>,
  leads_of: Map<ApartmentId, List<Size>>,
  leads_through: Map<Fiber, List<Size>>,
  outlets: Set<End>,
  // The leads that stop at a break, as they'll be once every break is mended.
  mended_leads: List<Lead>,
  mended_leads_through: Map<Fiber, List<Size>>,
}
  claim every lead in @leads { is_sound(@net, lead) }
  claim has_every_path(@net, @leads)
  claim is_index_by_apartment(@leads_of, @leads)
  claim is_index_by_fiber(@leads_through, @leads)
  claim has_every_mended_path(@net, @mended_leads)
  claim is_index_by_fiber(@mended_leads_through, @mended_leads)

pub fn Survey.new(take net: Network) -> Survey {
  claim identical(result.net, old net)

  leads = trace_apartments(net)
  mended_leads = trace_past_breaks(net, leads)
  var outlets = Set<End>()
  for lead in leads { outlets.extend(lead.trace.path) }
  Survey {
    leads_of: index_by_apartment(leads),
    leads_through: index_by_fiber(leads),
    mended_leads_through: index_by_fiber(mended_leads),
    net,
    leads,
    outlets,
    mended_leads,
  }
}

pub fn Survey.traces(self, apartment: ApartmentId) -> List<Trace> {
  @leads_of[apartment].map(at => @leads[at].trace)
}

pub fn Survey.paths_to_line(self, apartment: ApartmentId) -> List<List<End>> {
  claim every path: List<End> { result.has(path) == joins_to_line(@net, path, apartment) }

  @leads_of[apartment]
    .filter(at => @leads[at].trace.stop == :incoming)
    .map(at => @leads[at].trace.path)
}

// Whether more of the cable's fibers bring light to this place than take it away. If that's a tie,
// as in a dark cable, it's whether an apartment's light would come by it if the path were whole.
pub fn Survey.brings_light(self, cable: CableId, place: Place) -> Bool {
  // Where a cable's light all goes one way, no dark fiber can make it read the other way.
  spec far = @net.cables[cable].far_end(place)
  claim if gives_light(@net, cable, place) and not gives_light(@net, cable, far) { result }
  claim if gives_light(@net, cable, far) and not gives_light(@net, cable, place) {
    result == (far == :incoming)
  }

  claim if far is :apartment(_) { not result }

  there = @net.cables[cable].far_end(place)
  if there == :incoming { return true }
  (coming, going) = (count_lit(@net, cable, place), count_lit(@net, cable, there))
  if coming != going { return coming > going }
  there is not :apartment(_)
    and @net.fibers(:cable(cable)).any(fiber => @outlets.has(End { fiber, place }))
}

fn count_lit(net: Network, cable: CableId, place: Place) -> Size {
  claim (result > 0) == gives_light(net, cable, place)

  net.fibers(:cable(cable)).count(fiber => tracing.has_light(net, End { fiber, place }))
}

spec fn gives_light(net: Network, cable: CableId, place: Place) -> Bool {
  any fiber: Fiber {
    net.is_in_cable(fiber, cable) and is_lit(net, End { fiber, place })
  }
}

pub fn Survey.is_served(self, apartment: ApartmentId) -> Bool {
  claim result == any path: List<End> { joins_to_line(@net, path, apartment) }

  @leads_of[apartment].any(at => @leads[at].trace.stop == :incoming)
}

pub fn Survey.use_of(self, end: End) -> Use {
  // A fiber serves just the apartments whose paths it's on, so one that's in use is never a spare.
  claim every apartment: ApartmentId {
    (result is :serves(apartments) and apartments.has(apartment))
      == is_served_through(@net, apartment, end.fiber)
  }

  claim result is not :serves([])

  // Nor does a fiber look free to take if it will serve someone once every break is mended.
  claim every apartment: ApartmentId {
    if is_served_through(@net.mended(), apartment, end.fiber) and is_in_its_place(@net, end) {
      result is not :unused | :spare and if result is :cut_off(named) { named.has(apartment) }
    }
  } by {
    mending_needs_no_loose_fiber(@net, apartment, end)
  }

  // Taking a spare never means cutting a splice, here or at the fiber's other end.
  claim if result == :spare {
    not @net.broken.has(end.fiber) and not @net.splices.mates.has(end)
  }

  claim if result == :spare and end.fiber.group is :tube(id, _) {
    every place in [@net.cables[id].from, @net.cables[id].to] {
      not @net.splices.mates.has(End { ..end, place })
    }
  }

  // Light that's put into a spare input goes no further than its splitter.
  claim if result == :spare and end.fiber.group is :input(id) {
    every leg: Fiber {
      if @net.is_in_part(leg, :splitter(id)) {
        not @net.splices.mates.has(End { ..end, fiber: leg })
      }
    }
  }

  // A fiber that connects to nothing is a spare, unless it's lit.
  claim if result is not :serves(_) and connects_to_nothing(@net, end) { result == :spare }

  claim if result is not :serves(_) { (result is :broken(_)) == @net.broken.has(end.fiber) }

  served = @apartments_through(end.fiber, with_line: true)
  if not served.is_empty() { return :serves(served) }

  in_the_dark = @apartments_through(end.fiber, with_line: false)
  if @net.broken.has(end.fiber) { return :broken(in_the_dark) }

  // An unspliced fiber into an apartment is a spare too, though a trace starts from it.
  if not is_spliced(@net, end) { return :spare }
  if not in_the_dark.is_empty() { return :dark(in_the_dark) }

  past_breaks = @apartments_past_breaks(end.fiber)
  if past_breaks.is_empty() { :unused } else { :cut_off(past_breaks) }
}

spec fn connects_to_nothing(net: Network, end: End) -> Bool {
  not net.broken.has(end.fiber) and every spliced, _ in net.splices.mates {
    spliced.fiber != end.fiber
      and if end.fiber.group is :input(id) { spliced.fiber.group.part() != :splitter(id) }
  }
}

// A splitter's legs are all in one enclosure, so that's the only place to ask about one.
spec fn is_in_its_place(net: Network, end: End) -> Bool {
  end.fiber.group is :tube(_, _) or every spliced, _ in net.splices.mates {
    if spliced.fiber == end.fiber { spliced.place == end.place }
  }
}

spec fn is_served_through(net: Network, apartment: ApartmentId, fiber: Fiber) -> Bool {
  any path: List<End> { joins_to_line(net, path, apartment) and passes(path, fiber) }
}

proof fn mending_needs_no_loose_fiber(net: Network, apartment: ApartmentId, end: End) {
  claim if is_served_through(net.mended(), apartment, end.fiber) and is_in_its_place(net, end) {
    is_served_through(net, apartment, end.fiber)
      or net.broken.has(end.fiber)
      or has_splice(net, end)
  }

  prove every path: List<End> {
    if joins_to_line(net.mended(), path, apartment)
        and passes(path, end.fiber)
        and is_in_its_place(net, end) {
      joins_to_line(net, path, apartment) or net.broken.has(end.fiber) or has_splice(net, end)
    }
  } by {
    if path.size > 1 { long_path_is_spliced(net.mended(), path, end) }
  }
}

spec fn has_splice(net: Network, end: End) -> Bool {
  :tube(id, _) = end.fiber.group else return net.splices.mates.has(end)
  cable = net.cables.get(Int(id)) else return false
  net.splices.mates.has(End { ..end, place: cable.from })
    or net.splices.mates.has(End { ..end, place: cable.to })
}

proof fn long_path_is_spliced(net: Network, path: [End], end: End) {
  require tracing.reaches_line(net, path) and path.size > 1 and path[0].fiber.group is :tube(_, _)
  require passes(path, end.fiber) and is_in_its_place(net, end)

  claim has_splice(net, end)
}

fn Survey.apartments_through(self, fiber: Fiber, with_line: Bool) -> List<ApartmentId> {
  claim if with_line {
    every apartment: ApartmentId {
      result.has(apartment) == is_served_through(@net, apartment, fiber)
    }
  }

  positions = @leads_through.get(fiber) else return []
  var apartments = List<ApartmentId>()
  for step, at in positions {
    invariant if with_line {
      every apartment in apartments { is_served_through(@net, apartment, fiber) }
    }

    invariant if with_line {
      every done in positions[..step] {
        @leads[done].trace.stop != :incoming or apartments.has(@leads[done].apartment)
      }
    }

    lead = @leads[at]

    // An apartment's leads are next to each other, so only the last one can be a repeat.
    if (lead.trace.stop == :incoming) == with_line and apartments.last() != lead.apartment {
      apartments.push(lead.apartment)
    }
  }

  apartments
}

fn Survey.apartments_past_breaks(self, fiber: Fiber) -> List<ApartmentId> {
  claim every apartment: ApartmentId {
    if is_served_through(@net.mended(), apartment, fiber) {
      is_served_through(@net, apartment, fiber) or result.has(apartment)
    }
  }

  positions = @mended_leads_through.get(fiber) else return []
  var apartments = positions.map(at => @mended_leads[at].apartment)
  apartments.dedup()
  apartments
}

// Whether the fiber has a splice at either end. An input's far ends are its splitter's outputs.
fn is_spliced(net: Network, end: End) -> Bool {
  mates = net.splices.mates
  mates.has(end) or match end.fiber.group {
    :tube(id, _) => mates.has(End { ..end, place: net.cables[id].far_end(end.place) })
    :input(id) => net.fibers(:splitter(id)).any(fiber => mates.has(End { ..end, fiber }))
    :outputs(_) => false
  }
}
