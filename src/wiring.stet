// The network with its fibers and their ends numbered. A plan follows the light again after every
// repair, which would be too slow with the network's own maps.
import big { Nat }
import ./network { ApartmentId, CableId, EnclosureId, End, Fiber, Network, Place, SplitterId }

pub type FiberId = index of Wiring.fibers

// A tip is a fiber's end. Within a place, they're numbered in the order that a plan prefers: cables
// before splitters, each as listed, and then by tube and number.
pub type TipId = index of Wiring.tips

pub type Kind = cable(far: TipId) | input(outputs: List<TipId>) | output(input: TipId)

pub data Tip { fiber: FiberId, place: Place, kind: Kind, mate: TipId? = none }

// A cable or a splitter that could bring light into an enclosure, and the tips where it would.
pub data Inlet { origin: Origin, tips: List<TipId> }
pub type Origin = line | enclosure(EnclosureId) | splitter(input: TipId)

pub type Wiring {
  pub readonly fibers: List<Fiber> = [],
  pub readonly is_broken: SideTable<FiberId, Bool> = SideTable.new(),
  pub readonly tips: List<Tip> = [],
  pub readonly street: List<TipId> = [],
  pub readonly drops: SideTable<ApartmentId, List<TipId>>,
  pub readonly inlets: SideTable<EnclosureId, List<Inlet>>,
}

pub fn Wiring.new(net: Network) -> Wiring {
  var wiring = Wiring {
    drops: SideTable.filled_by(net.apartments, _ => List<TipId>()),
    inlets: SideTable.filled_by(net.enclosures, _ => List<Inlet>()),
  }

  for id: CableId, _ in net.cables { wiring.add_cable(net, id) }
  for id: EnclosureId, enclosure in net.enclosures {
    for part in enclosure.parts {
      if part is :splitter(splitter) { wiring.add_splitter(net, splitter, id) }
    }
  }

  var ids = Map<End, TipId>()
  for id: TipId, _ in wiring.tips { ids[wiring.end(id)] = id }
  for end, mate in net.splices.mates { wiring.tips[ids[end]].mate = ids[mate] }
  wiring
}

fn Wiring.add_cable(edit self, net: Network, id: CableId) {
  cable = net.cables[id]
  var at_from = List<TipId>(), at_to = List<TipId>()
  for fiber in net.fibers(:cable(id)) {
    (from, to) = (TipId(@tips.size), TipId(@tips.size + 1))
    tip = Tip { fiber: @add_fiber(net, fiber), place: cable.from, kind: :cable(to) }
    @tips += [tip, Tip { ..tip, place: cable.to, kind: :cable(from) }]
    at_from.push(from)
    at_to.push(to)
  }

  @index_tips(at_from, cable.from, cable.to)
  @index_tips(at_to, cable.to, cable.from)
}

fn Wiring.index_tips(edit self, take tips: List<TipId>, here: Place, far: Place) {
  match (here, far) {
    (:incoming, _) => @street += tips
    (:apartment(id), _) => @drops[id] += tips
    (:enclosure(id), :incoming) => @inlets[id].push(Inlet { origin: :line, tips })
    (:enclosure(id), :enclosure(other)) =>
      @inlets[id].push(Inlet { origin: :enclosure(other), tips })
    (:enclosure(_), :apartment(_) | :nowhere) | (:nowhere, _) => {}
  }
}

fn Wiring.add_splitter(edit self, net: Network, id: SplitterId, enclosure: EnclosureId) {
  input = TipId(@tips.size)
  outputs = List.filled_by(net.splitters[id].outputs, at => TipId(Int(input) + 1 + at))
  for leg in net.fibers(:splitter(id)) {
    kind = if leg.group is :input(_) { Kind.input(outputs) } else { Kind.output(input) }
    @tips.push(Tip { fiber: @add_fiber(net, leg), place: :enclosure(enclosure), kind })
  }

  @inlets[enclosure].push(Inlet { origin: :splitter(input), tips: outputs })
}

fn Wiring.add_fiber(edit self, net: Network, fiber: Fiber) -> FiberId {
  @fibers.push(fiber)
  @is_broken.push(net.broken.has(fiber))
  FiberId.at(@fibers, @fibers.size - 1)
}

// Returns the tip that this one was spliced to, if any.
pub fn Wiring.cut(edit self, tip: TipId) -> TipId? {
  mate = try @tips[tip].mate.take()
  @tips[mate].mate = none
  mate
}

pub fn Wiring.join(edit self, a: TipId, b: TipId) {
  require @tips[a].mate is none and @tips[b].mate is none

  @tips[a].mate = b
  @tips[b].mate = a
}

pub fn Wiring.end(self, tip: TipId) -> End { End { fiber: @fibers[tip.fiber], place: tip.place } }

pub fn Wiring.enclosure_of(self, tip: TipId) -> EnclosureId {
  :enclosure(id) = tip.place else panic("splices are only made in enclosures")
  id
}

pub fn Wiring.splitter_of(self, input: TipId) -> SplitterId {
  :input(id) = @fibers[input.fiber].group else panic("that's a splitter's input")
  id
}

// Where the light goes in that comes out at this tip.
pub fn Wiring.entry(self, outlet: TipId) -> TipId {
  match outlet.kind {
    :cable(entry) | :output(entry) => entry
    :input(_) => panic("no light comes out of an input")
  }
}

// The tips by which light would come to this one, nearest first, if no fiber were broken. It stops
// before going through a splitter backwards, or for a second time.
pub fn Wiring.trace_back(self, start: TipId) -> List<TipId> {
  var path = List<TipId>(), inputs = Set<TipId>(), outlet = start
  loop {
    match outlet.kind {
      :cable(_) => {}
      :output(input) => if not inputs.add(input) { return path }
      :input(_) => return path
    }

    path.push(outlet)
    outlet = @entry(outlet).mate else return path
    if outlet == start { return path }
  }
}

pub fn Wiring.reaches_line(self, trace: [TipId]) -> Bool {
  @entry(trace[trace.size - 1]).place == :incoming
}

pub fn Wiring.count_paths_once_mended(self, apartment: ApartmentId) -> Size {
  @drops[apartment].count(tip => @reaches_line(@trace_back(tip)))
}

// A tip where light comes out, and how many ways it's been split by then.
pub data Ray {
  tip: TipId,
  split: Frozen<Nat>,
  source: Size?,
  reaches_apartment: Bool,
  feeds_splitter: Bool = false,
}

// Everywhere that light would come out if it were put into this tip, in place of the tip's splice.
pub fn Wiring.shine_into(self, start: TipId, is_mended: Bool) -> List<Ray> {
  var rays = List<Ray>()
  @add_rays(edit rays, start, none, is_mended)
  var at = 0
  while at < rays.size {
    if rays[at].tip.mate is some(entry) and entry != start {
      @add_rays(edit rays, entry, at, is_mended)
    }

    at += 1
  }

  for last in reverse 0..rays.size {
    source = rays[last].source else continue
    if rays[last].reaches_apartment { rays[source].reaches_apartment = true }
    if rays[last].feeds_splitter or rays[last].tip.kind is :output(_) {
      rays[source].feeds_splitter = true
    }
  }

  rays
}

pub fn Wiring.reached_once_mended(self, starts: [TipId]) -> Set<ApartmentId> {
  var apartments = Set<ApartmentId>()
  for start in starts {
    for ray in @shine_into(start, is_mended: true) {
      if ray.tip.place is :apartment(id) { apartments.add(id) }
    }
  }

  apartments
}

fn Wiring.add_rays(self, edit rays: List<Ray>, entry: TipId, source: Size?, is_mended: Bool) {
  so_far = if source is some(at) { rays[at].split } else { Frozen.of(Nat.from_u64(1)) }
  match entry.kind {
    :cable(tip) => if is_mended or not @is_broken[tip.fiber] {
      rays.push(Ray { tip, split: so_far, source, reaches_apartment: tip.place is :apartment(_) })
    }
    :input(outputs) => {
      split = Frozen.of(so_far.mul(Nat.from_u64(u64(outputs.size))))
      for tip in outputs {
        rays.push(Ray { tip, split, source, reaches_apartment: false })
      }
    }
    :output(_) => {}
  }
}
