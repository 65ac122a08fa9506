// A building's fiber network: its cables and splitters, and how they're spliced together.
import ./colors { Coat, Color }
import ./splices { Splices }

pub type ApartmentId = index of Network.apartments
pub type CableId = index of Network.cables
pub type EnclosureId = index of Network.enclosures
pub type SplitterId = index of Network.splitters

// Where a cable ends. One that was cut off or abandoned ends nowhere.
pub type Place = incoming | enclosure(EnclosureId) | apartment(ApartmentId) | nowhere

// Fibers that are numbered together, from 1. A splitter's legs count as fibers.
pub type Group = tube(CableId, Size) | input(SplitterId) | outputs(SplitterId)

pub data Fiber { group: Group, number: Size }

// A cable's two ends are in different places, so the place tells which end of the fiber this is.
pub data End { fiber: Fiber, place: Place }

// Something that has fiber ends in an enclosure.
pub type Part = cable(CableId) | splitter(SplitterId)

pub data Tube { color: Color, coats: List<Coat> }
pub data Cable { name: Text, from: Place, to: Place, tubes: List<Tube> }
pub data Splitter { name: Text, outputs: Size, enclosure: EnclosureId }
pub data Enclosure { name: Text, location: Text, parts: List<Part> = [] }
pub data Apartment { name: Text }

pub data Network {
  building: Text = "",
  apartments: List<Apartment> = [],
  cables: List<Cable> = [],
  enclosures: List<Enclosure> = [],
  splitters: List<Splitter> = [],
  splices: Splices = Splices.new(),
  broken: Set<Fiber> = Set(),
}

pub fn Cable.far_end(self, near: Place) -> Place {
  require near == @from or near == @to

  if near == @from { @to } else { @from }
}

pub fn Group.part(self) -> Part {
  match self {
    :tube(cable, _) => :cable(cable)
    :input(splitter) | :outputs(splitter) => :splitter(splitter)
  }
}

// The network as it will be once every break is mended.
pub fn Network.mended(self) -> Network {
  claim result.broken.is_empty() and identical(self, Network { ..result, broken: @broken })

  Network { ..self, broken: Set() }
}

pub fn Network.all_apartments(self) -> Set<ApartmentId> {
  Set.of(List.filled_by(@apartments.size, at => ApartmentId(at)))
}

pub fn Network.groups(self, part: Part) -> List<Group> {
  match part {
    :cable(id) => List.filled_by(@cables[id].tubes.size, tube => Group.tube(id, tube))
    :splitter(id) => [:input(id), :outputs(id)]
  }
}

pub fn Network.fiber_count(self, group: Group) -> Size {
  match group {
    :tube(cable, tube) => @cables[cable].tubes[tube].coats.size
    :input(_) => 1
    :outputs(splitter) => @splitters[splitter].outputs
  }
}

// Whether this is one of the cable's fibers.
pub spec fn Network.is_in_cable(self, fiber: Fiber, cable: CableId) -> Bool {
  :tube(id, at) = fiber.group else return false
  tube = @cables.get(Int(id))?.tubes.get(at) else return false
  id == cable and 1 <= fiber.number <= tube.coats.size
}

pub spec fn Network.is_in_part(self, fiber: Fiber, part: Part) -> Bool {
  match part {
    :cable(id) => @is_in_cable(fiber, id)
    :splitter(id) => {
      splitter = @splitters.get(Int(id)) else return false
      (fiber.group == :input(id) and fiber.number == 1)
        or (fiber.group == :outputs(id) and 1 <= fiber.number <= splitter.outputs)
    }
  }
}

pub fn Network.fibers(self, part: Part) -> List<Fiber> {
  claim every fiber: Fiber { result.has(fiber) == @is_in_part(fiber, part) }

  groups = @groups(part)
  prove if part is :cable(id) {
    every at in 0..@cables[id].tubes.size { groups[at] == :tube(id, at) }
  }

  prove every fiber: Fiber {
    if part is :cable(id) and @is_in_cable(fiber, id) and fiber.group is :tube(_, at) {
      groups[at] == fiber.group
    }
  }

  groups.flat_map(group => @fibers_in(group))
}

fn Network.fibers_in(self, group: Group) -> List<Fiber> {
  claim every fiber: Fiber {
    result.has(fiber) == (fiber.group == group and 1 <= fiber.number <= @fiber_count(group))
  } by {
    prove if fiber.group == group and 1 <= fiber.number <= result.size {
      result[fiber.number - 1] == fiber
    }
  }

  List.filled_by(@fiber_count(group), at => Fiber { group, number: at + 1 })
}

test "a splitter's fibers are its input and then its outputs" {
  network = Network { splitters: [Splitter { name: "S", outputs: 2, enclosure: EnclosureId(0) }] }
  id = SplitterId.at(network.splitters, 0)
  expect network.fibers(:splitter(id)) == [
    Fiber { group: :input(id), number: 1 },
    Fiber { group: :outputs(id), number: 1 },
    Fiber { group: :outputs(id), number: 2 },
  ]
}
