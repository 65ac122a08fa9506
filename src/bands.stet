// Folds an enclosure's orderly splices into bands.
import ./network { EnclosureId, End, Fiber, Network }

pub data Splice { one: Fiber, other: Fiber }

// A band of one splice is an exception, which is drawn as a single fiber.
pub type Band { pub readonly splices: List<Splice> }
  claim @splices.size > 0
  claim every at in 0..@splices.size {
    is_later_by(@splices[0].one, @splices[at].one, at)
      and is_later_by(@splices[0].other, @splices[at].other, at)
  }

spec fn is_later_by(first: Fiber, fiber: Fiber, distance: Int) -> Bool {
  fiber.group == first.group and fiber.number - first.number == distance
}

pub fn in_enclosure(net: Network, enclosure: EnclosureId) -> List<Band> {
  fold(splices_in(net, enclosure))
}

// Lists each splice once, in the order of whichever of its fibers comes first.
fn splices_in(net: Network, enclosure: EnclosureId) -> List<Splice> {
  var splices = List<Splice>(), listed = Set<Fiber>()
  for fiber in net.enclosures[enclosure].parts.flat_map(part => net.fibers(part)) {
    mate = net.splices.mates.get(End { fiber, place: :enclosure(enclosure) }) else continue
    if listed.has(fiber) { continue }
    listed.add(mate.fiber)
    splices.push(Splice { one: fiber, other: mate.fiber })
  }

  splices
}

fn fold(splices: [Splice]) -> List<Band> {
  // Folding neither loses, repeats nor invents a splice.
  claim result.flat_map(band => band.splices) == splices

  var bands = List<Band>()
  for at, splice in splices {
    invariant bands.flat_map(band => band.splices) == splices[..at]

    if edit bands.last() is some(band) and band.is_continued_by(splice) {
      band.splices.push(splice)
    } else {
      bands.push(Band { splices: [splice] })
    }
  }

  bands
}

fn Band.is_continued_by(self, splice: Splice) -> Bool {
  is_next(@last().one, splice.one) and is_next(@last().other, splice.other)
}

fn is_next(fiber: Fiber, next: Fiber) -> Bool {
  next.group == fiber.group and next.number == fiber.number + 1
}

pub fn Band.first(self) -> Splice { @splices[0] }
pub fn Band.last(self) -> Splice { @splices[@splices.size - 1] }
