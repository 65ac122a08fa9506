// Folds an enclosure's orderly splices into bands.
import ./network { EnclosureId, End, Fiber, Network, Place }

pub data Splice { one: Fiber, other: Fiber }

// A band of one splice is an exception, which is drawn as a single fiber.
pub type Band { pub readonly splices: List<Splice> }
  claim @splices.size > 0
  claim every at in 0..@splices.size {
    is_later_by(@splices[0].one, @splices[at].one, at)
      and is_later_by(@splices[0].other, @splices[at].other, at)
  }

spec fn is_later_by(first: Fiber, fiber: Fiber, distance: Int) -> Bool {
  fiber.group == first.group and fiber.number - first.number == distance
}

spec fn are_all_made(net: Network, place: Place, splices: [Splice]) -> Bool {
  every splice in splices {
    net.splices.mates.get(End { fiber: splice.one, place }) == End { fiber: splice.other, place }
  }
}

spec fn times_joined(splices: [Splice], fiber: Fiber) -> Int {
  splices.count(splice => splice.one == fiber or splice.other == fiber)
}

spec fn unfolded(bands: [Band]) -> [Splice] { bands.flat_map(band => band.splices) }

pub fn in_enclosure(net: Network, enclosure: EnclosureId) -> List<Band> {
  // The bands hold each of the enclosure's splices once, and no other.
  spec place = Place.enclosure(enclosure)
  claim are_all_made(net, place, unfolded(result))
  claim every part in net.enclosures[enclosure].parts {
    every fiber: Fiber {
      if net.is_in_part(fiber, part) and net.splices.mates.has(End { fiber, place }) {
        times_joined(unfolded(result), fiber) == 1
      }
    }
  }

  fibers = net.enclosures[enclosure].parts.flat_map(part => net.fibers(part))
  fold(splices_of(net, :enclosure(enclosure), fibers))
}

// Lists each splice once, in the order of whichever of its fibers comes first.
fn splices_of(net: Network, place: Place, fibers: [Fiber]) -> List<Splice> {
  claim are_all_made(net, place, result)
  claim every fiber in fibers {
    if net.splices.mates.has(End { fiber, place }) { times_joined(result, fiber) == 1 }
  }

  var splices = List<Splice>(), listed = Set<Fiber>()
  for at, fiber in fibers {
    invariant are_all_made(net, place, splices)
    invariant every each: Fiber {
      times_joined(splices, each) == if listed.has(each) { 1 } else { 0 }
    }

    invariant every each in listed {
      net.splices.mates.get(End { fiber: each, place }) is some(mate) and listed.has(mate.fiber)
    }

    invariant every done in fibers[..at] {
      if net.splices.mates.has(End { fiber: done, place }) { listed.has(done) }
    }

    mate = net.splices.mates.get(End { fiber, place }) else continue
    if not listed.add(fiber) { continue }
    listed.add(mate.fiber)
    splices.push(Splice { one: fiber, other: mate.fiber })
  }

  splices
}

spec fn are_all_apart(bands: [Band]) -> Bool {
  every at in 1..bands.size {
    (before, next) = (bands[at - 1].splices, bands[at].splices[0])
    not (is_later_by(before[0].one, next.one, before.size)
      and is_later_by(before[0].other, next.other, before.size))
  }
}

fn fold(splices: [Splice]) -> List<Band> {
  // Folding neither loses, repeats nor invents a splice.
  claim result.flat_map(band => band.splices) == splices

  // A band ends only where the next splice doesn't follow on from it.
  claim are_all_apart(result)

  var bands = List<Band>()
  for at, splice in splices {
    // The bands so far hold the splices so far.
    invariant bands.flat_map(band => band.splices) == splices[..at]
    invariant are_all_apart(bands)

    spec before = bands
    if edit bands.last() is some(band) and band.is_continued_by(splice) {
      band.splices.push(splice)
    } else {
      bands.push(Band { splices: [splice] })
    }

    // Without this step, the proof takes a long search.
    proof only_the_end_grows(before, bands, splice)
  }

  bands
}

proof fn only_the_end_grows(before: [Band], after: [Band], splice: Splice) {
  spec last = after.size - 1

  require after.size > 0 and before.size >= last and after[..last] == before[..last]
  require if before.size == last {
    after[last].splices == [splice]
  } else {
    before.size == after.size and after[last].splices == before[last].splices + [splice]
  }

  claim after.flat_map(band => band.splices) == before.flat_map(band => band.splices) + [splice]

  flat_map_join(after[..last], [after[last]], band => band.splices)
  if before.size > last {
    prove before == before[..last] + [before[last]]

    // Both lists split before their last band, and what comes before that is the same.
    flat_map_join(before[..last], [before[last]], band => band.splices)
  }
}

fn Band.is_continued_by(self, splice: Splice) -> Bool {
  is_next(@last().one, splice.one) and is_next(@last().other, splice.other)
}

fn is_next(fiber: Fiber, next: Fiber) -> Bool {
  next.group == fiber.group and next.number == fiber.number + 1
}

pub fn Band.first(self) -> Splice { @splices[0] }
pub fn Band.last(self) -> Splice { @splices[@splices.size - 1] }
