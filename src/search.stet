// Finds the way to light a stub that takes the least work.
//
// This spreads light from the sources to price every tip, and then walks back from the stub. It
// doesn't have to look out for a fiber that's used twice, or a cut that's counted twice. A path
// like that has two new splices in one enclosure, and a shortcut there would need fewer.
import ./network { EnclosureId }
import ./preferences { NewPath, Work }
import ./stock { Takeable }
import ./stubs { Stub }
import ./wiring { TipId, Wiring }

// A tip to splice to, and the work of lighting it and cutting it free.
data Offer { work: Work, tip: TipId }

Offer is Ordered

type Prices {
  // The least work that makes light come out at each tip.
  of_tip: SideTable<TipId, Work?>,
  best_in: SideTable<EnclosureId, Offer?>,
  unsettled: Heap<Offer> = Heap(),
}

// The path goes from the apartment to one of the sources that are takeable. The search goes by
// preferences 5 to 7, so the sources have to tie in preference 4.
pub fn cheapest(wiring: Wiring, stub: Stub, takeable: Takeable, sources: [TipId]) -> NewPath? {
  prices = Prices(wiring, takeable, sources)
  var best: NewPath? = none
  for path in stub.paths {
    for size in stub.shortest..=path.size {
      offer = prices.new_splice_at(wiring, wiring.entry(path[size - 1])) else continue
      if best is some(known) and known.work < offer.work { continue }
      tips = path[..size] + prices.path_from(wiring, offer.tip)
      has_no_splitter = not tips.any(tip => tip.kind is :output(_))
      best = better(best, NewPath { has_no_splitter, work: offer.work, tips })
    }
  }

  best
}

pub fn better(take known: NewPath?, take found: NewPath) -> NewPath {
  if known is some(other) and other < found { other } else { found }
}

fn after_freeing(work: Work, wiring: Wiring, tip: TipId) -> Work {
  Work { ..work, cuts: work.cuts + if tip.mate is none { 0 } else { 1 } }
}

fn after_splicing(work: Work, wiring: Wiring, entry: TipId) -> Work {
  after_freeing(Work { ..work, splices: work.splices + 1 }, wiring, entry)
}

// Dijkstra's algorithm, over the enclosures.
fn Prices.new(wiring: Wiring, takeable: Takeable, sources: [TipId]) -> Prices {
  var prices = Prices {
    of_tip: SideTable.filled(wiring.tips, none),
    best_in: SideTable.filled(wiring.inlets.items, none),
  }

  for source in sources { prices.spread(wiring, takeable, source, Work {}) }
  while prices.unsettled.pop((a, b) => a < b) is some(offer) {
    here = wiring.enclosure_of(offer.tip)
    if prices.best_in[here] != offer { continue }
    for inlet in wiring.inlets[here] {
      if inlet.origin is not :enclosure(_) { continue }
      for tip in inlet.tips {
        prices.spread(wiring, takeable, wiring.entry(tip), after_splicing(offer.work, wiring, tip))
      }
    }
  }

  prices
}

// Light goes on from a tip through the splices that are there, for no more work.
fn Prices.spread(edit self, wiring: Wiring, takeable: Takeable, first: TipId, work: Work) {
  var tip = first
  while takeable[tip.fiber] and tip.place is :enclosure(here) {
    if @of_tip[tip] is some(known) and known <= work { return }
    @of_tip[tip] = work
    offer = Offer { work: after_freeing(work, wiring, tip), tip }
    if not (@best_in[here] is some(best) and best < offer) {
      @best_in[here] = offer
      @unsettled.push(offer, (a, b) => a < b)
    }

    entry = tip.mate else return
    :cable(onward) = entry.kind else return
    tip = onward
  }
}

// The best tip to splice to this one, with all the work that it takes to bring light in here.
fn Prices.new_splice_at(self, wiring: Wiring, entry: TipId) -> Offer? {
  offer = try @best_in[wiring.enclosure_of(entry)]
  Offer { ..offer, work: after_splicing(offer.work, wiring, entry) }
}

// Of the cheapest paths from this tip to a source, the one whose tips come first.
fn Prices.path_from(self, wiring: Wiring, first: TipId) -> List<TipId> {
  var path = List<TipId>(), next: TipId? = first
  while next is some(tip) { next = @follow_splices(wiring, tip, edit path) }
  path
}

// Adds the tips up to the next new splice, and returns the tip that's beyond it, if there is one.
fn Prices.follow_splices(self, wiring: Wiring, first: TipId, edit path: List<TipId>) -> TipId? {
  work = @of_tip[first]
  var tip = first, last_exit: (Size, TipId)? = none
  loop {
    path.push(tip)
    entry = wiring.entry(tip)
    if tip.kind is :output(_) or entry.place == :incoming { return none }
    exit = @new_splice_at(wiring, entry)
    if exit is some(offer) and offer.work == work { last_exit = (path.size, offer.tip) }

    // Fibers can be spliced into a ring, which the path has to leave before it's back at the start.
    mate = entry.mate else break
    if mate == first or @of_tip[mate] != work { break }
    if exit is some(offer) and offer.work == work and offer.tip < mate { break }
    tip = mate
  }

  (size, beyond) = last_exit else panic("a tip's price comes from a source or a new splice")
  path.truncate(size)
  beyond
}
