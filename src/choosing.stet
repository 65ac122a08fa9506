// Chooses the next repair, by the preferences that README.md lists.
import big { Nat }
import ./network { ApartmentId, EnclosureId }
import ./search { NewPath }
import ./stock { Stock, Takeable }
import ./stubs { Stub }
import ./wiring { Inlet, TipId, Wiring }

// The path goes from an apartment to the incoming line, or to an output of a lit splitter.
pub data Choice { serves: List<ApartmentId>, path: List<TipId> }

// How repairs for the same apartment compare, if they serve as many named ones.
data Candidate { has_no_splitter: Bool, path: NewPath, serves: List<ApartmentId> }

Candidate is Ordered

pub fn next_repair(wiring: Wiring, stock: Stock, max_split: Nat) -> Choice? {
  for serving_as_many in stubs.in_order(wiring, stock).chunks_by(stub => stub.named.size) {
    for may_put_out in [false, true] {
      for rivals in serving_as_many.chunks_by(stub => stub.rank()) {
        best = rivals
            .filter_map(stub => best_for(wiring, stock, stub, max_split, may_put_out))
            .min()
          else continue
        return Choice { serves: best.serves, path: best.path.tips }
      }
    }
  }

  none
}

fn best_for(
  wiring: Wiring,
  stock: Stock,
  stub: Stub,
  max_split: Nat,
  may_put_out: Bool,
) -> Candidate? {
  split = stub.split(wiring)
  if split.compare(max_split) > 0 { return none }
  takeable = stock.takeable(wiring, stub.root(wiring), may_put_out)
  sources = sources_in_reach(wiring, stock, stub, takeable).filter(inlet => {
    :splitter(input) = inlet.origin else return true
    stock.light.splits[input].mul(split).compare(max_split) <= 0
  })

  // Unless the kept part has a splitter, the street is the last resort.
  has_splitter = stub.has_splitter(wiring)
  preferred = sources.filter(inlet => has_splitter or inlet.origin != :line)
  if protecting_path(wiring, stock, stub, takeable, preferred) is some(path) {
    return Candidate { has_no_splitter: false, path, serves: stub.serves }
  }

  street = sources.filter(inlet => not has_splitter and inlet.origin == :line)
  path = try protecting_path(wiring, stock, stub, takeable, street)
  Candidate { has_no_splitter: true, path, serves: stub.serves }
}

// The street's cables and the lit splitters that takeable fibers lead to. This is much quicker than
// a search, which matters because a stub that has no repair is tried again after each one that's
// made.
fn sources_in_reach(wiring: Wiring, stock: Stock, stub: Stub, takeable: Takeable) -> List<Inlet> {
  var sources = List<Inlet>(), to_visit = List<EnclosureId>()
  var is_seen = SideTable<EnclosureId, Bool>.filled(wiring.inlets.items, false)
  for path in stub.paths {
    for tip in path[stub.shortest - 1..] { to_visit.push(wiring.enclosure_of(wiring.entry(tip))) }
  }

  while to_visit.pop() is some(here) {
    if replace(edit is_seen[here], true) { continue }
    for inlet in wiring.inlets[here] {
      if inlet.origin is :enclosure(next) and is_seen[next] { continue }
      if not inlet.tips.any(tip => takeable[tip.fiber]) { continue }
      match inlet.origin {
        :enclosure(next) => to_visit.push(next)
        :splitter(input) => if stock.light.splits.has(input) { sources.push(inlet) }
        :line => sources.push(inlet)
      }
    }
  }

  sources
}

// The cheapest path that leaves each protected apartment a lifeline. When the search takes from all
// of one's lifelines, it's tried again without each of them in turn.
fn protecting_path(
  wiring: Wiring,
  stock: Stock,
  stub: Stub,
  takeable: Takeable,
  sources: [Inlet],
) -> NewPath? {
  path = try cheapest_path(wiring, stub, takeable, copy sources)
  lifelines = stock.stranded_by(wiring, stub.root(wiring), path.tips) else return path
  lifelines
    .filter_map(lifeline => {
      var without_lifeline = copy takeable
      for fiber in lifeline { without_lifeline[fiber] = false }
      protecting_path(wiring, stock, stub, without_lifeline, sources)
    })
    .min()
}

// A lit splitter that serves nobody has a feed that may be taken, but not by a path that ends at
// that splitter, which would go dark. When the search does that, the splitter is tried apart from
// the rest.
fn cheapest_path(
  wiring: Wiring,
  stub: Stub,
  takeable: Takeable,
  take sources: List<Inlet>,
) -> NewPath? {
  var best: NewPath? = none
  while not sources.is_empty() {
    path = search.cheapest(wiring, stub, takeable, sources.flat_map(inlet => inlet.tips)) else break
    source = path.tips[path.tips.size - 1]
    feed = wiring.trace_back(source)[1..].map(tip => tip.fiber)
    if not path.tips.any(tip => feed.has(tip.fiber)) { return search.better(best, path) }

    splitter = sources.remove(
      sources.find_where(inlet => inlet.tips.has(source)) else panic("a path ends at a source")
    )
    var without_feed = copy takeable
    for fiber in feed { without_feed[fiber] = false }
    if search.cheapest(wiring, stub, without_feed, splitter.tips) is some(other) {
      best = search.better(best, other)
    }
  }

  best
}
