// Chooses the next repair: of those that may be made, the best by preferences.stet.
import big { Nat }
import ./network { ApartmentId, EnclosureId }
import ./preferences { NewPath, Priority }
import ./search
import ./stock { Stock, Takeable }
import ./stubs { Stub }
import ./wiring { Inlet, Wiring }

pub data Choice { serves: List<ApartmentId>, path: NewPath }

// A search that may have to be made, for the stub that's at this position.
data Attempt { priority: Priority, stub_at: Size }

// Searching is slow, so it goes in order of priority, and stops at the first that has a repair.
pub fn next_repair(wiring: Wiring, stock: Stock, max_split: Nat) -> Choice? {
  candidates = stubs.of_named(wiring, stock)
  for tied in attempts_in_order(candidates).chunks_by(attempt => attempt.priority) {
    choices = tied.filter_map(attempt => {
      stub = candidates[attempt.stub_at]
      path = try best_path(wiring, stock, stub, attempt.priority.may_put_out, max_split)
      Choice { serves: stub.serves, path }
    })

    if choices.min_by(choice => choice.path) is some(best) { return best }
  }

  none
}

// Whether a repair puts out a splitter depends on its path, so each stub has two attempts: one that
// leaves the feeds of lit splitters alone, and one that may take them. The second is only reached
// if the first found nothing, so any path that it finds does put one out.
fn attempts_in_order(candidates: [Stub]) -> List<Attempt> {
  var attempts = List<Attempt>()
  for may_put_out in [false, true] {
    for stub_at, stub in candidates {
      attempts.push(Attempt { priority: stub.priority(may_put_out), stub_at })
    }
  }

  attempts.sort_by(attempt => attempt.priority)
  attempts
}

fn best_path(
  wiring: Wiring,
  stock: Stock,
  stub: Stub,
  may_put_out: Bool,
  max_split: Nat,
) -> NewPath? {
  split = stub.split(wiring)
  if split.compare(max_split) > 0 { return none }
  takeable = stock.takeable(wiring, stub.root(wiring), may_put_out)
  sources = sources_in_reach(wiring, stock, stub, takeable).filter(inlet => {
    :splitter(input) = inlet.origin else return true
    stock.light.splits[input].mul(split).compare(max_split) <= 0
  })

  if stub.has_splitter(wiring) {
    return protecting_path(wiring, stock, stub, takeable, sources)
  }

  // With no splitter in the kept part, preference 4 makes the street the last resort.
  splitters = sources.filter(inlet => inlet.origin != :line)
  street = sources.filter(inlet => inlet.origin == :line)
  protecting_path(wiring, stock, stub, takeable, splitters)
    else protecting_path(wiring, stock, stub, takeable, street)
}

// The street's cables and the lit splitters that takeable fibers lead to. This is much quicker than
// a search, which matters because a stub that has no repair is tried again after each one that's
// made.
fn sources_in_reach(wiring: Wiring, stock: Stock, stub: Stub, takeable: Takeable) -> List<Inlet> {
  var sources = List<Inlet>(), to_visit = List<EnclosureId>()
  var is_seen = SideTable<EnclosureId, Bool>.filled(wiring.inlets.items, false)
  for path in stub.paths {
    for tip in path[stub.shortest - 1..] { to_visit.push(wiring.enclosure_of(wiring.entry(tip))) }
  }

  while to_visit.pop() is some(here) {
    if replace(edit is_seen[here], true) { continue }
    for inlet in wiring.inlets[here] {
      if inlet.origin is :enclosure(next) and is_seen[next] { continue }
      if not inlet.tips.any(tip => takeable[tip.fiber]) { continue }
      match inlet.origin {
        :enclosure(next) => to_visit.push(next)
        :splitter(input) => if stock.light.splits.has(input) { sources.push(inlet) }
        :line => sources.push(inlet)
      }
    }
  }

  sources
}

// The cheapest path that leaves each protected apartment a lifeline. When the search takes from all
// of one's lifelines, it's tried again without each of them in turn.
fn protecting_path(
  wiring: Wiring,
  stock: Stock,
  stub: Stub,
  takeable: Takeable,
  sources: [Inlet],
) -> NewPath? {
  path = try cheapest_path(wiring, stub, takeable, copy sources)
  lifelines = stock.stranded_by(wiring, stub.root(wiring), path.tips) else return path
  lifelines
    .filter_map(lifeline => {
      var without_lifeline = copy takeable
      for fiber in lifeline { without_lifeline[fiber] = false }
      protecting_path(wiring, stock, stub, without_lifeline, sources)
    })
    .min()
}

// A lit splitter that serves nobody has a feed that may be taken, but not by a path that ends at
// that splitter, which would go dark. When the search does that, the splitter is tried apart from
// the rest.
fn cheapest_path(
  wiring: Wiring,
  stub: Stub,
  takeable: Takeable,
  take sources: List<Inlet>,
) -> NewPath? {
  var best: NewPath? = none
  while not sources.is_empty() {
    path = search.cheapest(wiring, stub, takeable, sources.flat_map(inlet => inlet.tips)) else break
    source = path.tips[path.tips.size - 1]
    feed = wiring.trace_back(source)[1..].map(tip => tip.fiber)
    if not path.tips.any(tip => feed.has(tip.fiber)) { return search.better(best, path) }

    splitter = sources.remove(
      sources.find_where(inlet => inlet.tips.has(source)) else panic("a path ends at a source")
    )
    var without_feed = copy takeable
    for fiber in feed { without_feed[fiber] = false }
    if search.cheapest(wiring, stub, without_feed, splitter.tips) is some(other) {
      best = search.better(best, other)
    }
  }

  best
}
