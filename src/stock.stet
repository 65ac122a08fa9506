// What there is to repair with: who's unserved, and which fibers and outputs a repair may take.
import ./light { Light }
import ./network { ApartmentId }
import ./wiring { FiberId, TipId, Wiring }

pub data Unserved {
  is_named: Bool,
  // From each of its drop's fibers, with every break mended.
  traces: List<List<TipId>>,
  // The fibers that are held back for it, each listed once.
  held: List<FiberId> = [],
}

// The fibers of a path that would serve an apartment once every break was mended.
pub type Lifeline = Set<FiberId>

pub type Takeable = SideTable<FiberId, Bool>

pub type Stock {
  pub readonly light: Light,
  pub readonly unserved: Map<ApartmentId, Unserved>,
  // The protected apartments that have several lifelines. A repair may take from all but one.
  lifelines: Map<ApartmentId, List<Lifeline>> = Map(),
  // How many unserved apartments each fiber is held back for.
  holder_count: SideTable<FiberId, Int>,
  // What `may_take` says of each fiber, for a repair that leads to none of its holders. These are
  // kept for speed: `takeable` may run for every stub before each repair, and copying a table is
  // much quicker than asking about every fiber again.
  takeable_with_feeds: Takeable = SideTable.new(),
  takeable_without_feeds: Takeable = SideTable.new(),
}

// A `protected` apartment has to keep a lifeline, though it may not be named.
pub fn Stock.new(
  wiring: Wiring,
  named: Set<ApartmentId>,
  protected: Set<ApartmentId> = Set(),
) -> Stock {
  light = Light(wiring)
  var stock = Stock {
    unserved: find_unserved(wiring, light, named),
    light,
    holder_count: SideTable.filled(wiring.fibers, 0),
  }

  stock.hold_back(wiring, protected)
  stock.takeable_with_feeds = stock.takeable_by_anyone(wiring, may_put_out: true)
  stock.takeable_without_feeds = stock.takeable_by_anyone(wiring, may_put_out: false)
  stock
}

fn find_unserved(
  wiring: Wiring,
  light: Light,
  named: Set<ApartmentId>,
) -> Map<ApartmentId, Unserved> {
  var unserved = Map<ApartmentId, Unserved>()
  for at, drops in wiring.drops.items {
    apartment = ApartmentId(at)
    if light.is_served[apartment] { continue }
    traces = drops.map(tip => wiring.trace_back(tip))
    unserved[apartment] = Unserved { is_named: named.has(apartment), traces }
  }

  unserved
}

// A named apartment holds every fiber of its traces. Any other holds nothing, unless it's
// protected, and then just the fibers that are on all of its lifelines.
fn Stock.hold_back(edit self, wiring: Wiring, protected: Set<ApartmentId>) {
  // An apartment's traces may meet at a splitter. This keeps it from holding the fibers before
  // that twice, and is quicker than a set for each apartment.
  var last_holder = SideTable<FiberId, ApartmentId?>.filled(wiring.fibers, none)
  for apartment, edit unserved in @unserved {
    needs_lifeline = not unserved.is_named and protected.has(apartment)
    lifelines = if needs_lifeline { lifelines_among(wiring, unserved.traces) } else { [] }
    for path in unserved.traces {
      for tip in path {
        if not (unserved.is_named or is_on_all(lifelines, tip.fiber)) { continue }
        if last_holder[tip.fiber] == apartment { continue }
        last_holder[tip.fiber] = apartment
        @holder_count[tip.fiber] += 1
        unserved.held.push(tip.fiber)
      }
    }

    if lifelines.size > 1 { @lifelines[apartment] = lifelines }
  }
}

fn lifelines_among(wiring: Wiring, traces: [List<TipId>]) -> List<Lifeline> {
  traces.filter(path => wiring.reaches_line(path)).map(path => Set.of(path.map(tip => tip.fiber)))
}

fn is_on_all(lifelines: [Lifeline], fiber: FiberId) -> Bool {
  not lifelines.is_empty() and lifelines.all(lifeline => lifeline.has(fiber))
}

// A repair may take a fiber that's whole and serves nobody, if its new path will lead to everyone
// who holds that fiber. It puts out a lit splitter just if it takes a feed.
fn Stock.may_take(
  self,
  wiring: Wiring,
  fiber: FiberId,
  holders_reached: Int,
  may_put_out: Bool,
) -> Bool {
  not wiring.is_broken[fiber]
    and not @light.is_in_use[fiber]
    and holders_reached == @holder_count[fiber]
    and (may_put_out or not @light.is_feed[fiber])
}

fn Stock.takeable_by_anyone(self, wiring: Wiring, may_put_out: Bool) -> Takeable {
  Takeable {
    items: List.filled_by(wiring.fibers.size, at => @may_take(wiring, FiberId(at), 0, may_put_out)),
  }
}

// What a repair may take if its kept part goes back to `root`.
pub fn Stock.takeable(self, wiring: Wiring, root: TipId, may_put_out: Bool) -> Takeable {
  onward = wiring.shine_into(root, is_mended: true).filter(ray => ray.reaches_apartment)
  var apartments = Set<ApartmentId>()
  for ray in onward {
    if ray.tip.place is :apartment(id) { apartments.add(id) }
  }

  var holders_reached = Map<FiberId, Int>()
  for apartment in apartments {
    unserved = @unserved.get(apartment) else continue
    for fiber in unserved.held { holders_reached.increment(fiber) }
  }

  var takeable = if may_put_out { copy @takeable_with_feeds } else { copy @takeable_without_feeds }
  for fiber, count in holders_reached {
    takeable[fiber] = @may_take(wiring, fiber, count, may_put_out)
  }

  // The kept part needs the fibers by which it leads to an apartment.
  for ray in onward { takeable[ray.tip.fiber] = false }
  takeable
}

// If a path of takeable fibers would strand a protected apartment, returns that one's lifelines.
pub fn Stock.stranded_by(self, wiring: Wiring, root: TipId, path: [TipId]) -> List<Lifeline>? {
  for apartment, lifelines in @lifelines {
    if lifelines.all(lifeline => path.any(tip => lifeline.has(tip.fiber)))
        and not wiring.reached_once_mended([root]).has(apartment) {
      return lifelines
    }
  }

  none
}
