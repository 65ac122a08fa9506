// What there is to repair with: the fibers and outputs that may be taken, and where there's light.
import big { Nat }
import ./network { ApartmentId }
import ./wiring { FiberId, TipId, Wiring }

// An unserved apartment's traces with every break mended, and the fibers that are held back for it.
pub data Unserved { is_named: Bool, traces: List<List<TipId>>, fibers: List<FiberId> }

// The fibers of a path that would serve an apartment once every break was mended.
pub type Lifeline = Set<FiberId>

pub type Takeable = SideTable<FiberId, Bool>

pub type Stock {
  pub readonly unserved: Map<ApartmentId, Unserved> = Map(),
  // How many ways each lit splitter's outputs are split, by its input.
  pub readonly splits: Map<TipId, Frozen<Nat>> = Map(),
  // The protected apartments that have several lifelines. A repair may take from all but one of
  // them.
  lifelines: Map<ApartmentId, List<Lifeline>> = Map(),
  // It's unbroken, and serves nobody.
  is_idle: SideTable<FiberId, Bool>,
  // How many unserved apartments it's held back for.
  holder_count: SideTable<FiberId, Int>,
  // It's idle, and held back for nobody.
  is_free: Takeable = SideTable.new(),
  // It brings light to a splitter, which would go dark if it were taken.
  is_feed: SideTable<FiberId, Bool>,
  // It's free, and isn't a feed.
  is_harmless: Takeable = SideTable.new(),
}

// A named apartment's traces are all held back for it. Any other gets nothing, unless it's
// `protected`, and then it just keeps a lifeline.
pub fn Stock.new(
  wiring: Wiring,
  named: Set<ApartmentId>,
  protected: Set<ApartmentId> = Set(),
) -> Stock {
  var stock = Stock {
    is_idle: SideTable.filled(wiring.fibers, true),
    holder_count: SideTable.filled(wiring.fibers, 0),
    is_feed: SideTable.filled(wiring.fibers, false),
  }

  for tip in wiring.tips {
    if tip.is_broken { stock.is_idle[tip.fiber] = false }
  }

  is_served = stock.note_light(wiring)
  stock.is_free = stock.is_idle
  var last_counted = SideTable<FiberId, ApartmentId?>.filled(wiring.fibers, none)
  for at, drops in wiring.drops.items {
    apartment = ApartmentId(at)
    if is_served[apartment] { continue }
    traces = drops.map(tip => wiring.trace_back(tip))
    var unserved = Unserved { is_named: named.has(apartment), traces, fibers: [] }
    var lifelines = List<Lifeline>()
    if not unserved.is_named and protected.has(apartment) {
      lifelines = lifelines_among(wiring, unserved.traces)
    }

    for path in unserved.traces {
      for tip in path {
        if not (unserved.is_named or is_on_all(lifelines, tip.fiber)) { continue }
        if last_counted[tip.fiber] == apartment { continue }
        last_counted[tip.fiber] = apartment
        stock.holder_count[tip.fiber] += 1
        stock.is_free[tip.fiber] = false
        unserved.fibers.push(tip.fiber)
      }
    }

    stock.unserved[apartment] = unserved
    if lifelines.size > 1 { stock.lifelines[apartment] = lifelines }
  }

  stock.is_harmless = stock.is_free
  for at, is_feed in stock.is_feed.items {
    if is_feed { stock.is_harmless[FiberId(at)] = false }
  }

  stock
}

fn lifelines_among(wiring: Wiring, traces: [List<TipId>]) -> List<Lifeline> {
  traces.filter(path => wiring.reaches_line(path)).map(path => Set.of(path.map(tip => tip.fiber)))
}

fn is_on_all(lifelines: [Lifeline], fiber: FiberId) -> Bool {
  not lifelines.is_empty() and lifelines.all(lifeline => lifeline.has(fiber))
}

// Returns which apartments are served.
fn Stock.note_light(edit self, wiring: Wiring) -> SideTable<ApartmentId, Bool> {
  var is_served = SideTable<ApartmentId, Bool>.filled(wiring.drops.items, false)
  for start in wiring.street {
    for ray in wiring.shine_into(start, is_mended: false) {
      tip = wiring.tips[ray.tip]
      if ray.reaches_apartment { @is_idle[tip.fiber] = false }
      if ray.feeds_splitter { @is_feed[tip.fiber] = true }
      if tip.place is :apartment(id) { is_served[id] = true }
      if tip.kind is :output(input) and not @splits.has(input) { @splits[input] = ray.split }
    }
  }

  is_served
}

// What a repair may take if its kept part goes back to `root`. It puts out a lit splitter just if
// it takes a feed.
pub fn Stock.takeable(self, wiring: Wiring, root: TipId, may_put_out: Bool) -> Takeable {
  onward = wiring.shine_into(root, is_mended: true).filter(ray => ray.reaches_apartment)
  var apartments = Set<ApartmentId>()
  for ray in onward {
    if ray.tip.place is :apartment(id) { apartments.add(id) }
  }

  // The new path will lead to those apartments, so a fiber is theirs if nobody else waits on it.
  var counts = Map<FiberId, Int>()
  for apartment in apartments {
    unserved = @unserved.get(apartment) else continue
    for fiber in unserved.fibers { counts.increment(fiber) }
  }

  var takeable = if may_put_out { copy @is_free } else { copy @is_harmless }
  for fiber, count in counts {
    takeable[fiber] =
      @is_idle[fiber] and count == @holder_count[fiber] and (may_put_out or not @is_feed[fiber])
  }

  for ray in onward { takeable[ray.tip.fiber] = false }
  takeable
}

// If a path of takeable fibers would strand a protected apartment, returns that one's lifelines.
pub fn Stock.stranded_by(self, wiring: Wiring, root: TipId, path: [TipId]) -> List<Lifeline>? {
  for apartment, lifelines in @lifelines {
    if lifelines.all(lifeline => path.any(tip => lifeline.has(tip.fiber)))
        and not wiring.reached_once_mended([root]).has(apartment) {
      return lifelines
    }
  }

  none
}
