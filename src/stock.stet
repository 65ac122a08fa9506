// What there is to repair with: the fibers and outputs that may be taken, and where there's light.
import big { Nat }
import ./network { ApartmentId }
import ./wiring { FiberId, TipId, Wiring }

// An unserved apartment's traces with every break mended, and each fiber that's on any of them.
pub data Waiting { is_named: Bool, traces: List<List<TipId>>, fibers: List<FiberId> }

pub type Takeable = SideTable<FiberId, Bool>

pub type Stock {
  pub readonly unserved: Map<ApartmentId, Waiting> = Map(),
  // How many ways each lit splitter's outputs are split, by its input.
  pub readonly splits: Map<TipId, Frozen<Nat>> = Map(),
  // It's unbroken, and serves nobody.
  is_idle: SideTable<FiberId, Bool>,
  // How many unserved apartments it leads to.
  waiting_count: SideTable<FiberId, Int>,
  // It's idle, and leads to no unserved apartment.
  is_free: Takeable = SideTable.new(),
}

pub fn Stock.new(wiring: Wiring, named: Set<ApartmentId>) -> Stock {
  var stock = Stock {
    is_idle: SideTable.filled(wiring.fibers, true),
    waiting_count: SideTable.filled(wiring.fibers, 0),
  }

  for tip in wiring.tips {
    if tip.is_broken { stock.is_idle[tip.fiber] = false }
  }

  is_served = stock.note_light(wiring)
  stock.is_free = stock.is_idle
  var last_counted = SideTable<FiberId, ApartmentId?>.filled(wiring.fibers, none)
  for at, drops in wiring.drops.items {
    apartment = ApartmentId(at)
    if is_served[apartment] { continue }
    traces = drops.map(tip => wiring.trace_back(tip))
    var waiting = Waiting { is_named: named.has(apartment), traces, fibers: [] }
    for path in waiting.traces {
      for tip in path {
        if last_counted[tip.fiber] == apartment { continue }
        last_counted[tip.fiber] = apartment
        stock.waiting_count[tip.fiber] += 1
        stock.is_free[tip.fiber] = false
        waiting.fibers.push(tip.fiber)
      }
    }

    stock.unserved[apartment] = waiting
  }

  stock
}

// Returns which apartments are served.
fn Stock.note_light(edit self, wiring: Wiring) -> SideTable<ApartmentId, Bool> {
  var is_served = SideTable<ApartmentId, Bool>.filled(wiring.drops.items, false)
  for start in wiring.street {
    for ray in wiring.shine_into(start, is_mended: false) {
      tip = wiring.tips[ray.tip]
      if ray.reaches_apartment { @is_idle[tip.fiber] = false }
      if tip.place is :apartment(id) { is_served[id] = true }
      if tip.kind is :output(input) and not @splits.has(input) { @splits[input] = ray.split }
    }
  }

  is_served
}

// What a repair may take if its kept part goes back to `root`.
pub fn Stock.takeable(self, wiring: Wiring, root: TipId) -> Takeable {
  onward = wiring.shine_into(root, is_mended: true).filter(ray => ray.reaches_apartment)
  var apartments = Set<ApartmentId>()
  for ray in onward {
    if ray.tip.place is :apartment(id) { apartments.add(id) }
  }

  // The new path will lead to those apartments, so a fiber is theirs if nobody else waits on it.
  var counts = Map<FiberId, Int>()
  for apartment in apartments {
    waiting = @unserved.get(apartment) else continue
    for fiber in waiting.fibers { counts.increment(fiber) }
  }

  var takeable = copy @is_free
  for fiber, count in counts {
    takeable[fiber] = @is_idle[fiber] and count == @waiting_count[fiber]
  }

  for ray in onward { takeable[ray.tip.fiber] = false }
  takeable
}
