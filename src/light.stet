// Where the incoming line's light goes, with no break mended.
import big { Nat }
import ./network { ApartmentId }
import ./wiring { FiberId, TipId, Wiring }

pub data Light {
  is_served: SideTable<ApartmentId, Bool>,
  // It brings light to an apartment.
  is_in_use: SideTable<FiberId, Bool>,
  // It brings light to a splitter, which would go dark if it were taken.
  is_feed: SideTable<FiberId, Bool>,
  // How many ways each lit splitter's outputs are split, by its input.
  splits: Map<TipId, Frozen<Nat>> = Map(),
}

pub fn Light.new(wiring: Wiring) -> Light {
  var light = Light {
    is_served: SideTable.filled(wiring.drops.items, false),
    is_in_use: SideTable.filled(wiring.fibers, false),
    is_feed: SideTable.filled(wiring.fibers, false),
  }

  for start in wiring.street {
    for ray in wiring.shine_into(start, is_mended: false) {
      tip = wiring.tips[ray.tip]
      if ray.reaches_apartment { light.is_in_use[tip.fiber] = true }
      if ray.feeds_splitter { light.is_feed[tip.fiber] = true }
      if tip.place is :apartment(id) { light.is_served[id] = true }
      if tip.kind is :output(input) and not light.splits.has(input) {
        light.splits[input] = ray.split
      }
    }
  }

  light
}
