// Works out what a plan warns of: "goes dark", "gives up a broken path" and "Too little light".
import big { Nat }
import ./light { Light }
import ./network { ApartmentId, SplitterId }
import ./wiring { TipId, Wiring }

// What a repair could take away. It's noted just before the repair, to be compared afterward, since
// a copy of the whole wiring for each repair would be too slow.
pub type AtRisk {
  lit_inputs: List<TipId>,
  // How many paths to the line each apartment beyond a cut has, counting breaks as mended.
  path_counts: Map<ApartmentId, Size>,
}

// `splices` are the ones that the repair will make.
pub fn AtRisk.new(wiring: Wiring, light: Light, splices: [(TipId, TipId)]) -> AtRisk {
  AtRisk {
    lit_inputs: light.splits.keys(),
    path_counts: Map.of(
      beyond_cuts(wiring, splices),
      id => (id, wiring.count_paths_once_mended(id)),
    ),
  }
}

// The apartments that could lose a path to the cuts that these splices need, in the report's order.
// Light may cross a cut splice in either direction.
fn beyond_cuts(wiring: Wiring, splices: [(TipId, TipId)]) -> List<ApartmentId> {
  var cut_ends = List<TipId>()
  for (outlet, entry) in splices {
    for tip in [outlet, entry] {
      if wiring.tips[tip].mate is some(mate) { cut_ends += [tip, mate] }
    }
  }

  wiring.reached_once_mended(cut_ends).keys().sorted()
}

// The splitters that have gone dark, in the listing's order.
pub fn AtRisk.gone_dark(self, wiring: Wiring, light: Light) -> List<SplitterId> {
  dark_inputs = @lit_inputs.filter(input => not light.splits.has(input))
  dark_inputs.map(input => wiring.splitter_of(input)).sorted()
}

pub fn AtRisk.left_with_fewer_paths(self, wiring: Wiring) -> List<ApartmentId> {
  @path_counts.keys().filter(id => wiring.count_paths_once_mended(id) < @path_counts[id])
}

// The apartments that are served, but only by paths that are split more than the limit.
pub fn short_of_light(wiring: Wiring, max_split: Nat) -> List<ApartmentId> {
  var weak = Set<ApartmentId>(), strong = Set<ApartmentId>()
  for ray in wiring.street.flat_map(start => wiring.shine_into(start, is_mended: false)) {
    :apartment(id) = ray.tip.place else continue
    if ray.split.compare(max_split) > 0 { weak.add(id) } else { strong.add(id) }
  }

  weak.difference(strong).keys().sorted()
}
