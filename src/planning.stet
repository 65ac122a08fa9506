// Plans the cuts and splices that would serve the unserved apartments, a repair at a time.
import big { Nat }
import ./choosing
import ./network { ApartmentId, End, Network, SplitterId }
import ./rehearsal
import ./stock { Stock }
import ./survey { Survey }
import ./wiring { TipId, Wiring }

pub type Step = cut(End, End) | splice(End, End)

pub data Repair {
  serves: List<ApartmentId>,
  steps: List<Step>,
  puts_out: List<SplitterId> = [],
  // Who's left with fewer paths to the line, counting breaks as mended.
  gives_up: List<ApartmentId> = [],
}

pub data Plan {
  repairs: List<Repair>,
  unserved: List<ApartmentId>,
  short_of_light: List<ApartmentId> = [],
}

// Repairs are made only for the named apartments, but the plan's lists cover them all.
pub fn plan(survey: Survey, named: Set<ApartmentId>, max_split: Nat) -> Plan {
  claim rehearsal.carry_out(survey, named, max_split, result) returned _

  draft = draft_plan(survey.net, named, max_split)
  _ = rehearsal.carry_out(survey, named, max_split, draft) catch fault {
    panic("the plan is wrong: {fault.name}")
  }

  draft
}

// Nothing is held back for an apartment that isn't named, unless the plan would then strand one
// that mending every break would have served. Only the whole plan tells, since a later repair may
// give it another path.
fn draft_plan(net: Network, named: Set<ApartmentId>, max_split: Nat) -> Plan {
  start = Wiring(net)
  protected = start.reached_once_mended(start.street)
  (unprotected, after) = choose_repairs(start, named, Set(), max_split)
  if after.reached_once_mended(after.street).has_all(protected) { return unprotected }
  choose_repairs(start, named, protected, max_split).0
}

// Also returns the wiring as the plan leaves it.
fn choose_repairs(
  take start: Wiring,
  named: Set<ApartmentId>,
  protected: Set<ApartmentId>,
  max_split: Nat,
) -> (Plan, Wiring) {
  var wiring = start, stock = Stock(wiring, named, protected), repairs = List<Repair>()
  while choosing.next_repair(wiring, stock, max_split) is some(choice) {
    lit_inputs = stock.light.splits.keys()
    missing = missing_splices(wiring, choice.path.tips)
    had_paths = Map.of(beyond_cuts(wiring, missing), id => (id, wiring.count_paths_once_mended(id)))
    steps = make_splices(edit wiring, missing)
    stock = Stock(wiring, named, protected)
    dark_inputs = lit_inputs.filter(input => not stock.light.splits.has(input))
    puts_out = dark_inputs.map(input => wiring.splitter_of(input)).sorted()
    gives_up = had_paths.keys().filter(id => wiring.count_paths_once_mended(id) < had_paths[id])
    repairs.push(Repair { serves: choice.serves, steps, puts_out, gives_up })
  }

  short_of_light = served_only_weakly(wiring, max_split)
  (Plan { repairs, unserved: stock.unserved.keys(), short_of_light }, wiring)
}

fn served_only_weakly(wiring: Wiring, max_split: Nat) -> List<ApartmentId> {
  var weak = Set<ApartmentId>(), strong = Set<ApartmentId>()
  for ray in wiring.street.flat_map(start => wiring.shine_into(start, is_mended: false)) {
    :apartment(id) = ray.tip.place else continue
    if ray.split.compare(max_split) > 0 { weak.add(id) } else { strong.add(id) }
  }

  weak.difference(strong).keys().sorted()
}

// Each outlet and the entry that it has to be joined to. The path starts at the apartment, but
// these start at the line.
fn missing_splices(wiring: Wiring, path: [TipId]) -> List<(TipId, TipId)> {
  var missing = List<(TipId, TipId)>()
  for at in reverse 1..path.size {
    (outlet, entry) = (path[at], wiring.entry(path[at - 1]))
    if wiring.tips[outlet].mate != entry { missing.push((outlet, entry)) }
  }

  missing
}

// The apartments that could lose a path to the cuts that these splices need, in the report's order.
// Light may cross a cut splice in either direction.
fn beyond_cuts(wiring: Wiring, missing: [(TipId, TipId)]) -> List<ApartmentId> {
  var cut_ends = List<TipId>()
  for (outlet, entry) in missing {
    for tip in [outlet, entry] {
      if wiring.tips[tip].mate is some(mate) { cut_ends += [tip, mate] }
    }
  }

  wiring.reached_once_mended(cut_ends).keys().sorted()
}

fn make_splices(edit wiring: Wiring, missing: [(TipId, TipId)]) -> List<Step> {
  var steps = List<Step>()
  for (outlet, entry) in missing {
    for tip in [outlet, entry] {
      if wiring.cut(tip) is some(mate) { steps.push(:cut(wiring.end(tip), wiring.end(mate))) }
    }

    wiring.join(outlet, entry)
    steps.push(:splice(wiring.end(outlet), wiring.end(entry)))
  }

  steps
}
