// Plans the cuts and splices that would serve the unserved apartments, a repair at a time.
import big { Nat }
import ./choosing
import ./network { ApartmentId, End, Network, SplitterId }
import ./rehearsal
import ./stock { Stock }
import ./survey { Survey }
import ./warnings { AtRisk }
import ./wiring { TipId, Wiring }

pub type Step = cut(End, End) | splice(End, End)

pub data Repair {
  serves: List<ApartmentId>,
  steps: List<Step>,
  puts_out: List<SplitterId> = [],
  // Who's left with fewer paths to the line, counting breaks as mended.
  gives_up: List<ApartmentId> = [],
}

pub data Plan {
  repairs: List<Repair>,
  unserved: List<ApartmentId>,
  short_of_light: List<ApartmentId> = [],
}

// Repairs are made only for the named apartments, but the plan's lists cover them all.
pub fn plan(survey: Survey, named: Set<ApartmentId>, max_split: Nat) -> Plan {
  claim rehearsal.carry_out(survey, named, max_split, result) returned _

  draft = draft_plan(survey.net, named, max_split)
  _ = rehearsal.carry_out(survey, named, max_split, draft) catch fault {
    panic("the plan is wrong: {fault.name}")
  }

  draft
}

// Nothing is held back for an apartment that isn't named, unless the plan would then strand one
// that mending every break would have served. Only the whole plan tells, since a later repair may
// give it another path.
fn draft_plan(net: Network, named: Set<ApartmentId>, max_split: Nat) -> Plan {
  start = Wiring(net)
  protected = start.reached_once_mended(start.street)
  (unprotected, after) = choose_repairs(start, named, Set(), max_split)
  if after.reached_once_mended(after.street).has_all(protected) { return unprotected }
  choose_repairs(start, named, protected, max_split).0
}

// Also returns the wiring as the plan leaves it.
fn choose_repairs(
  take start: Wiring,
  named: Set<ApartmentId>,
  protected: Set<ApartmentId>,
  max_split: Nat,
) -> (Plan, Wiring) {
  var wiring = start, stock = Stock(wiring, named, protected), repairs = List<Repair>()
  while choosing.next_repair(wiring, stock, max_split) is some(choice) {
    missing = missing_splices(wiring, choice.path.tips)
    at_risk = AtRisk(wiring, stock.light, missing)
    steps = make_splices(edit wiring, missing)
    stock = Stock(wiring, named, protected)
    repairs.push(Repair {
      serves: choice.serves,
      steps,
      puts_out: at_risk.gone_dark(wiring, stock.light),
      gives_up: at_risk.left_with_fewer_paths(wiring),
    })
  }

  short_of_light = warnings.short_of_light(wiring, max_split)
  (Plan { repairs, unserved: stock.unserved.keys(), short_of_light }, wiring)
}

// Each outlet and the entry that it has to be joined to. The path starts at the apartment, but
// these start at the line.
fn missing_splices(wiring: Wiring, path: [TipId]) -> List<(TipId, TipId)> {
  var missing = List<(TipId, TipId)>()
  for at in reverse 1..path.size {
    (outlet, entry) = (path[at], wiring.entry(path[at - 1]))
    if wiring.tips[outlet].mate != entry { missing.push((outlet, entry)) }
  }

  missing
}

fn make_splices(edit wiring: Wiring, missing: [(TipId, TipId)]) -> List<Step> {
  var steps = List<Step>()
  for (outlet, entry) in missing {
    for tip in [outlet, entry] {
      if wiring.cut(tip) is some(mate) { steps.push(:cut(wiring.end(tip), wiring.end(mate))) }
    }

    wiring.join(outlet, entry)
    steps.push(:splice(wiring.end(outlet), wiring.end(entry)))
  }

  steps
}
