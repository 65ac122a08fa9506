// Plans the cuts and splices that would serve the unserved apartments, a repair at a time.
import big { Nat }
import ./choosing
import ./network { ApartmentId, End, Network }
import ./rehearsal
import ./stock { Stock }
import ./survey { Survey }
import ./wiring { TipId, Wiring }

pub type Step = cut(End, End) | splice(End, End)
pub data Repair { serves: List<ApartmentId>, steps: List<Step> }
pub data Plan { repairs: List<Repair>, unserved: List<ApartmentId> }

// Repairs are made only for the named apartments, but `serves` and `unserved` cover them all.
pub fn plan(survey: Survey, named: Set<ApartmentId>, max_split: Nat) -> Plan {
  claim rehearsal.carry_out(survey, result) returned _

  draft = choose_repairs(survey.net, named, max_split)
  _ = rehearsal.carry_out(survey, draft) catch fault { panic("the plan is wrong: {fault.name}") }
  draft
}

fn choose_repairs(net: Network, named: Set<ApartmentId>, max_split: Nat) -> Plan {
  var wiring = Wiring(net), repairs = List<Repair>()
  spared = wiring.reached_once_mended(wiring.street)
  loop {
    stock = Stock(wiring, named, spared)
    choice = choosing.next_repair(wiring, stock, max_split)
      else return Plan { repairs, unserved: stock.unserved.keys() }
    repairs.push(Repair { serves: choice.serves, steps: lay_path(edit wiring, choice.path) })
  }
}

// The path starts at the apartment, but the steps start at the line.
fn lay_path(edit wiring: Wiring, path: [TipId]) -> List<Step> {
  var steps = List<Step>()
  for at in reverse 1..path.size {
    (outlet, entry) = (path[at], wiring.entry(path[at - 1]))
    if wiring.tips[outlet].mate == entry { continue }
    for tip in [outlet, entry] {
      if wiring.cut(tip) is some(mate) { steps.push(:cut(wiring.end(tip), wiring.end(mate))) }
    }

    wiring.join(outlet, entry)
    steps.push(:splice(wiring.end(outlet), wiring.end(entry)))
  }

  steps
}
