// Carries out a plan on a copy of the network before anyone sees it. This shares nothing with the
// search, so that a slip there can't have the caretaker cut someone off.
//
// `take_step` checks the rules for a single step. Each other rule has a `check_` function, just
// below the spec function that says how much of that rule is proved.
import big { Nat }
import ./leads { joins_to_line }
import ./network { ApartmentId, End, Fiber, Network, Splitter, SplitterId }
import ./planning { Plan, Repair, Step }
import ./survey { Survey }
import ./tracing { has_light, is_lit, reaches_line }

pub type Fault =
  | cuts_no_splice
  | splices_twice
  | interrupts_service
  | misstates_who_is_served
  | misstates_what_goes_dark
  | splits_too_far
  | strands_an_apartment
  | serves_nobody_named

// Returns the network as the plan leaves it.
pub fn carry_out(before: Survey, named: Set<ApartmentId>, max_split: Nat, plan: Plan) -> Network {
  claim if succeeds { lists_the_unserved(before.net, result, plan) }
  claim if succeeds { names_what_goes_dark(before.net, result, plan) }
  claim if succeeds { strands_nobody(before.net.mended(), result.mended()) }
  claim if succeeds {
    keeps_to_the_limit(before.net.mended(), result.mended(), max_split)
  }

  claim if succeeds { serves_the_named(plan, named) }

  var rehearsal = Rehearsal(before), effects = List<Effect>()
  for repair in plan.repairs { effects.push(rehearsal.make_repair(before, repair)) }

  after = Survey(rehearsal.net)
  (mended_before, mended_after) = (Survey(before.net.mended()), Survey(after.net.mended()))
  check_who_is_served(before, after, plan, effects)
  check_what_goes_dark(before.net, after.net, plan, effects)
  check_nobody_is_stranded(mended_before, mended_after)
  check_the_limit(mended_before, mended_after, max_split)
  check_repairs_are_for_the_named(plan, named)
  after.net
}

// `in_use` has the paths of those who were served at the start, or whom a repair has listed.
type Rehearsal { net: Network, in_use: Set<End> }

fn Rehearsal.new(before: Survey) -> Rehearsal {
  var rehearsal = Rehearsal { net: before.net, in_use: Set() }
  for id: ApartmentId, _ in before.net.apartments { _ = rehearsal.mark_in_use(before, id) }
  rehearsal
}

// Of the apartments and splitters that a repair lists, those that it was seen to serve or put out.
data Effect { serves: List<ApartmentId>, puts_out: List<SplitterId> }

fn Rehearsal.make_repair(edit self, before: Survey, repair: Repair) -> Effect {
  were_unserved = repair.serves.filter(id => not @mark_in_use(before, id))
  were_lit = repair.puts_out.filter(id => has_light(@net, first_output(before.net, id)))
  for step in repair.steps { @take_step(step) }
  Effect {
    serves: were_unserved.filter(id => @mark_in_use(before, id)),
    puts_out: were_lit.filter(id => not has_light(@net, first_output(before.net, id))),
  }
}

// Marks the apartment's paths to the line as in use, and returns whether it has any.
fn Rehearsal.mark_in_use(edit self, before: Survey, apartment: ApartmentId) -> Bool {
  var has_path = false
  for earlier in before.traces(apartment) {
    now = tracing.trace_back(@net, earlier.path[0])
    if now.stop == :incoming {
      @in_use.extend(now.path)
      has_path = true
    }
  }

  has_path
}

// A cut is of a splice that's there and isn't in use, and a splice is of two free ends.
fn Rehearsal.take_step(edit self, step: Step) {
  claim if succeeds {
    match step {
      :cut(a, b) => (old @net).splices.mates.get(a) == b
      :splice(a, b) => not (old @net).splices.mates.has(a) and not (old @net).splices.mates.has(b)
    }
  }

  claim every path: List<End> {
    if reaches_line(old @net, path) and every end in path { @in_use.has(end) } {
      reaches_line(@net, path)
    }
  }

  claim identical(@in_use, old @in_use)

  match step {
    :cut(a, b) => {
      if @net.splices.mates.get(a) != b { fail Fault.cuts_no_splice }
      if @in_use.has(a) or @in_use.has(b) { fail Fault.interrupts_service }
      @net.splices.cut(a, b)
    }
    :splice(a, b) => @net.splices.join(a, b) catch _ { fail Fault.splices_twice }
  }
}

spec fn is_served(net: Network, apartment: ApartmentId) -> Bool {
  any path: List<End> { joins_to_line(net, path, apartment) }
}

spec fn lists_the_unserved(before: Network, after: Network, plan: Plan) -> Bool {
  every id: ApartmentId {
    if Int(id) < before.apartments.size { is_served(after, id) != plan.unserved.has(id) }
  }
}

// Each repair newly serves those that it lists, nobody else's service changes, and the plan lists
// just those who are left unserved.
fn check_who_is_served(before: Survey, after: Survey, plan: Plan, effects: [Effect]) {
  claim if succeeds { lists_the_unserved(before.net, after.net, plan) }

  var listed = Set<ApartmentId>()
  for at, repair in plan.repairs {
    if effects[at].serves != repair.serves { fail Fault.misstates_who_is_served }
    listed.extend(repair.serves)
  }

  for id: ApartmentId, _ in before.net.apartments {
    is_served_now = after.is_served(id)
    if is_served_now != (before.is_served(id) or listed.has(id))
        or is_served_now == plan.unserved.has(id) {
      fail Fault.misstates_who_is_served
    }
  }
}

spec fn names_what_goes_dark(before: Network, after: Network, plan: Plan) -> Bool {
  every id: SplitterId {
    if Int(id) < before.splitters.size
        and is_lit(before, first_output(before, id))
        and not is_lit(after, first_output(before, id)) {
      any repair in plan.repairs { repair.puts_out.has(id) }
    }
  }
}

// Each repair puts out the splitters that it lists, and no other that was lit ends up dark.
fn check_what_goes_dark(before: Network, after: Network, plan: Plan, effects: [Effect]) {
  claim if succeeds { names_what_goes_dark(before, after, plan) }

  for at, repair in plan.repairs {
    if effects[at].puts_out != repair.puts_out { fail Fault.misstates_what_goes_dark }
  }

  for id: SplitterId, _ in before.splitters {
    output = first_output(before, id)
    if has_light(before, output)
        and not has_light(after, output)
        and not plan.repairs.any(repair => repair.puts_out.has(id)) {
      fail Fault.misstates_what_goes_dark
    }
  }
}

// A splitter's outputs are all lit, or all dark.
fn first_output(net: Network, id: SplitterId) -> End {
  End {
    fiber: Fiber { group: :outputs(id), number: 1 },
    place: :enclosure(net.splitters[id].enclosure),
  }
}

spec fn strands_nobody(mended_before: Network, mended_after: Network) -> Bool {
  every id: ApartmentId {
    if Int(id) < mended_before.apartments.size and is_served(mended_before, id) {
      is_served(mended_after, id)
    }
  }
}

// Whoever would be served once every break was mended still would be.
fn check_nobody_is_stranded(mended_before: Survey, mended_after: Survey) {
  claim if succeeds { strands_nobody(mended_before.net, mended_after.net) }

  for id: ApartmentId, _ in mended_before.net.apartments {
    if mended_before.is_served(id) and not mended_after.is_served(id) {
      fail Fault.strands_an_apartment
    }
  }
}

spec fn keeps_to_the_limit(mended_before: Network, mended_after: Network, max_split: Nat) -> Bool {
  every id: ApartmentId {
    every path: List<End> {
      if Int(id) < mended_before.apartments.size
          and joins_to_line(mended_after, path, id)
          and not joins_to_line(mended_before, path, id) {
        ways_split(mended_after.splitters, path) <= max_split.value()
      }
    }
  }
}

// Whoever has a new path, now or once every break is mended, gets enough light by it.
fn check_the_limit(mended_before: Survey, mended_after: Survey, max_split: Nat) {
  claim if succeeds {
    keeps_to_the_limit(mended_before.net, mended_after.net, max_split)
  }

  for id: ApartmentId, _ in mended_before.net.apartments {
    if gains_a_weak_path(mended_before, mended_after, id, max_split) { fail Fault.splits_too_far }
  }
}

fn gains_a_weak_path(before: Survey, after: Survey, id: ApartmentId, max_split: Nat) -> Bool {
  claim result == any path: List<End> {
    joins_to_line(after.net, path, id)
      and not joins_to_line(before.net, path, id)
      and ways_split(after.net.splitters, path) > max_split.value()
  }

  earlier = before.paths_to_line(id)
  after.paths_to_line(id).any(
    path => not earlier.has(path) and split_of(after.net.splitters, path).compare(max_split) > 0
  )
}

spec fn ways_split(splitters: [Splitter], path: [End]) -> Int {
  last = path.last() else return 1
  so_far = ways_split(splitters, path[..path.size - 1])
  :outputs(id) = last.fiber.group else return so_far
  so_far * (splitters.get(Int(id))?.outputs else 1)
}

fn split_of(splitters: [Splitter], path: [End]) -> Nat {
  claim result.value() == ways_split(splitters, path)

  var split = Nat.from_u64(1)
  for end in path {
    if end.fiber.group is :outputs(id) {
      split = split.mul(Nat.from_u64(u64(splitters[Int(id)].outputs)))
    }
  }

  split
}

spec fn serves_the_named(plan: Plan, named: Set<ApartmentId>) -> Bool {
  every repair in plan.repairs {
    any id in repair.serves { named.has(id) }
  }
}

// Each repair lists a named apartment. Without --only, they all count as named.
fn check_repairs_are_for_the_named(plan: Plan, named: Set<ApartmentId>) {
  claim if succeeds { serves_the_named(plan, named) }

  if not plan.repairs.all(repair => repair.serves.any(id => named.has(id))) {
    fail Fault.serves_nobody_named
  }
}
