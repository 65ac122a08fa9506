// Carries out a plan on a copy of the network before anyone sees it. This shares nothing with the
// search, so that a slip there can't have the caretaker cut someone off.
import big { Nat }
import ./leads { joins_to_line }
import ./network { ApartmentId, End, Fiber, Network, Splitter, SplitterId }
import ./planning { Plan, Step }
import ./survey { Survey }
import ./tracing { has_light, is_lit, reaches_line }

pub type Fault =
  | cuts_no_splice
  | splices_twice
  | interrupts_service
  | misstates_who_is_served
  | misstates_what_goes_dark
  | splits_too_far
  | strands_an_apartment
  | serves_nobody_named

type Rehearsal { net: Network, in_use: Set<End> }

// Returns the network as the plan leaves it.
pub fn carry_out(before: Survey, named: Set<ApartmentId>, max_split: Nat, plan: Plan) -> Network {
  claim if succeeds {
    every repair in plan.repairs {
      any id in repair.serves { named.has(id) }
    }
  }

  claim if succeeds {
    every id: ApartmentId {
      if Int(id) < before.net.apartments.size {
        is_served(result, id) != plan.unserved.has(id)
          and if is_served(before.net.mended(), id) { is_served(result.mended(), id) }
      }
    }
  }

  claim if succeeds {
    every id: SplitterId {
      if Int(id) < before.net.splitters.size
          and is_lit(before.net, first_output(before.net, id))
          and not is_lit(result, first_output(before.net, id)) {
        any repair in plan.repairs { repair.puts_out.has(id) }
      }
    }
  }

  // Whoever has a new path, now or once every break is mended, gets enough light by it.
  claim if succeeds {
    every id: ApartmentId {
      every path: List<End> {
        if Int(id) < before.net.apartments.size
            and joins_to_line(result.mended(), path, id)
            and not joins_to_line(before.net.mended(), path, id) {
          ways_split(result.splitters, path) <= max_split.value()
        }
      }
    }
  }

  var rehearsal = Rehearsal { net: before.net, in_use: Set() }, served = Set<ApartmentId>()
  for id: ApartmentId, _ in before.net.apartments {
    if rehearsal.mark_in_use(before, id) { served.add(id) }
  }

  for repair in plan.repairs {
    if repair.serves.any(id => rehearsal.mark_in_use(before, id)) {
      fail Fault.misstates_who_is_served
    }

    outputs = repair.puts_out.map(id => first_output(before.net, id))
    if not outputs.all(end => has_light(rehearsal.net, end)) { fail Fault.misstates_what_goes_dark }
    for step in repair.steps { rehearsal.take_step(step) }
    if outputs.any(end => has_light(rehearsal.net, end)) { fail Fault.misstates_what_goes_dark }
    for id in repair.serves {
      if not rehearsal.mark_in_use(before, id) { fail Fault.misstates_who_is_served }
      served.add(id)
    }
  }

  after = Survey(rehearsal.net)
  (mended_before, mended_after) = (Survey(before.net.mended()), Survey(after.net.mended()))
  for id: ApartmentId, _ in before.net.apartments {
    if after.is_served(id) != served.has(id) or after.is_served(id) == plan.unserved.has(id) {
      fail Fault.misstates_who_is_served
    }

    if mended_before.is_served(id) and not mended_after.is_served(id) {
      fail Fault.strands_an_apartment
    }

    if gains_a_weak_path(mended_before, mended_after, id, max_split) { fail Fault.splits_too_far }
  }

  for id: SplitterId, _ in before.net.splitters {
    output = first_output(before.net, id)
    if has_light(before.net, output)
        and not has_light(after.net, output)
        and not plan.repairs.any(repair => repair.puts_out.has(id)) {
      fail Fault.misstates_what_goes_dark
    }
  }

  if not plan.repairs.all(repair => repair.serves.any(id => named.has(id))) {
    fail Fault.serves_nobody_named
  }

  after.net
}

spec fn is_served(net: Network, apartment: ApartmentId) -> Bool {
  any path: List<End> { joins_to_line(net, path, apartment) }
}

fn gains_a_weak_path(before: Survey, after: Survey, id: ApartmentId, max_split: Nat) -> Bool {
  claim result == any path: List<End> {
    joins_to_line(after.net, path, id)
      and not joins_to_line(before.net, path, id)
      and ways_split(after.net.splitters, path) > max_split.value()
  }

  earlier = before.paths_to_line(id)
  after.paths_to_line(id).any(
    path => not earlier.has(path) and split_of(after.net.splitters, path).compare(max_split) > 0
  )
}

spec fn ways_split(splitters: [Splitter], path: [End]) -> Int {
  last = path.last() else return 1
  so_far = ways_split(splitters, path[..path.size - 1])
  :outputs(id) = last.fiber.group else return so_far
  so_far * (splitters.get(Int(id))?.outputs else 1)
}

fn split_of(splitters: [Splitter], path: [End]) -> Nat {
  claim result.value() == ways_split(splitters, path)

  var split = Nat.from_u64(1)
  for end in path {
    if end.fiber.group is :outputs(id) {
      split = split.mul(Nat.from_u64(u64(splitters[Int(id)].outputs)))
    }
  }

  split
}

// A splitter's outputs are all lit, or all dark.
fn first_output(net: Network, id: SplitterId) -> End {
  End {
    fiber: Fiber { group: :outputs(id), number: 1 },
    place: :enclosure(net.splitters[id].enclosure),
  }
}

// Marks the apartment's paths to the line as in use, and returns whether it has any.
fn Rehearsal.mark_in_use(edit self, before: Survey, apartment: ApartmentId) -> Bool {
  var has_path = false
  for earlier in before.traces(apartment) {
    now = tracing.trace_back(@net, earlier.path[0])
    if now.stop == :incoming {
      @in_use.extend(now.path)
      has_path = true
    }
  }

  has_path
}

fn Rehearsal.take_step(edit self, step: Step) {
  claim if succeeds {
    match step {
      :cut(a, b) => (old @net).splices.mates.get(a) == b
      :splice(a, b) => not (old @net).splices.mates.has(a) and not (old @net).splices.mates.has(b)
    }
  }

  claim every path: List<End> {
    if reaches_line(old @net, path) and every end in path { @in_use.has(end) } {
      reaches_line(@net, path)
    }
  }

  claim identical(@in_use, old @in_use)

  match step {
    :cut(a, b) => {
      if @net.splices.mates.get(a) != b { fail Fault.cuts_no_splice }
      if @in_use.has(a) or @in_use.has(b) { fail Fault.interrupts_service }
      @net.splices.cut(a, b)
    }
    :splice(a, b) => @net.splices.join(a, b) catch _ { fail Fault.splices_twice }
  }
}
