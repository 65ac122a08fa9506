import ./helpers { box_with, end_named }

// A is served, and C would be if its drop were mended. A repair is who it serves and then its
// steps.
fn rehearse(repairs: [Str], unserved: Str, named: Str = "A B C", max_split: u64 = 64) {
  net = box_with("""
    splice street.1.1 to S.in; splice S.1 to a.1.1; splice S.2 to c.1.1
    cable c from box to apartment C; tube red 1; broken red.1
    """)
  plan = Plan {
    repairs: repairs.map(repair => {
      parts = repair.split(',').list()
      Repair { serves: apartments(net, parts[0]), steps: parts[1..].map(part => step(net, part)) }
    }),
    unserved: apartments(net, unserved),
  }

  _ = carry_out(Survey(net), Set.of(apartments(net, named)), Nat.from_u64(max_split), plan)
}

fn apartments(net: Network, names: Str) -> List<ApartmentId> {
  names.words().map(
    name => ApartmentId(net.apartments.find_where(each => each.name == name) else panic("who?"))
  )
}

fn step(net: Network, words: Str) -> Step {
  [verb, one, other] = words.words().list() else panic("a step is three words")
  (a, b) = (end_named(net, one), end_named(net, other))
  if verb == "cut" { :cut(a, b) } else { :splice(a, b) }
}

const serve_b = "splice S.3 b.white.1"

test "a sound plan passes" {
  expect rehearse([], "B C") succeeds
  expect rehearse(["B, splice S.4 b.white.1, cut b.white.1 S.4, {serve_b}"], "C") succeeds
}

test "a cut has to be of a splice that's there, and a splice of ends that are free" {
  expect rehearse(["B, cut S.3 b.white.1, {serve_b}"], "C") fails :cuts_no_splice
  expect rehearse(["B, cut S.2 b.white.1, {serve_b}"], "C") fails :cuts_no_splice
  expect rehearse(["B, splice S.2 b.white.1"], "C") fails :splices_twice
}

test "nobody may be interrupted, even for a moment, or after an earlier repair served them" {
  ends = each("S.1 a.white.1", "a.white.1 S.1", "S.in street.blue.1", "S.3 b.white.1")
  expect rehearse(["B, {serve_b}", ", cut {ends}, splice {ends}"], "C") fails :interrupts_service
}

test "a plan has to say who's served, and by which repair" {
  expect rehearse(["B"], "C") fails :misstates_who_is_served
  expect rehearse(["A B, {serve_b}"], "C") fails :misstates_who_is_served
  expect rehearse([", {serve_b}"], each("C", "B C")) fails :misstates_who_is_served
  expect rehearse([", {serve_b}", "B"], "C") fails :misstates_who_is_served
  expect rehearse(["B, {serve_b}"], each("", "B C")) fails :misstates_who_is_served
}

test "an apartment that's waiting for a break to be mended keeps its path" {
  expect rehearse(["B, cut S.2 c.red.1, splice S.2 b.white.1"], "C") fails :strands_an_apartment
}

test "no new path may be split more than the limit, even one that has a break" {
  expect rehearse([], "B C", max_split: 1) succeeds
  expect rehearse(["B, {serve_b}"], "C", max_split: 4) succeeds
  expect rehearse(["B, {serve_b}"], "C", max_split: 3) fails :splits_too_far

  through_t =
    "splice S.4 T.in, {each("cut S.2 c.red.1, splice T.1 c.red.1", "splice T.1 a.white.2")}"
  expect rehearse(["B, {serve_b}, {through_t}"], "C", max_split: 8) succeeds
  expect rehearse(["B, {serve_b}, {through_t}"], "C", max_split: 7) fails :splits_too_far
}

test "each repair has to serve a named apartment" {
  expect rehearse(["B, {serve_b}"], "C", "B") succeeds
  expect rehearse(["B, {serve_b}"], "C", "A C") fails :serves_nobody_named
  expect rehearse(["B, {serve_b}", ", splice S.4 b.white.2"], "C") fails :serves_nobody_named
}

// S is lit and serves nobody, and T is dark. A gets the street's fiber, or else one of S's outputs.
fn rehearse_putting_out(steps: [Str], puts_out: [Int]) {
  net = box_with("splice street.1.1 to S.in")
  repair = Repair {
    serves: apartments(net, "A"),
    steps: steps.map(words => step(net, words)),
    puts_out: puts_out.map(at => SplitterId(at)),
  }

  plan = Plan { repairs: [repair], unserved: apartments(net, "B") }
  _ = carry_out(Survey(net), net.all_apartments(), Nat.from_u64(64), plan)
}

test "a repair has to name just the splitters that it puts out" {
  taking_the_feed = ["cut street.blue.1 S.in", "splice street.blue.1 a.white.1"]
  expect rehearse_putting_out(taking_the_feed, [0]) succeeds
  expect rehearse_putting_out(taking_the_feed, []) fails :misstates_what_goes_dark
  expect rehearse_putting_out(taking_the_feed, [0, 1]) fails :misstates_what_goes_dark
  expect rehearse_putting_out(["splice S.1 a.white.1"], []) succeeds
  expect rehearse_putting_out(["splice S.1 a.white.1"], [0]) fails :misstates_what_goes_dark
}
