import random
import ./buildings
import ./helpers
import ./model { Building }
import ./plan_model
import ./report

type Limit = Int where 1 <= it <= 12

fn printed_plan(lines: Str, names: [Text], max_split: Int = 64) -> Text {
  net = helpers.network_of(lines)
  named = helpers.apartments_named(net, names)
  report.describe_plan(net, named, plan(Survey(net), named, Nat.from_u64(u64(max_split))))
}

fn some_apartments(building: Building, seed: u64) -> List<Text> {
  var rng = random.new(~seed)
  building.apartments().filter(_ => rng.chance(0.5))
}

// Returns the plan, so that a test can tell what it has tried.
fn compare(building: Building, named: [Text], max_split: Int) -> Text {
  printed = printed_plan(building.listing(), named, max_split)
  expect printed == plan_model.plan(building, named, max_split)
  printed
}

test "in any cramped building, the plan is the model's" (seed: u64, limit: Limit?) {
  building = buildings.cramped(seed)
  _ = compare(building, building.apartments(), limit else 64)
  _ = compare(building, some_apartments(building, seed), limit else 64)
}

// A quick run tries few seeds, and a change to the generator could leave a case out unnoticed.
test "300 fixed cramped buildings have every kind of repair" {
  set_time_limit(120s)
  printed = List
    .filled_by(300, seed => {
      building = buildings.cramped(u64(seed))
      compare(building, building.apartments(), 2 + seed % 9)
    })
    .join("")
  expect [
    "Repair 4 ", ": cut S", ".in from ", ".in\n", "goes dark", "gives up", "No repair",
    "Too little",
  ].filter(kind => not printed.contains(kind)) == []
  expect printed.lines().any(line => line.starts_with("Repair") and line.count(",") == 2)
}

test "where apartments are waiting on breaks, the plan is the model's" (seed: u64) {
  building = buildings.snapped(seed)
  _ = compare(building, some_apartments(building, seed), 64)
}

test "in many of 100 fixed snapped buildings, a plan has to protect an apartment that isn't named" {
  set_time_limit(120s)
  count = List.filled_by(100, seed => u64(seed)).count(seed => {
    building = buildings.snapped(seed)
    named = some_apartments(building, seed)
    compare(building, named, 64) != plan_model.plan_protecting(building, named, [], 64).0
  })

  expect count >= 10
}

test "where splitters feed splitters, the plan is the model's" (seed: u64, limit: Limit) {
  building = buildings.cascaded(seed)
  _ = compare(building, building.apartments(), limit)
  _ = compare(building, some_apartments(building, seed), limit)
}

test "in many of 300 fixed cascaded buildings, only a path with a break is over the limit" {
  set_time_limit(120s)
  count = List.filled_by(300, seed => u64(seed)).count(seed => {
    building = buildings.cascaded(seed)
    named = some_apartments(building, seed)
    _ = compare(building, named, 9)
    unlimited = plan_model.plan_protecting(building, named, [], 1000).1
    weak = plan_model.new_paths_split_over(building, unlimited, 9)
    not weak.is_empty() and not unlimited.lit_beams().any(beam => weak.has(beam))
  })

  expect count >= 10
}

// Follows the printed plan on the model, as the caretaker would, without asking how it was chosen.
fn follow(start: Building, named: [Text], max_split: Int) {
  var building = copy start
  printed = printed_plan(start.listing(), named, max_split)
  for repair in printed.split_text("Repair ").list()[1..] {
    lines = repair.lines()
    before = copy building
    (lit, served) = (before.lit_beams(), before.served())
    body = lines.filter_map(line => "{try line.strip_prefix("  ")}")
    step_count = body.count(line => line.contains(": cut ") or line.contains(": splice "))
    for line in body[..step_count] {
      take_step(edit building, line)
      expect Set.of(building.lit_beams()).has_all(Set.of(lit))
    }

    expect body[step_count..] == plan_model.warnings(before, building)
    expect plan_model.new_paths_split_over(before, building, max_split) == []
    names = building.served().filter(name => not served.has(name))
    expect lines[0].cut(' ').1 == "serves {names.join(", ")}"
    expect names.any(name => named.has(name))
  }

  expect printed.lines().filter(line => line.starts_with("Too "))
    == plan_model.light_warning(building, max_split).lines()
  expect Set.of(building.mended().served()).has_all(Set.of(start.mended().served()))
}

fn take_step(edit building: Building, line: Str) {
  [_, where_it_is, verb, first, _, second] = line.words().list() else panic("a step has six words")
  place = where_it_is.trim_suffix(":")
  fibers = Map.of(building.fibers_in(place), fiber => (building.printed_name(fiber), fiber))
  (one, other) = (fibers[first], fibers[second])
  if verb == "cut" {
    expect building.mate(place, one) == other
    building.cut(place, one)
  } else {
    expect one != other
      and building.mate(place, one) is none
      and building.mate(place, other) is none
    building.splices.push((place, one, other))
  }
}

test "in any building, following the plan does what it says and harms nobody" (
  seed: u64,
  limit: Limit?,
) {
  for building in [
    buildings.generated(seed),
    buildings.cramped(seed),
    buildings.snapped(seed),
    buildings.cascaded(seed),
  ] {
    follow(building, building.apartments(), limit else 64)
    follow(building, some_apartments(building, seed), limit else 64)
  }
}

test "after any alterations, following the plan does what it says and harms nobody" (
  alterations: List<buildings.Alteration>,
  limit: Limit?,
  seed: u64,
) {
  building = buildings.altered(alterations)
  follow(building, building.apartments(), limit else 64)
  follow(building, some_apartments(building, seed), limit else 64)
}

// This is the case behind NOTES.md's rule on light that a step sends down an old splice.
test "the steps start at the line, even if the first lights a path that a later one cuts" {
  lines = """
    cable street from incoming to hall; tube blue 1
    cable up from hall to attic; tube red 1
    cable a from attic to apartment A; tube white 1
    enclosure hall
    enclosure attic; splitter S 1:128; splice up.1.1 to S.in; splice S.1 to a.1.1
    """
  expect printed_plan(lines, ["A"]).lines() == [
    "Repair 1 serves A",
    "  in hall: splice street.blue.1 to up.red.1",
    "  in attic: cut up.red.1 from S.in",
    "  in attic: cut a.white.1 from S.1",
    "  in attic: splice up.red.1 to a.white.1",
    "1 of 1 apartment would be served",
  ]
}

// The plan for A alone. B isn't named, and only waits for its drop to be mended.
fn plan_beside_a_break(in_hall: Str, in_attic: Str, more_lines: Str = "") -> List<Text> {
  lines = """
    cable street from incoming to hall; tube blue 1
    cable a from attic to apartment A; tube white 1
    cable b from attic to apartment B; tube white 2; broken white.1-2
    cable up from hall to attic; tube red 2; {more_lines}
    enclosure hall; splitter S 1:2; splice street.1.1 to S.in; {in_hall}
    enclosure attic; {in_attic}
    """
  printed = printed_plan(lines, ["A"]).lines()
  printed[..printed.size - 1].map(line => "{line.trim()}")
}

test "an apartment that's waiting for a break to be mended keeps its path, though it isn't named" {
  (in_hall, in_attic) = ("splice S.1 to up.1.1", "splice up.1.1 to b.1.1")
  expect plan_beside_a_break(in_hall, in_attic) == [
    "Repair 1 serves A",
    "in hall: splice S.2 to up.red.2",
    "in attic: splice up.red.2 to a.white.1",
  ]
  expect plan_beside_a_break(in_hall, in_attic, "broken red.2") == ["No repair found for A"]
}

test "an apartment that isn't named keeps no fiber that mending wouldn't light" {
  expect plan_beside_a_break("splice S.1 to up.1.1", "splice up.1.1-2 to b.1.1-2") == [
    "Repair 1 serves A",
    "in hall: splice S.2 to up.red.2",
    "in attic: cut up.red.2 from b.white.2",
    "in attic: splice up.red.2 to a.white.1",
  ]
}

test "of two broken paths, an apartment that isn't named keeps whichever the repair doesn't need" {
  (broken, taken) = each((1, 2), (2, 1))
  expect plan_beside_a_break(
    "splice S.1-2 to up.1.1-2",
    "splice up.1.1-2 to b.1.1-2",
    "broken red.{broken}",
  )
    == [
      "Repair 1 serves A",
      "in attic: cut up.red.{taken} from b.white.{taken}",
      "in attic: splice up.red.{taken} to a.white.1",
      "gives up a broken path to B",
    ]
}

// B's first path has the only idle output, and its second has the riser's only whole fiber.
test "a repair doesn't take from both of an apartment's broken paths, even to go through a splitter" {
  in_hall = "splice S.1 to up.1.1; splice S.2 to c.1.1; splice road.1.1 to up.1.2"
  in_attic = "splice up.1.1-2 to b.1.1-2"
  more_lines = """
    broken red.1; cable road from incoming to hall; tube blue 1
    cable c from hall to apartment C; tube white 1
    """
  expect plan_beside_a_break(in_hall, in_attic, more_lines) == [
    "Repair 1 serves A",
    "in attic: cut up.red.2 from b.white.2",
    "in attic: splice up.red.2 to a.white.1",
    "gives up a broken path to B",
  ]
}

test "an apartment that isn't named may lose its only path if a later repair gives it another" {
  lines = """
    cable street from incoming to hall; tube blue 1
    cable a from hall to apartment A; tube white 1
    cable b from hall to apartment B; tube white 2; broken white.1-2
    cable c from hall to apartment C; tube white 1
    cable up from hall to attic; tube red 1
    enclosure hall; splitter S 1:2; splitter T 1:2; splice street.1.1 to S.in
    splice S.1 to b.1.1; splice S.2 to up.1.1; splice T.1 to b.1.2; splice T.2 to c.1.1
    enclosure attic
    """
  expect printed_plan(lines, ["A", "C"]).lines() == [
    "Repair 1 serves A",
    "  in hall: cut S.1 from b.white.1",
    "  in hall: splice S.1 to a.white.1",
    "  gives up a broken path to B",
    "Repair 2 serves C",
    "  in hall: cut S.2 from up.red.1",
    "  in hall: splice S.2 to T.in",
    "2 of 3 apartments would be served",
  ]
}
