import ./buildings
import ./listing
import ./model { Building }
import ./plan_model
import ./report

type Limit = Int where 1 <= it <= 12

fn printed_plan(building: Building, max_split: Int) -> Text {
  net = listing.parse(building.listing())
  report.describe_plan(net, plan(Survey(net), Nat.from_u64(u64(max_split))))
}

// Returns the plan, so that a test can tell what it has tried.
fn compare(building: Building, max_split: Int) -> Text {
  printed = printed_plan(building, max_split)
  expect printed == plan_model.plan(building, max_split)
  printed
}

test "in any small building, the plan is the model's" (seed: u64, limit: Limit?) {
  _ = compare(buildings.cramped(seed), limit else 64)
}

// A quick run tries few seeds, and a change to the generator could leave a case out unnoticed.
test "the first small buildings have every kind of repair" {
  set_time_limit(120s)
  printed =
    List.filled_by(300, seed => compare(buildings.cramped(u64(seed)), 2 + seed % 9)).join("")
  expect ["Repair 4 ", ": cut S", ".in from ", ".in\n", "No repair"].filter(
    kind => not printed.contains(kind)
  ) == []
  expect printed.lines().any(line => line.starts_with("Repair") and line.count(",") == 2)
}
