// Plans by the rules in README.md and NOTES.md, the slow way: it lists every new path, and tries
// each on the model's building. It calls nothing of the planner's.
import ./model { Beam, Building, Exit, Piece }

// Its exits go from the apartment toward the line, and the first `kept` of them are the kept part.
data Path { exits: List<Exit>, kept: Size }

// The preferences are in order, down to `fibers`. No two different repairs tie in them.
data Trial {
  fewer_served: Int = 0,
  puts_out_a_splitter: Bool,
  apartment: Int,
  has_no_splitter: Bool,
  splices: Int,
  cuts: Int,
  fibers: List<(Bool, Int, Int)>,
}

Trial is Ordered

// What's known of the building before a repair.
data Before {
  building: Building,
  lit: List<Beam>,
  mended: List<Beam>,
  unserved: List<Text>,
  wanting: List<Text>,  // The named apartments that are unserved.
  protected: [Text],
}

pub fn plan(building: Building, named: [Text], max_split: Int) -> Text {
  protected = building.mended().served()
  (text, after) = plan_protecting(building, named, [], max_split)
  if Set.of(after.mended().served()).has_all(Set.of(protected)) { return text }
  plan_protecting(building, named, protected, max_split).0
}

// After each repair, mending every break would serve those in `protected`. Also returns the
// building as the plan leaves it.
pub fn plan_protecting(
  take building: Building,
  named: [Text],
  protected: [Text],
  max_split: Int,
) -> (Text, Building) {
  var text = "", number = 0
  loop {
    served = building.served()
    unserved = building.apartments().filter(name => not served.has(name))
    wanting = unserved.filter(name => named.has(name))
    before = Before {
      building,
      lit: building.lit_beams(),
      mended: building.mended().beams(),
      unserved,
      wanting,
      protected,
    }

    (_, path) = before.repairs(max_split).min_by(repair => repair.0) else {
      if not wanting.is_empty() { text += "No repair found for {wanting.join(", ")}\n" }
      text += light_warning(building, max_split)
      total = building.apartments().size.with_noun("apartment", "apartments")
      return ("{text}{served.size} of {total} would be served\n", building)
    }

    steps = lay(edit building, path)
    lines = steps + warnings(before.building, building)
    number += 1
    names = building.served().filter(name => unserved.has(name))
    text += "Repair {number} serves {names.join(", ")}\n{lines.map(line => "  {line}\n").join("")}"
  }
}

// What has to follow the steps of a repair that makes this change.
pub fn warnings(before: Building, after: Building) -> List<Text> {
  var lines =
    put_out(before, after).map(splitter => "in {splitter.from}: {splitter.name} goes dark")
  (had, has) = (before.mended().lit_beams(), after.mended().lit_beams())
  losers = before.apartments()
    .filter(name => has.count(beam => beam.ends_in(name)) < had.count(beam => beam.ends_in(name)))
  if not losers.is_empty() { lines.push("gives up a broken path to {losers.join(", ")}") }
  lines
}

// What has to come just before the last line of a plan that leaves the building like this.
pub fn light_warning(building: Building, max_split: Int) -> Text {
  strong = building.lit_beams().filter(beam => building.split_of(beam) <= max_split)
  names = building.served().filter(name => not strong.any(beam => beam.ends_in(name)))
  if names.is_empty() { "" } else { "Too little light for {names.join(", ")}\n" }
}

fn put_out(before: Building, after: Building) -> List<Piece> {
  still_lit = after.lit_splitters()
  before.lit_splitters().filter(splitter => not still_lit.has(splitter))
}

// The best repair for each kept part.
fn Before.repairs(self, max_split: Int) -> List<(Trial, Path)> {
  var repairs = List<(Trial, Path)>()
  lit = @building.lit_exits()
  for beam in @building.beams() {
    apartment = @wanting.find_where(name => beam.ends_in(name)) else continue
    top = beam.exits[0]
    if @building.broken.has(top.fiber) or top.fiber.ends_with(".in") { continue }
    if not @building.enclosures.has(entry_of(@building, top).place) { continue }

    kept = Path { exits: beam.exits.reversed(), kept: beam.exits.size }
    trials = paths_from(@building, kept, @untouchable(kept), lit)
      .map(path => (trial(@building, path, apartment), path))
    for (tried, path) in trials.sorted_by(each => each.0) {
      count = @count_served_by(path, max_split) else continue
      repairs.push((Trial { ..tried, fewer_served: -count }, path))
      break
    }
  }

  repairs
}

// The fibers that are broken, that serve anyone, or by which the kept part leads to an apartment.
fn Before.untouchable(self, kept: Path) -> Set<Text> {
  entry = entry_of(@building, kept.exits[kept.kept - 1])
  var alone = @building.mended()
  alone.cut(entry.place, entry.fiber)
  onward = alone.shine_into(entry.fiber, entry.place).flat_map(exit => alone.shine_on([exit]))
  exits = onward.flat_map(each => each) + @lit.flat_map(beam => beam.exits)
  Set.of(@building.broken + exits.map(exit => exit.fiber))
}

// Where the light goes in that comes out here.
fn entry_of(building: Building, exit: Exit) -> Exit {
  piece = building.piece_of(exit.fiber)
  if piece.is_splitter() { return Exit { ..exit, fiber: "{piece.name}.in" } }
  Exit { ..exit, place: piece.far_end(exit.place) }
}

fn paths_from(building: Building, so_far: Path, barred: Set<Text>, lit: Set<Exit>) -> List<Path> {
  place = entry_of(building, so_far.exits[so_far.exits.size - 1]).place
  var paths = List<Path>()
  for fiber in building.fibers_in(place) {
    if barred.has(fiber) or so_far.exits.any(exit => exit.fiber == fiber) { continue }
    (piece, exit) = (building.piece_of(fiber), Exit { fiber, place })
    path = Path { ..so_far, exits: so_far.exits + [exit] }
    if piece.is_splitter() or piece.far_end(place) == "incoming" {
      if lit.has(exit) { paths.push(path) }
    } else if building.enclosures.has(piece.far_end(place)) {
      paths += paths_from(building, path, barred, lit)
    }
  }

  paths
}

fn trial(building: Building, path: Path, apartment: Int) -> Trial {
  fibers = path.exits.map(exit => {
    piece = building.piece_of(exit.fiber)
    listed = building.pieces.find(piece) else panic("it's the building's")
    (piece.is_splitter(), listed, piece.fibers().find(exit.fiber) else panic("it's the piece's"))
  })

  var after = copy building
  steps = lay(edit after, path)
  Trial {
    puts_out_a_splitter: not put_out(building, after).is_empty(),
    apartment,
    has_no_splitter: not fibers.any(fiber => fiber.0),
    splices: steps.count(step => step.contains(": splice ")),
    cuts: steps.count(step => step.contains(": cut ")),
    fibers,
  }
}

fn lay(edit building: Building, path: Path) -> List<Text> {
  var steps = List<Text>()
  for at in reverse 1..path.exits.size {
    Exit { fiber: one, place } = path.exits[at]
    other = entry_of(building, path.exits[at - 1]).fiber
    if building.mate(place, one) == other { continue }
    for end in [one, other] {
      mate = building.mate(place, end) else continue
      steps.push("in {place}: cut {building.printed_name(end)} from {building.printed_name(mate)}")
      building.cut(place, end)
    }

    steps.push("in {place}: splice {building.printed_name(one)} to {building.printed_name(other)}")
    building.splices.push((place, one, other))
  }

  steps
}

// None if the path would be dark, would be split too far, or would strand another apartment.
fn Before.count_served_by(self, path: Path, max_split: Int) -> Int? {
  var after = copy @building
  _ = lay(edit after, path)
  new = after.lit_beams().filter(beam => not @lit.has(beam))
  if not new.any(beam => beam.exits.reversed().first_items(path.exits.size) == path.exits) {
    return none
  }

  if not new_paths_split_over(@building, after, max_split).is_empty() { return none }
  mended = after.mended()
  if not Set.of(mended.served()).has_all(Set.of(@protected)) { return none }
  for taken in path.exits[path.kept..] {
    for name in @wanting {
      if @mended.any(beam => beam.passes(taken.fiber) and beam.ends_in(name))
          and not mended.shine_on([taken])
            .any(exits => Beam { exits, is_lit: true }.ends_in(name)) {
        return none
      }
    }
  }

  @wanting.count(name => new.any(beam => beam.ends_in(name)))
}

// Breaks count as mended, and it doesn't matter whose the paths are.
pub fn new_paths_split_over(before: Building, after: Building, max_split: Int) -> List<Beam> {
  earlier = before.mended().lit_beams()
  after.mended()
    .lit_beams()
    .filter(beam => not earlier.has(beam) and after.split_of(beam) > max_split)
}
