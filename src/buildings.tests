// Buildings for the model, from five generators:
// - `altered`: one small building, with generated splices and breaks.
// - `generated`: any building, with every kind of cable, color and name.
// - `cramped`: one that has much to repair, and few enough paths to try them all.
// - `snapped`: one whose paths are mostly broken.
// - `cascaded`: one whose splitters feed one another.
import random { Rng }
import ./model { Building, Exit, Piece, Tube, color_code }

fn standard_tube(color: Str) -> Tube { Tube { color, coats: color_code[..3] } }

const pieces: List<Piece> = [
  Piece { name: "street", from: "incoming", to: "x", tubes: [standard_tube("red")] },
  Piece {
    name: "up",
    from: "x",
    to: "y",
    tubes: [
      standard_tube("green"),
      Tube { color: "yellow", coats: ["red", "red+ring", "black+ring"] },
    ],
  },
  Piece { name: "down", from: "y", to: "x", tubes: [standard_tube("blue")] },
  Piece { name: "a", from: "x", to: "apartment A", tubes: [standard_tube("white")] },
  Piece { name: "b", from: "apartment B", to: "y", tubes: [standard_tube("white")] },
  Piece { name: "c", from: "y", to: "apartment C", tubes: [standard_tube("black")] },
  Piece { name: "S", from: "x", to: "x", outputs: 3 },
  Piece { name: "T", from: "y", to: "y", outputs: 3 },
]

// These serve every apartment. They're made last, wherever the alterations have left both ends
// free.
const first_wiring: List<(Text, Text, Text)> = [
  ("x", "street.1.1", "S.in"),
  ("x", "S.1", "a.1.1"),
  ("x", "S.2", "up.2.1"),
  ("x", "S.3", "up.2.2"),
  ("y", "up.2.1", "T.in"),
  ("y", "T.1", "b.1.2"),
  ("y", "T.3", "c.1.1"),
]

pub type Position = Int where 0 <= it < 29
pub type Length = Int where 1 <= it <= 3
pub type Alteration = splice(in_x: Bool, Position, Position, Length) | snap(Position)

pub fn altered(alterations: [Alteration]) -> Building {
  var building = Building { enclosures: ["x", "y"], pieces }
  for alteration in alterations {
    match alteration {
      :splice(in_x, one, other, length) => {
        place = if in_x { "x" } else { "y" }
        ends = building.fibers_in(place)
        for step in 0..length {
          building.splice_if_free(
            place,
            ends[(one + step) % ends.size],
            ends[(other + step) % ends.size],
          )
        }
      }
      :snap(position) => {
        fiber = pieces.flat_map(piece => piece.fibers())[position]
        if not building.piece_of(fiber).is_splitter() { building.broken.push(fiber) }
      }
    }
  }

  for (place, one, other) in first_wiring { building.splice_if_free(place, one, other) }
  building
}

const color_names: List<Text> = color_code[..12] + ["clear"]

// The long ones make labels wrap. The last three have Hebrew or Arabic letters or digits.
const doors: List<Text> = [
  "1A",
  "1B",
  "2.01",
  "3/4",
  "Garden-flat-North",
  "Caretaker's-lodge",
  "Süd",
  "5\u{5d0}",
  "\u{628}6",
  "\u{667}",
]

pub fn generated(seed: u64) -> Building {
  var rng = random.new(seed)
  enclosures = List.filled_by(rng.between(1, 4), at => "box-{at + 1}")
  var building = Building { enclosures, pieces: any_cables(edit rng, enclosures) }
  for place in enclosures {
    for n in 0..rng.below(3) {
      building.pieces.push(Piece {
        name: "S{n}-{place}",
        from: place,
        to: place,
        outputs: rng.between(2, 8),
      })
    }
  }

  for _ in 0..rng.below(5) {
    splice_any_run(edit building, edit rng, pick(edit rng, enclosures))
  }

  lead_light_on(edit building, edit rng, 40)
  for _ in 0..rng.below(12) {
    splice_any_run(edit building, edit rng, pick(edit rng, enclosures))
  }

  breakable = building.pieces.filter(piece => not piece.is_splitter())
  for _ in 0..rng.below(5) {
    building.broken.push(pick(edit rng, pick(edit rng, breakable).fibers()))
  }

  building
}

fn pick<T: Copy>(edit rng: Rng, choices: [T]) -> T {
  rng.choice(choices) else panic("there's always a choice")
}

// Feeds, risers and drops, and then a few cables between any two places, listed in any order.
fn any_cables(edit rng: Rng, enclosures: [Text]) -> List<Piece> {
  apartments = doors.map(door => "apartment {door}")
  var spans = List<List<Text>>()
  for _ in 0..rng.between(1, 2) { spans.push(["incoming", pick(edit rng, enclosures)]) }
  for at in 1..enclosures.size {
    spans.push([pick(edit rng, enclosures[..at]), enclosures[at]])
  }

  for _ in 0..rng.between(1, 9) {
    spans.push([pick(edit rng, enclosures), pick(edit rng, apartments)])
  }

  anywhere = enclosures + apartments[..2] + ["incoming", "nowhere"]
  for _ in 0..rng.below(4) { spans.push(rng.sample(anywhere, 2)) }

  rng.shuffle(edit spans)
  var cables = List<Piece>()
  for at, edit ends in spans {
    rng.shuffle(edit ends)
    tubes = List.filled_by(pick(edit rng, [1, 1, 1, 2, 3]), _ => any_tube(edit rng))
    cables.push(Piece { name: "c{at}", from: ends[0], to: ends[1], tubes })
  }

  cables
}

fn any_tube(edit rng: Rng) -> Tube {
  color = pick(edit rng, color_names)
  size = if rng.chance(0.1) { rng.between(5, 26) } else { rng.between(1, 4) }
  if size <= color_code.size and rng.chance(0.7) {
    return Tube { color, coats: color_code[..size] }
  }

  Tube { color, coats: List.filled_by(size, _ => pick(edit rng, color_code + ["clear"])) }
}

// The run may be reversed, or go on into the next tube.
fn splice_any_run(edit building: Building, edit rng: Rng, place: Str) {
  ends = building.fibers_in(place)
  (one, other) = (rng.below(ends.size), rng.below(ends.size))
  direction = pick(edit rng, [1, 1, 1, -1])
  for step in 0..rng.between(1, 6) {
    if ends.get(one + step) is some(this) and ends.get(other + direction * step) is some(that) {
      building.splice_if_free(place, this, that)
    }
  }
}

// Splices lit ends onward, since few apartments would be served by chance.
fn lead_light_on(edit building: Building, edit rng: Rng, step_limit: Int) {
  var lit = building.fibers_in("incoming").flat_map(fiber => building.shine_into(fiber, "incoming"))
  for _ in 0..rng.below(step_limit) {
    lit.retain(exit => building.enclosures.has(exit.place))
    if lit.is_empty() { return }
    Exit { fiber, place } = lit.remove(rng.below(lit.size))
    piece = pick(edit rng, building.pieces.filter(each => each.from == place or each.to == place))
    onward = if piece.is_splitter() { "{piece.name}.in" } else { pick(edit rng, piece.fibers()) }
    building.splice_if_free(place, fiber, onward)
    if building.mate(place, fiber) is some(mate) { lit += building.shine_into(mate, place) }
  }
}

// A building with much to repair, and so few fibers between enclosures that every path can be
// tried.
pub fn cramped(seed: u64) -> Building {
  var rng = random.new(seed)
  enclosures = List.filled_by(rng.between(2, 4), at => "box-{at + 1}")
  var spans = List<List<Text>>()
  for _ in 0..rng.between(1, 2) { spans.push(["incoming", pick(edit rng, enclosures)]) }
  for at in 1..enclosures.size {
    spans.push([pick(edit rng, enclosures[..at]), enclosures[at]])
  }

  spans.push(rng.sample(enclosures + ["nowhere"], 2))
  for _ in 0..rng.between(2, 8) {
    spans.push([pick(edit rng, enclosures), "apartment {pick(edit rng, doors[..5])}"])
  }

  rng.shuffle(edit spans)
  var building = Building { enclosures, pieces: [] }
  for at, edit ends in spans {
    rng.shuffle(edit ends)
    sizes: List<Int> = match rng.below(if enclosures.size == 2 { 5 } else { 4 }) {
      0 | 1 => [1]
      2 => [2]
      3 => [1, 1]
      else => [2, 1]
    }

    tubes =
      sizes.map(size => Tube { color: pick(edit rng, color_names), coats: color_code[..size] })
    building.pieces.push(Piece { name: "c{at}", from: ends[0], to: ends[1], tubes })
  }

  for place in enclosures {
    for n in 0..rng.below(3) {
      outputs = rng.between(2, 3)
      building.pieces.push(Piece { name: "S{n}-{place}", from: place, to: place, outputs })
    }
  }

  lead_light_on(edit building, edit rng, 8)
  if rng.chance(0.5) { fill_a_dark_splitter(edit building, edit rng) }
  for _ in 0..rng.below(8) { lead_a_drop_back(edit building, edit rng) }
  for _ in 0..rng.below(4) {
    splice_any_run(edit building, edit rng, pick(edit rng, enclosures))
  }

  for _ in 0..rng.below(4) {
    building.broken.push(pick(edit rng, pick(edit rng, building.pieces[..spans.size]).fibers()))
  }

  building
}

// Splices an output to each of some cables, so that one repair may serve several apartments.
fn fill_a_dark_splitter(edit building: Building, edit rng: Rng) {
  place = pick(edit rng, building.enclosures)
  cables = building.pieces.filter(
    piece => not piece.is_splitter()
      and (piece.from == place or piece.to == place)
      and rng.chance(0.7)
  )
  building.pieces.push(Piece { name: "dark", from: place, to: place, outputs: max(cables.size, 2) })
  for at, cable in cables {
    building.splice_if_free(place, "dark.{at + 1}", pick(edit rng, cable.fibers()))
  }
}

// Splices a drop to a riser or a splitter, and that to another, as if toward the line.
fn lead_a_drop_back(edit building: Building, edit rng: Rng) {
  var place = "apartment {pick(edit rng, building.apartments())}"
  var fiber = pick(edit rng, building.fibers_in(place))
  for _ in 0..rng.between(1, 4) {
    piece = building.piece_of(fiber)
    place = piece.far_end(place)
    if not building.enclosures.has(place) { return }
    entry = if piece.is_splitter() { "{piece.name}.in" } else { fiber }
    outlets = building.fibers_in(place).filter(
      each => not each.ends_with(".in")
        and building.enclosures.has(building.piece_of(each).far_end(place))
    )
    outputs = outlets.filter(each => building.piece_of(each).is_splitter())
    choices = if outputs.is_empty() or rng.chance(0.6) { outlets } else { outputs }
    building.splice_if_free(place, entry, pick(edit rng, choices))
    fiber = building.mate(place, entry) else return
  }
}

// A building whose apartments were served, often by several paths, until most of those were broken.
// A repair then has little to take that nobody is waiting on.
pub fn snapped(seed: u64) -> Building {
  var rng = random.new(seed)
  enclosures = List.filled_by(rng.between(2, 3), at => "box-{at + 1}")
  var spans: List<(Text, Text, Int)> = [("incoming", "box-1", rng.between(1, 2))]
  for at in 1..enclosures.size {
    spans.push((enclosures[at - 1], enclosures[at], rng.between(2, 4)))
  }

  for door in doors[..rng.between(2, 4)] {
    spans.push((pick(edit rng, enclosures[1..]), "apartment {door}", rng.between(1, 3)))
  }

  var building = Building { enclosures, pieces: [] }
  for at, (from, to, size) in spans {
    tube = Tube { color: "red", coats: color_code[..size] }
    building.pieces.push(Piece { name: "c{at}", from, to, tubes: [tube] })
  }

  building.pieces.push(Piece { name: "S", from: "box-1", to: "box-1", outputs: rng.between(2, 4) })
  building.splice_if_free("box-1", "c0.1.1", "S.in")
  for place in enclosures { lead_light_away(edit building, edit rng, place) }
  if rng.chance(0.3) { fill_a_dark_splitter(edit building, edit rng) }
  for beam in building.lit_beams() {
    fibers = beam.exits[1..].map(exit => exit.fiber).filter(fiber => fiber.starts_with("c"))
    if rng.chance(0.9) { building.broken.push(pick(edit rng, fibers)) }
  }

  building
}

// Splices each lit end here to a cable that starts here, mostly to the one that's listed first.
fn lead_light_away(edit building: Building, edit rng: Rng, place: Str) {
  var lit = building.lit_exits().keys().filter(exit => exit.place == place)
  rng.shuffle(edit lit)
  for exit in lit {
    free = building.pieces
      .filter(piece => piece.from == place and not piece.is_splitter())
      .flat_map(piece => piece.fibers())
      .filter(fiber => building.mate(place, fiber) is none)
    if rng.choice(free.first_items(4)) is some(onward) {
      building.splice_if_free(place, exit.fiber, onward)
    }
  }
}

// A building with a lit splitter, and a dark one that feeds others. Those mostly lead to broken
// drops, so the paths that would be split furthest are waiting for a mend.
pub fn cascaded(seed: u64) -> Building {
  var rng = random.new(seed)
  street = Piece { name: "street", from: "incoming", to: "box", tubes: [short_tube(edit rng)] }
  splitters = List.filled_by(rng.between(3, 4), n => Piece {
    name: "S{n}",
    from: "box",
    to: "box",
    outputs: rng.between(2, 3),
  })

  var building = Building { enclosures: ["box"], pieces: [street] + splitters }
  building.splice_if_free("box", "street.1.1", "S0.in")
  var outputs = splitters[1].fibers()[1..] + ["S0.1"]
  for splitter in splitters[2..] {
    building.splice_if_free("box", pick(edit rng, outputs), "{splitter.name}.in")
    outputs += splitter.fibers()[1..]
  }

  for at, door in doors[..rng.between(2, 5)] {
    drop = Piece {
      name: "c{at}",
      from: "box",
      to: "apartment {door}",
      tubes: [short_tube(edit rng)],
    }

    building.pieces.push(drop)
    for fiber in drop.fibers() {
      output = pick(edit rng, outputs)
      building.splice_if_free("box", output, fiber)
      if rng.chance(if output.starts_with("S1.") { 0.1 } else { 0.7 }) {
        building.broken.push(fiber)
      }
    }
  }

  building
}

fn short_tube(edit rng: Rng) -> Tube {
  Tube { color: "red", coats: color_code[..rng.between(1, 2)] }
}
