// A slow, plain model of a building, which calls nothing of the program's. The program traces
// back from each apartment, whereas this shines light forward from the incoming line.

const plain_coats: List<Text> = [
  "blue", "orange", "green", "brown", "slate", "white", "red", "black", "yellow", "violet", "rose",
  "aqua",
]

// TIA-598.
pub const color_code: List<Text> = plain_coats + plain_coats.map(coat => "{coat}+ring")

pub data Tube { color: Text, coats: List<Text> }

// A cable, or a splitter if `from` and `to` are equal.
pub data Piece { name: Text, from: Text, to: Text, tubes: List<Tube> = [], outputs: Int = 0 }

pub data Building {
  enclosures: List<Text>,
  pieces: List<Piece>,
  splices: List<(Text, Text, Text)> = [],
  broken: List<Text> = [],
}

pub fn Piece.is_splitter(self) -> Bool { @from == @to }

pub fn Piece.fibers(self) -> List<Text> {
  if @is_splitter() {
    return List.filled_by(@outputs + 1, at => if at == 0 { "{@name}.in" } else { "{@name}.{at}" })
  }

  var fibers = List<Text>()
  for at, tube in @tubes {
    for number in 1..=tube.coats.size { fibers.push("{@name}.{at + 1}.{number}") }
  }

  fibers
}

// The colors of `fibers()`, in the same order.
pub fn Piece.coats(self) -> List<Text> {
  if @is_splitter() { @fibers().map(_ => "clear") } else { @tubes.flat_map(tube => tube.coats) }
}

fn Tube.line(self) -> Text {
  is_standard = @coats == color_code.first_items(@coats.size)
  "tube {@color} {if is_standard { "{@coats.size}" } else { @coats.join(" ") }}\n"
}

pub fn Building.piece_of(self, fiber: Str) -> Piece {
  @pieces.first_where(piece => piece.name == fiber.cut('.').0) else panic("no such piece")
}

pub fn Building.fibers_in(self, place: Str) -> List<Text> {
  @pieces
    .filter(piece => piece.from == place or piece.to == place)
    .flat_map(piece => piece.fibers())
}

// In the order that cables first name them.
pub fn Building.apartments(self) -> List<Text> {
  places = @pieces.flat_map(piece => [piece.from, piece.to])
  Set.of(places).keys().filter_map(place => "{try place.strip_prefix("apartment ")}")
}

pub fn Building.splice_if_free(edit self, place: Str, one: Str, other: Str) {
  if one != other and @mate(place, one) is none and @mate(place, other) is none {
    @splices.push((place, one, other))
  }
}

pub fn Building.cut(edit self, place: Str, fiber: Str) {
  @splices.retain(((at, one, other)) => at != place or (one != fiber and other != fiber))
}

pub fn Building.mate(self, place: Str, fiber: Str) -> Text? {
  for (at, one, other) in @splices {
    if at == place and one == fiber { return other }
    if at == place and other == fiber { return one }
  }

  none
}

pub fn Building.mended(self) -> Building { Building { ..self, broken: [] } }

pub fn Building.is_spliced(self, fiber: Str) -> Bool {
  @enclosures.any(place => @mate(place, fiber) is not none)
}

pub fn Building.listing(self) -> Text {
  var text = ""
  for piece in @pieces.filter(each => not each.is_splitter()) {
    text += "cable {piece.name} from {piece.from} to {piece.to}\n"
      + piece.tubes.map(tube => tube.line()).join("")
    for fiber in @broken {
      if fiber.strip_prefix("{piece.name}.") is some(rest) { text += "broken {rest}\n" }
    }
  }

  for place in @enclosures {
    text += "enclosure {place}\n"
    for piece in @pieces {
      if piece.is_splitter() and piece.from == place {
        text += "splitter {piece.name} 1:{piece.outputs}\n"
      }
    }

    for (at, one, other) in @splices {
      if at == place { text += "splice {one} to {@name_by_colors(other)}\n" }
    }
  }

  text
}

// A fiber, and the place where light comes out of it.
pub data Exit { fiber: Text, place: Text }

// A way that light could get to an apartment. It's lit if it starts at the incoming line.
pub data Beam { exits: List<Exit>, is_lit: Bool }

pub fn Beam.ends_in(self, apartment: Str) -> Bool {
  @exits[@exits.size - 1].place == "apartment {apartment}"
}

// Light that comes out of a splitter has been through its input.
pub fn Beam.passes(self, fiber: Str) -> Bool {
  @exits.any(
    exit => exit.fiber == fiber
      or (fiber.ends_with(".in") and exit.fiber.cut('.').0 == fiber.cut('.').0)
  )
}

pub fn Piece.far_end(self, near: Str) -> Text {
  if near == @from { @to } else { @from }
}

// Shines a light out of each end of every fiber, even a broken one, and lists where it gets to.
pub fn Building.beams(self) -> List<Beam> {
  var beams = List<Beam>()
  for piece in @pieces {
    for place in Set.of([piece.from, piece.to]) {
      for fiber in piece.fibers() {
        is_lit = piece.far_end(place) == "incoming" and not @broken.has(fiber)
        beams += @shine_on([Exit { fiber, place }]).map(exits => Beam { exits, is_lit })
      }
    }
  }

  beams
}

pub fn Building.shine_on(self, take so_far: List<Exit>) -> List<List<Exit>> {
  last = so_far[so_far.size - 1]
  if last.place.starts_with("apartment ") { return [so_far] }
  @shine_into(@mate(last.place, last.fiber) else return [], last.place)
    .filter(exit => not so_far.has(exit))
    .flat_map(exit => @shine_on(so_far + [exit]))
}

// Everywhere that the incoming line's light comes out, whether or not an apartment lies beyond.
pub fn Building.lit_exits(self) -> Set<Exit> {
  var lit = Set<Exit>()
  var to_visit = @fibers_in("incoming").flat_map(fiber => @shine_into(fiber, "incoming"))
  while to_visit.pop() is some(exit) {
    if lit.add(exit) and @mate(exit.place, exit.fiber) is some(mate) {
      to_visit += @shine_into(mate, exit.place)
    }
  }

  lit
}

// In the listing's order.
pub fn Building.lit_splitters(self) -> List<Piece> {
  lit = @lit_exits()
  @enclosures.flat_map(place => @pieces.filter(piece => lit.has(Exit {
    fiber: "{piece.name}.1",
    place,
  })))
}

// The unbroken paths from the incoming line to an apartment.
pub fn Building.lit_beams(self) -> List<Beam> {
  @fibers_in("incoming")
    .flat_map(fiber => @shine_into(fiber, "incoming"))
    .flat_map(exit => @shine_on([exit]))
    .map(exits => Beam { exits, is_lit: true })
}

// How many ways the light is split on its way along the beam.
pub fn Building.split_of(self, beam: Beam) -> Int {
  var split = 1
  for exit in beam.exits { split *= max(@piece_of(exit.fiber).outputs, 1) }
  split
}

pub fn Building.served(self) -> List<Text> {
  lit = @lit_beams()
  @apartments().filter(name => lit.any(beam => beam.ends_in(name)))
}

pub fn Building.shine_into(self, fiber: Str, place: Str) -> List<Exit> {
  piece = @piece_of(fiber)
  if @broken.has(fiber) { return [] }
  if not piece.is_splitter() { return [Exit { fiber, place: piece.far_end(place) }] }
  if not fiber.ends_with(".in") { return [] }
  piece.fibers()[1..].map(output => Exit { fiber: output, place })
}

// The report names a tube by its color, unless its cable has two of that color.
pub fn Building.printed_name(self, fiber: Str) -> Text {
  [cable, tube, number] = fiber.split('.').list() else return fiber
  colors = @piece_of(fiber).tubes.map(each => each.color)
  color = colors[position(tube)]
  if colors.count(each => each == color) == 1 { "{cable}.{color}.{number}" } else { fiber }
}

// A listing may name the fiber by its color too, unless its tube has two of that color.
fn Building.name_by_colors(self, fiber: Str) -> Text {
  [cable, tube, number] = fiber.split('.').list() else return fiber
  coats = @piece_of(cable).tubes[position(tube)].coats
  coat = coats[position(number)]
  printed = @printed_name(fiber)
  if coats.count(each => each == coat) == 1 { "{printed.cut_last('.').0}.{coat}" } else { printed }
}

fn position(number: Str) -> Int {
  (number.to_int() else panic("the model's names are numbers")) - 1
}
