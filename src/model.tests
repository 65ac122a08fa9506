// A slow, plain model of a small building, which calls nothing of the program's. The program traces
// back from each apartment, whereas this shines light forward from the incoming line.

// A cable with tubes of three fibers, or a splitter with three outputs if `from` and `to` are
// equal.
data Piece { name: Text, from: Text, to: Text, tubes: Int = 1 }

const pieces: List<Piece> = [
  Piece { name: "street", from: "incoming", to: "x" },
  Piece { name: "up", from: "x", to: "y", tubes: 2 },
  Piece { name: "down", from: "y", to: "x" },
  Piece { name: "a", from: "x", to: "apartment A" },
  Piece { name: "b", from: "apartment B", to: "y" },
  Piece { name: "c", from: "y", to: "apartment C" },
  Piece { name: "S", from: "x", to: "x" },
  Piece { name: "T", from: "y", to: "y" },
]

pub const enclosures: List<Text> = ["x", "y"]
pub const apartments: List<Text> = ["A", "B", "C"]

// These serve every apartment. They're made last, wherever the repairs have left both ends free.
const first_wiring: List<(Text, Text, Text)> = [
  ("x", "street.1.1", "S.in"),
  ("x", "S.1", "a.1.1"),
  ("x", "S.2", "up.2.1"),
  ("x", "S.3", "up.2.2"),
  ("y", "up.2.1", "T.in"),
  ("y", "T.1", "b.1.2"),
  ("y", "T.3", "c.1.1"),
]

pub type Choice = Int where 0 <= it < 29
pub type Length = Int where 1 <= it <= 3
pub type Repair = splice(in_x: Bool, Choice, Choice, Length) | snap(Choice)

pub data Building { splices: List<(Text, Text, Text)> = [], broken: List<Text> = [] }

fn Piece.is_splitter(self) -> Bool { @from == @to }

fn Piece.fibers(self) -> List<Text> {
  if @is_splitter() { return ["in", "1", "2", "3"].map(leg => "{@name}.{leg}") }
  List.filled_by(3 * @tubes, at => "{@name}.{at / 3 + 1}.{at % 3 + 1}")
}

fn piece_of(fiber: Str) -> Piece {
  pieces.first_where(piece => piece.name == fiber.cut('.').0) else panic("no such piece")
}

pub fn fibers_of(piece: Str) -> List<Text> { piece_of(piece).fibers() }

pub fn fibers_in(place: Str) -> List<Text> {
  pieces.filter(piece => piece.from == place or piece.to == place).flat_map(piece => piece.fibers())
}

pub fn Building.new(repairs: [Repair]) -> Building {
  var building = Building {}
  for repair in repairs {
    match repair {
      :splice(in_x, one, other, length) => {
        place = if in_x { "x" } else { "y" }
        ends = fibers_in(place)
        for step in 0..length {
          building.splice_if_free(
            place,
            ends[(one + step) % ends.size],
            ends[(other + step) % ends.size],
          )
        }
      }
      :snap(choice) => {
        fiber = pieces.flat_map(piece => piece.fibers())[choice]
        if not piece_of(fiber).is_splitter() { building.broken.push(fiber) }
      }
    }
  }

  for (place, one, other) in first_wiring { building.splice_if_free(place, one, other) }
  building
}

fn Building.splice_if_free(edit self, place: Str, one: Str, other: Str) {
  if one != other and @mate(place, one) is none and @mate(place, other) is none {
    @splices.push((place, one, other))
  }
}

pub fn Building.mate(self, place: Str, fiber: Str) -> Text? {
  for (at, one, other) in @splices {
    if at == place and one == fiber { return other }
    if at == place and other == fiber { return one }
  }

  none
}

pub fn Building.listing(self) -> Text {
  var text = ""
  for piece in pieces.filter(each => not each.is_splitter()) {
    text += "cable {piece.name} from {piece.from} to {piece.to}\n"
      + "tube red 3\n".repeat(piece.tubes)
    for fiber in @broken {
      if fiber.strip_prefix("{piece.name}.") is some(rest) { text += "broken {rest}\n" }
    }
  }

  for place in enclosures {
    text += "enclosure {place}\n"
    for piece in pieces {
      if piece.is_splitter() and piece.from == place { text += "splitter {piece.name} 1:3\n" }
    }

    for (at, one, other) in @splices {
      if at == place { text += "splice {one} to {other}\n" }
    }
  }

  text
}

// Lists every way that light gets to an apartment: the fibers that it passes, and then the place.
pub fn Building.lit_paths(self) -> List<List<Text>> {
  fibers_in("incoming").flat_map(fiber => @shine_into(fiber, "incoming"))
}

fn Building.shine_into(self, fiber: Str, place: Str) -> List<List<Text>> {
  piece = piece_of(fiber)
  if @broken.has(fiber) { return [] }
  if not piece.is_splitter() {
    return @shine_out_of(fiber, if place == piece.from { piece.to } else { piece.from })
  }

  if not fiber.ends_with(".in") { return [] }
  preceded_by(fiber, piece.fibers()[1..].flat_map(output => @shine_out_of(output, place)))
}

fn Building.shine_out_of(self, fiber: Str, place: Str) -> List<List<Text>> {
  if place.starts_with("apartment") { return [[fiber, place]] }
  preceded_by(fiber, @shine_into(@mate(place, fiber) else return [], place))
}

fn preceded_by(fiber: Str, take paths: List<List<Text>>) -> List<List<Text>> {
  for edit path in paths { path.insert(0, fiber) }
  paths
}
