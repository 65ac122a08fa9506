// Reads the caretaker's listing as a Network. README.md describes the format.
import unicode
import ./colors { Coat }
import ./naming
import ./network {
  Apartment, ApartmentId, Cable, CableId, Enclosure, EnclosureId, End, Fiber, Network, Place,
  Splitter, SplitterId, Tube,
}
import ./references { fiber_name }
import ./sections { Line, Section }

// No standard for passive optical networks splits a line further than this.
const max_outputs = 256

// The keys of the maps come from `naming.apartment_key` or `unicode.name_key`, so that names match
// in either case.
type Reader {
  network: Network = Network {},
  apartments: Map<Text, ApartmentId> = Map(),
  cables: Map<Text, CableId> = Map(),
  enclosures: Map<Text, EnclosureId> = Map(),
  splitters: Map<(EnclosureId, Text), SplitterId> = Map(),
}

// Sections can come in any order, so each kind is read before those that refer to it.
pub fn parse(text: Str) -> Network {
  all = sections.split(text)
  var reader = Reader {}
  for section in all {
    if section.kind is :building { reader.name_building(section) }
    if section.kind is :enclosure { reader.add_enclosure(section.heading) }
  }

  for section in all {
    if section.kind is :cable { reader.add_cable(section) }
  }

  for section in all {
    if section.kind is :enclosure { reader.fill_enclosure(section) }
  }

  reader.network
}

fn Reader.name_building(edit self, section: Section) {
  heading = section.heading
  if heading.words.size < 2 { fail heading.mistake("expected: building NAME") }
  if not @network.building.is_empty() { fail heading.mistake("the building already has a name") }
  if section.body.first() is some(line) { fail line.mistake("expected cable or enclosure") }
  @network.building = heading.words[1..].join(" ")
}

fn Reader.add_enclosure(edit self, heading: Line) {
  [_, name, ..] = heading.words else fail heading.mistake("expected: enclosure NAME [LOCATION]")
  key = checked_key(heading, name)
  if @enclosures.has(key) {
    fail heading.mistake("there's already an enclosure named {name}")
  }

  @network.enclosures.push(Enclosure { name, location: heading.words[2..].join(" ") })
  @enclosures[key] = EnclosureId.at(@network.enclosures, @network.enclosures.size - 1)
}

fn Reader.add_cable(edit self, section: Section) {
  heading = section.heading
  (name, from, to) = match heading.words {
    [_, named, "from", _, _, "to", ..] => (named, heading.words[3..5], heading.words[6..])
    [_, named, "from", _, "to", ..] => (named, heading.words[3..4], heading.words[5..])
    else => fail heading.mistake("expected: cable NAME from PLACE to PLACE")
  }

  key = checked_key(heading, name)
  if @cables.has(key) { fail heading.mistake("there's already a cable named {name}") }
  ends = [@place(heading, from), @place(heading, to)]
  if ends[0] == ends[1] {
    fail heading.mistake("both ends of {name} are in the same place")
  }

  @network.cables.push(Cable { name, from: ends[0], to: ends[1], tubes: [] })
  id = CableId.at(@network.cables, @network.cables.size - 1)
  @cables[key] = id
  for end in ends {
    if end is :enclosure(enclosure) { @network.enclosures[enclosure].parts.push(:cable(id)) }
  }

  for line in section.body {
    match line.words[0] {
      "tube" => @network.cables[id].tubes.push(parse_tube(line))
      "broken" => {}
      else => fail line.mistake("expected tube or broken, since this is under a cable")
    }
  }

  if @network.cables[id].tubes.is_empty() { fail heading.mistake("{name} has no tubes") }
  for line in section.body {
    if line.words[0] == "broken" { @add_break(id, line) }
  }
}

fn Reader.add_break(edit self, cable: CableId, line: Line) {
  usage = "expected: broken TUBE.FIBERS"
  [_, reference] = line.words else fail line.mistake(usage)
  (tube, some(fibers)) = reference.cut('.') else fail line.mistake(usage)
  @network.broken.extend(references.cable_fibers(@network, line, cable, tube, fibers))
}

fn Reader.fill_enclosure(edit self, section: Section) {
  id = @enclosures[unicode.name_key(section.heading.words[1])]
  for line in section.body {
    match line.words[0] {
      "splitter" => @add_splitter(id, line)
      "splice" => {}
      else => fail line.mistake("expected splice or splitter, since this is under an enclosure")
    }
  }

  for line in section.body {
    if line.words[0] == "splice" { @add_splices(id, line) }
  }
}

fn Reader.add_splitter(edit self, enclosure: EnclosureId, line: Line) {
  usage = "expected: splitter NAME 1:OUTPUTS, with 2 to {max_outputs} outputs"
  [_, name, ratio] = line.words else fail line.mistake(usage)
  outputs = ratio.strip_prefix("1:")?.to_int() else fail line.mistake(usage)
  if not 2 <= outputs <= max_outputs { fail line.mistake(usage) }
  key = (enclosure, checked_key(line, name))
  if @splitters.has(key) {
    fail line.mistake("there's already a splitter named {name} here")
  }

  @network.splitters.push(Splitter { name, outputs, enclosure })
  id = SplitterId.at(@network.splitters, @network.splitters.size - 1)
  @splitters[key] = id
  @network.enclosures[enclosure].parts.push(:splitter(id))
}

fn Reader.add_splices(edit self, enclosure: EnclosureId, line: Line) {
  [_, first, "to", second] = line.words else fail line.mistake("expected: splice FIBERS to FIBERS")
  these = @fibers_in(enclosure, line, first)
  those = @fibers_in(enclosure, line, second)
  if these.size != those.size {
    fail line.mistake(
      "{first} is {these.size.with_noun("fiber", "fibers")}, but {second} is {those.size}"
    )
  }

  place = Place.enclosure(enclosure)
  for at, fiber in these {
    @network.splices.join(End { fiber, place }, End { fiber: those[at], place }) catch refusal {
      fail line.mistake(match refusal {
        :same_end(end) => "{fiber_name(@network, end.fiber)} can't be spliced to itself"
        :taken(end, mate) => "{fiber_name(@network, end.fiber)} is already spliced to {fiber_name(@network, mate.fiber)}"
      })
    }
  }
}

fn Reader.fibers_in(self, enclosure: EnclosureId, line: Line, reference: Str) -> List<Fiber> {
  here = @network.enclosures[enclosure]
  match reference.split('.').list() {
    [name, tube, fibers] => {
      id = @cables.get(unicode.name_key(name))
        else fail line.mistake("there's no cable named {name}")
      if not here.parts.has(:cable(id)) { fail line.mistake("{name} doesn't end in {here.name}") }
      references.cable_fibers(@network, line, id, tube, fibers)
    }
    [name, legs] => {
      id = @splitters.get((enclosure, unicode.name_key(name))) else fail line.mistake(
        "{here.name} has no splitter {name}; for a cable, write CABLE.TUBE.FIBERS"
      )
      references.splitter_fibers(@network, line, id, legs)
    }
    else => fail line.mistake("expected CABLE.TUBE.FIBERS or SPLITTER.LEGS, not {reference}")
  }
}

// An apartment is added when a cable first names it.
fn Reader.place(edit self, line: Line, words: [Text]) -> Place {
  match words {
    ["incoming"] => :incoming
    ["nowhere"] => :nowhere
    ["apartment", name] => {
      if not naming.is_apartment_name(name) {
        fail line.mistake("an apartment's name can't have a comma or an unprintable character")
      }

      key = naming.apartment_key(name)
      if not @apartments.has(key) {
        @network.apartments.push(Apartment { name })
        @apartments[key] = ApartmentId.at(@network.apartments, @network.apartments.size - 1)
      }

      :apartment(@apartments[key])
    }
    [name] => :enclosure(
      @enclosures.get(unicode.name_key(name))
        else fail line.mistake("there's no enclosure named {name}")
    )
    else => fail line.mistake("a place is an enclosure's name, apartment NAME, incoming or nowhere")
  }
}

fn parse_tube(line: Line) -> Tube {
  [_, color, _, ..] = line.words
    else fail line.mistake("expected: tube COLOR COUNT, or tube COLOR and each fiber's color")
  Tube {
    color: colors.parse_color(color) else fail line.mistake(not_a_color(color)),
    coats: parse_coats(line, line.words[2..]),
  }
}

fn parse_coats(line: Line, words: [Text]) -> List<Coat> {
  if words is [word] and word.to_int() is some(count) {
    if not 1 <= count <= colors.fibers_in_code {
      fail line.mistake(
        "the color code covers 1 to {colors.fibers_in_code} fibers; for more, list their colors"
      )
    }

    return List.filled_by(count, at => colors.standard_coat(at + 1))
  }

  words.map(word => colors.parse_coat(word) else fail line.mistake(not_a_color(word)))
}

fn not_a_color(word: Str) -> Text {
  names = colors.Color.all.map(color => color.name).join(", ")
  "{word} isn't one of the colors: {names}"
}

const reserved_words: List<Text> = ["apartment", "incoming", "nowhere", "to"]

// An enclosure's name becomes a file's, and a dot would be ambiguous in a reference to a fiber.
fn checked_key(line: Line, name: Str) -> Text {
  key = unicode.name_key(name)
  if reserved_words.has(key) {
    fail line.mistake("{name} is a reserved word, so it can't be a name")
  }

  for c in unicode.nfc(name).chars {
    if not (unicode.is_letter(c) or is_visible_mark(c) or unicode.is_digit(c) or c is '-' | '_') {
      fail line.mistake("{name} can't be a name: use letters, digits, - and _")
    }
  }

  key
}

// Such as an accent, or a vowel sign in Hindi or Thai.
fn is_visible_mark(c: Char) -> Bool {
  unicode.category(c) is :nonspacing_mark | :spacing_mark and not unicode.is_default_ignorable(c)
}
