// Returns the first mistake in a listing whose lines are separated by semicolons.
pub fn mistake_in(lines: Str) -> Text {
  _ = parse(lines.replace(";", "\n")) catch e { return "{e.line_number}: {e.message}" }
  "no mistake"
}

test "reads cables and enclosures in any order, whatever the case of their names" {
  net = parse("""
    \u{feff}# A comment
    cable drop from HALL to apartment 1a\r
      tube White red green+ring

    building Linden Court
    enclosure hall Shaft #2
    cable second from apartment 1A to nowhere
      tube blue 24
      tube blue 1
    """)
  expect net.building == "Linden Court"
  expect net.enclosures.map(each => (each.name, each.location, each.parts.size))
    == [("hall", "Shaft #2", 1)]
  expect net.apartments.map(each => each.name) == ["1a"] and net.cables[0].to is :apartment(_)
  expect net.cables[0].tubes == [
    Tube { color: :white, coats: [Coat { color: :red }, Coat { color: :green, is_ringed: true }] },
  ]
  expect net.cables[1].tubes.map(tube => tube.coats.size) == [24, 1]
  expect net.cables[1].from == net.cables[0].to and net.cables[1].to == :nowhere
}

test "mistakes in headings" {
  expect mistake_in("") == "no mistake"
  expect mistake_in(";tube blue 2") == "2: expected building, cable or enclosure"
  expect mistake_in("building") == "1: expected: building NAME"
  expect mistake_in("building A;building B") == "2: the building already has a name"
  expect mistake_in("building A;tube blue 2") == "2: expected cable or enclosure"
  expect mistake_in("enclosure") == "1: expected: enclosure NAME [LOCATION]"
  expect mistake_in("enclosure a;enclosure A") == "2: there's already an enclosure named A"
  expect mistake_in("enclosure ../a") == "1: ../a can't be a name: use letters, digits, - and _"
  expect mistake_in("enclosure incoming") == "1: incoming is a reserved word, so it can't be a name"
  expect mistake_in("cable c to a") == "1: expected: cable NAME from PLACE to PLACE"
  expect mistake_in("cable c from incoming to a") == "1: there's no enclosure named a"
  expect mistake_in("cable c from incoming to").starts_with("1: a place is")
  expect mistake_in("enclosure a;cable c from a to a") == "2: both ends of c are in the same place"
}

test "mistakes in cables" {
  cable = "cable c from incoming to nowhere"
  expect mistake_in(cable) == "1: c has no tubes"
  expect mistake_in("{cable};tube red 1;{cable}") == "3: there's already a cable named c"
  expect mistake_in("{cable};tube blue").starts_with("2: expected: tube COLOR COUNT")
  expect mistake_in("{cable};tube mauve 2").starts_with("2: mauve isn't one of the colors: blue,")
  expect mistake_in("{cable};tube red red tan").starts_with("2: tan isn't one of the colors")
  expect mistake_in("{cable};splice a b").starts_with("2: expected tube")
  expect mistake_in("{cable};tube red {each(-1, 0, 25)}").starts_with("2: the color code covers")
}

// The next line is line 9, in the enclosure.
const box = "cable a from incoming to box;tube blue 4;tube red red red;cable b from box to nowhere;tube white 4;tube white 4;enclosure box;splitter S 1:4"

fn splices_after(lines: Str) -> List<Text> {
  net = parse("{box};{lines}".replace(";", "\n"))
  names =
    net.splices.mates.map((end, mate) => (fiber_name(net, end.fiber), fiber_name(net, mate.fiber)))
  names.filter(((one, other)) => one < other).map(((one, other)) => "{one} {other}")
}

test "splices by number, color and range" {
  expect splices_after("splice a.1.green to s.in") == ["S.in a.blue.3"]
  expect splices_after("splice S.3-4 to b.2.1-2") == ["S.3 b.2.1", "S.4 b.2.2"]
  expect splices_after("splice a.blue.1-2 to b.1.4-3") == ["a.blue.1 b.1.4", "a.blue.2 b.1.3"]
  expect splices_after("splice T.in to S.1;splitter T 1:2") == ["S.1 T.in"]
}

test "a fiber end can't be spliced twice" {
  expect mistake_in("{box};splice a.1.1-3 to b.1.1-3;splice S.in to A.blue.orange")
    == "10: a.blue.2 is already spliced to b.1.2"
  expect mistake_in("{box};splice a.1.1-2 to a.1.2-3")
    == "9: a.blue.2 is already spliced to a.blue.1"
  expect mistake_in("{box};splice S.1 to S.1") == "9: S.1 can't be spliced to itself"
}

test "a fiber's two ends are spliced separately, and each enclosure names its own splitters" {
  inside = "splitter S 1:2;splice c.1.1 to S.1"
  expect mistake_in("cable c from x to y;tube red 1;enclosure x;{inside};enclosure y;{inside}")
    == "no mistake"
}

test "mistakes in enclosures" {
  cases = [
    ("tube red 1", "9: expected splice or splitter, since this is under an enclosure"),
    ("splitter s 1:2", "9: there's already a splitter named s here"),
    ("splice S.1 S.2", "9: expected: splice FIBERS to FIBERS"),
    ("splice a.1.1-2 to S.1", "9: a.1.1-2 is 2 fibers, but S.1 is 1"),
    ("splice z.1.1 to S.1", "9: there's no cable named z"),
    ("splice a.1 to S.1", "9: box has no splitter a; for a cable, write CABLE.TUBE.FIBERS"),
    ("splice a to S.1", "9: expected CABLE.TUBE.FIBERS or SPLITTER.LEGS, not a"),
    ("splice a.green.1 to S.1", "9: a has no green tube"),
    ("splice b.white.1 to S.1", "9: b has more than one white tube, so give its number"),
    ("splice a.red.red to S.1", "9: a.red has more than one red fiber, so give its number"),
    ("splice a.3.1 to S.1", `9: there's no tube "3": they're numbered from 1 to 2`),
    ("splice a.1.0 to S.1", `9: there's no fiber "0": they're numbered from 1 to 4`),
    ("splice a.1.1 to S.1-5", `9: there's no output "5": they're numbered from 1 to 4`),
    ("enclosure other;splice a.1.1 to a.1.2", "10: a doesn't end in other"),
  ]
  for (lines, message) in cases { expect mistake_in("{box};{lines}") == message }
  expect mistake_in("{box};splitter T 1:{each(2, 256)}") == "no mistake"
  for ratio in ["", "8", "2:8", "1:1", "1:257"] {
    expect mistake_in("{box};splitter T {ratio}").starts_with("9: expected: splitter NAME")
  }
}

test "broken fibers" {
  net = parse("cable c from incoming to nowhere\nbroken red.2-3\ntube red 4")
  expect net.broken.map(fiber => fiber_name(net, fiber)) == ["c.red.2", "c.red.3"]
  expect mistake_in("cable c from incoming to nowhere;tube red 4;broken 2")
    == "3: expected: broken TUBE.FIBERS"
}

test "only an apartment's name can have a joiner" {
  name = "a{each("\u{200c}", "\u{200d}")}b"
  lines = each(
    "enclosure {name}",
    "cable {name} from incoming to nowhere",
    "enclosure e;splitter {name} 1:2",
  )
  expect mistake_in(lines).contains("can't be a name")
}

test "a name may be a Hindi or a Thai word" {
  expect mistake_in("enclosure {each("मंज़िल-1", "ชั้น1")}") == "no mistake"
}

// Unicode's own list of what a name can go on with. These blocks run from Devanagari to Lao.
test "a name can have whatever South and Southeast Asian words are spelled with" {
  ranges = unicode.property_ranges("XID_Continue") else panic("that's a property")
  for code in 0x900..0xf00 {
    c = Char.of(u32(code)) else panic("these are characters")
    is_spelling = ranges.chunks(2).any(range => range[0] <= code <= range[1])
    expect (mistake_in("enclosure a{c}") == "no mistake") == is_spelling
  }
}

test "a name can't hide an invisible mark" {
  expect mistake_in("enclosure a{each("\u{fe0f}", "\u{34f}", "\u{200b}")}")
    .contains("can't be a name")
}

test "in other names than an apartment's, ß matches ss" {
  expect mistake_in("""
    cable Straße from incoming to GROSS; tube red 1
    enclosure groß; splitter weiß 1:2; splice STRASSE.1.1 to weiss.in
    """)
    == "no mistake"
}
