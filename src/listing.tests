// Returns the first mistake in a listing whose lines are separated by semicolons.
fn mistake_in(lines: Str) -> Text {
  _ = parse(lines.replace(";", "\n")) catch e { return "{e.line_number}: {e.message}" }
  "no mistake"
}

test "reads cables and enclosures in any order, whatever the case of their names" {
  net = parse("""
    \u{feff}# A comment
    cable drop from HALL to apartment 1a\r
      tube White red green+ring

    building Linden Court
    enclosure hall Shaft #2
    cable second from apartment 1A to nowhere
      tube blue 24
      tube blue 1
    """)
  expect net.building == "Linden Court"
  expect net.enclosures.map(each => (each.name, each.location, each.parts.size))
    == [("hall", "Shaft #2", 1)]
  expect net.apartments.map(each => (each.name, each.cables.size)) == [("1a", 2)]
  expect net.cables[0].tubes == [
    Tube { color: :white, coats: [Coat { color: :red }, Coat { color: :green, is_ringed: true }] },
  ]
  expect net.cables[1].tubes.map(tube => tube.coats.size) == [24, 1]
  expect net.cables[1].from == net.cables[0].to and net.cables[1].to == :nowhere
}

test "mistakes in headings" {
  expect mistake_in("") == "no mistake"
  expect mistake_in(";tube blue 2") == "2: expected building, cable or enclosure"
  expect mistake_in("building") == "1: expected: building NAME"
  expect mistake_in("building A;building B") == "2: the building already has a name"
  expect mistake_in("building A;tube blue 2") == "2: expected cable or enclosure"
  expect mistake_in("enclosure") == "1: expected: enclosure NAME [LOCATION]"
  expect mistake_in("enclosure a;enclosure A") == "2: there's already an enclosure named A"
  expect mistake_in("enclosure ../a") == "1: ../a can't be a name: use letters, digits, - and _"
  expect mistake_in("enclosure incoming") == "1: incoming is a reserved word, so it can't be a name"
  expect mistake_in("cable c to a") == "1: expected: cable NAME from PLACE to PLACE"
  expect mistake_in("cable c from incoming to a") == "1: there's no enclosure named a"
  expect mistake_in("cable c from incoming to").starts_with("1: a place is")
  expect mistake_in("enclosure a;cable c from a to a") == "2: both ends of c are in the same place"
}

test "mistakes in cables" {
  cable = "cable c from incoming to nowhere"
  expect mistake_in(cable) == "1: c has no tubes"
  expect mistake_in("{cable};tube red 1;{cable}") == "3: there's already a cable named c"
  expect mistake_in("{cable};tube blue").starts_with("2: expected: tube COLOR COUNT")
  expect mistake_in("{cable};tube mauve 2").starts_with("2: mauve isn't one of the colors: blue,")
  expect mistake_in("{cable};tube red red tan").starts_with("2: tan isn't one of the colors")
  expect mistake_in("{cable};splice a b").starts_with("2: expected tube")
  expect mistake_in("{cable};tube red {each(-1, 0, 25)}").starts_with("2: the color code covers")
}
