import ./helpers { box_with, first_enclosure, network_of }
import ./network { Network }
import ./reading { KeyLine }

fn drawn(net: Network) -> Text { draw(Survey(net), first_enclosure(net)) }

test "draws and labels every fiber" {
  picture = drawn(box_with("splice street.1.1 to a.1.1; splice S.1 to b.1.1"))
  expect picture.count(`class="fiber"`) == 25
  expect picture.count(">A<") == 2 and picture.count(">dark, to B<") == 3
  expect picture.contains(">to apartment A<") and picture.contains(">to apartment B, NOT SERVED<")
}

test "an empty enclosure has a sheet, and the caretaker's words are escaped" {
  picture = drawn(network_of("building Smith & Sons; enclosure x <behind> the door"))
  expect picture.contains(">Smith &amp; Sons · &lt;behind&gt; the door<")
}

test "draws a run as one band, and each exception by itself" {
  picture = drawn(box_with("splice street.1.1-3 to a.1.2-4; splice street.2.1-2 to b.1.2-1"))
  expect picture.count(`class="route"`) == 3 and picture.count(">×3<") == 2
  expect picture.contains(">5 splices, 3 of them in 1 band<")
}

test "two splices are enough for a band" {
  expect drawn(box_with("splice street.1.1-2 to a.1.1-2"))
    .contains(">2 splices, 2 of them in 1 band<")
  expect drawn(box_with("splice street.1.1-2 to a.1.2-1")).contains(">2 splices<")
}

test "the key has a solid dot for a splice, and a hollow one for a loose end" {
  lines = drawn(network_of("enclosure x")).lines()
  for (meaning, fill) in [("splice", svg.ink), ("loose end", svg.paper)] {
    expect lines.find_where(line => line.contains(">{meaning}<")) is some(at)
      and lines[at - 1].starts_with("<circle")
      and lines[at - 1].contains("fill=\"{fill}\"")
  }
}

test "each line of the key has the right sample and meaning" {
  net = each(network_of("enclosure x"), box_with("splice street.1.1-2 to a.1.1-2"))
  expect reading.key_of(drawn(net)) == [
    KeyLine { look: "ink dot", meaning: "splice" },
    KeyLine { look: "bold ink", sample: "bold", meaning: "the apartments that it serves" },
    KeyLine { look: "steel blue band", meaning: "band of splices in matching order" },
    KeyLine { look: "bold red ink", sample: "dark", meaning: "doesn't reach the incoming line" },
    KeyLine { look: "white dot", meaning: "loose end" },
    KeyLine {
      look: "red ink",
      sample: "cut off",
      meaning: "a break keeps it from these apartments",
    },
    KeyLine { look: "red ink cross", meaning: "broken somewhere along the cable" },
    KeyLine {
      look: "faint ink",
      sample: "unused",
      meaning: "it or its splitter is spliced, but leads to no apartment",
    },
    KeyLine { look: "italic green ink", sample: "spare", meaning: "spliced at neither end" },
  ]
}

test "a cable's heading follows the light, and not the way that it was listed" {
  riser = "enclosure attic; cable up from box to attic; tube red 1"
  expect drawn(box_with("splice up.1.1 to a.1.1; {riser}")).contains(">from attic<")
  expect drawn(box_with("splice up.1.1 to street.1.1; {riser}")).contains(">to attic<")
}

test "an apartment's name can't be taken for a marking" {
  name = each("spare", "Spare", "unused", "dark", "broken")
  picture =
    drawn(box_with("splice street.1.1 to c.1.1; cable c from box to apartment {name}; tube red 1"))
  expect picture.count(">apartment\u{a0}{name}<") == 2
}

test "a cable that brings light in says so, though no apartment is connected yet" {
  picture = drawn(box_with("""
    splice up.1.1 to S.in
    cable up from box to attic; tube red 1
    cable roof from incoming to attic; tube red 1
    enclosure attic; splice roof.1.1 to up.1.1
    """))
  expect picture.contains(">from attic<")
}

test "a dark fiber doesn't turn round a cable that takes light away" {
  riser = "enclosure attic; cable up from box to attic; tube red 4"
  expect drawn(box_with("splice street.1.1-3 to up.1.1-3; splice up.1.4 to a.1.1; {riser}"))
    .contains(">to attic<")
}

test "light never comes from an apartment" {
  expect drawn(box_with("splice street.1.1 to a.1.1; splice a.1.2 to b.1.2"))
    .contains(">to apartment A<")
}

// Without the left-to-right mark, a viewer draws the 2 next to the 1, as apartment 12.
test "a name that ends in a Hebrew letter doesn't run into the next" {
  picture = drawn(box_with("""
    splice street.1.1 to S.in; splice S.1 to c.1.1; splice S.2 to d.1.1
    cable c from box to apartment 1\u{5d0}; tube red 1
    cable d from box to apartment 2; tube red 1
    """))
  expect picture.contains(">1\u{5d0}\u{200e}, 2<")
}

test "a building's name doesn't run into an enclosure's location" {
  name = each("\u{5d0}", "Block \u{628}", "\u{5d0} 4")
  reading.check_reading_order(drawn(network_of("building {name}; enclosure x 2nd floor")))
}

test "a label that wraps doesn't leave an apartment's name to be taken for a marking" {
  picture = drawn(box_with("""
    splice street.1.1 to S.in; splice S.1 to c.1.1; splice S.2 to d.1.1
    cable c from box to apartment Garden-flat-North; tube red 1
    cable d from box to apartment spare; tube red 1
    """))
  is_marked_spare = picture.lines().any(line => line.contains("bold") and line.contains(">spare<"))
  expect not is_marked_spare
}
