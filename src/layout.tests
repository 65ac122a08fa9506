import ./helpers { box_with, end_named, first_enclosure, network_of }
import ./network { Network }

fn arranged(net: Network) -> Layout {
  arrange(Survey(net), first_enclosure(net), bands.in_enclosure(net, first_enclosure(net)))
}

test "the right column follows the order of its mates, and unspliced cables come last" {
  page = arranged(box_with("splice street.1.1 to b.1.1; splice T.1 to a.1.1"))
  expect page.left.map(block => block.heading.detail)
    == ["from the incoming line", "splitter 1:4", "splitter 1:2"]
  expect page.right.map(block => block.heading.detail)
    == ["to apartment B", "to apartment A, NOT SERVED", "to nowhere"]
}

test "a cable lines up with its mates when there's room" {
  net = network_of(
    "cable in from incoming to x; tube red 12; cable out from x to apartment 1; tube red 2; enclosure x; splice in.1.7-8 to out.1.1-2"
  )
  ports = arranged(net).ports()
  expect ports[end_named(net, "in.red.7").fiber] == Port { side: :left, level: 8 }
  expect ports[end_named(net, "out.red.1").fiber] == Port { side: :right, level: 8 }
}

test "a long label wraps, and its row grows to hold it" {
  var lines =
    "cable in from incoming to x; tube red 2; enclosure x; splitter S 1:16; splice in.1.2 to S.in"
  for n in 1..=16 {
    lines =
      "cable d{n} from x to apartment {100 + n}; tube red 1; {lines}; splice S.{n} to d{n}.1.1"
  }

  rows = arranged(network_of(lines)).left[0].rows()
  expect rows.map(row => (row.offset, Int(row.label.size))) == [(2, 1), (4, 3)]
  expect rows[1].label.join(" ").words().count() == 16
}
