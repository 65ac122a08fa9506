import ./listing
import ./network { ApartmentId, EnclosureId, End, Network, Place }
import ./references { fiber_name }
import ./wiring { TipId, Wiring }

// Reads a listing whose lines may be separated by semicolons.
pub fn network_of(lines: Str) -> Network { listing.parse(lines.replace(";", "\n")) }

// One enclosure with no splices yet. Lines that are added go inside it.
pub const box = """
  cable street from incoming to box; tube blue 4; tube orange 4
  cable a from box to apartment A; tube white 4
  cable b from apartment B to box; tube white 4
  cable stub from box to nowhere; tube red 1
  enclosure box; splitter S 1:4; splitter T 1:2
  """

pub fn box_with(lines: Str) -> Network { network_of("{box};{lines}") }

pub fn first_enclosure(net: Network) -> EnclosureId { EnclosureId.at(net.enclosures, 0) }

pub fn apartments_named(net: Network, names: [Text]) -> Set<ApartmentId> {
  net.all_apartments().filter(id => names.has(net.apartments[id].name))
}

// Finds a fiber's end in the first enclosure.
pub fn end_named(net: Network, name: Str) -> End {
  fibers = net.enclosures[0].parts.flat_map(part => net.fibers(part))
  fiber = fibers.first_where(each => fiber_name(net, each) == name) else panic("no such fiber")
  End { fiber, place: :enclosure(first_enclosure(net)) }
}

pub fn tip_named(net: Network, wiring: Wiring, name: Str) -> TipId {
  end = end_named(net, name)
  for id: TipId, _ in wiring.tips {
    if wiring.end(id) == end { return id }
  }

  panic("every end has a tip")
}

pub fn tip_names(net: Network, wiring: Wiring, tips: [TipId]) -> Text {
  tips.map(tip => fiber_name(net, wiring.end(tip).fiber)).join(" ")
}

// A run of splices between two of the 25 fiber ends in `box`.
pub type BoxEnd = Int where 0 <= it < 25
pub type RunSize = Int where 1 <= it <= 4
pub data Run { one: BoxEnd, other: BoxEnd, size: RunSize }

// Makes those of the splices whose ends are still free.
pub fn tangled_box(runs: [Run]) -> Network {
  var net = box_with("")
  place = Place.enclosure(first_enclosure(net))
  ends =
    net.enclosures[0].parts.flat_map(part => net.fibers(part)).map(fiber => End { fiber, place })
  for run in runs {
    for step in 0..run.size {
      net.splices.join(
        ends[(run.one + step) % ends.size],
        ends[(run.other + step) % ends.size],
      ) catch _ {}
    }
  }

  net
}
