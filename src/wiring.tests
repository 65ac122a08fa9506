import ./buildings
import ./helpers { box_with, tip_named, tip_names }
import ./listing
import ./tracing

test "tips are numbered with cables before splitters, and then by tube and number" {
  net = box_with("")
  wiring = Wiring(net)
  names = ["street.blue.1", "street.blue.4", "street.orange.1", "b.white.1", "S.1", "S.4", "T.1"]
  expect names.map(name => tip_named(net, wiring, name)).is_sorted()
}

test "light is split at each splitter, and stops at a break unless that's mended" {
  net = box_with("""
    splice T.1 to S.in; splice T.2 to stub.1.1; splice S.2 to a.1.1; splice S.3 to c.1.1
    cable c from box to apartment C; tube red 1; broken red.1
    """)
  wiring = Wiring(net)
  is_mended = each(false, true)
  more: List<Text> = if is_mended { ["S.3 8", "c.red.1 8"] } else { [] }
  shown = wiring.shine_into(tip_named(net, wiring, "T.in"), is_mended)
    .filter(ray => ray.reaches_apartment)
    .map(ray => "{tip_names(net, wiring, [ray.tip])} {ray.split.decimal()}")
  expect shown.sorted() == (more + ["T.1 2", "S.2 8", "a.white.1 8"]).sorted()
}

test "a circle is followed once, in either direction" {
  net = box_with("splice S.1 to a.1.1; splice S.2 to T.in; splice T.1 to S.in")
  wiring = Wiring(net)
  expect tip_names(net, wiring, wiring.trace_back(wiring.drops.items[0][0])) == "a.white.1 S.1 T.1"
  rays = wiring.shine_into(tip_named(net, wiring, "S.in"), is_mended: false)
  expect tip_names(net, wiring, rays.map(ray => ray.tip)) == "S.1 S.2 S.3 S.4 a.white.1 T.1 T.2"
}

test "light from the street comes out just where the network is lit" (seed: u64) {
  net = listing.parse(buildings.generated(seed).listing())
  wiring = Wiring(net)
  lit = wiring.street.flat_map(tip => wiring.shine_into(tip, is_mended: false)).map(ray => ray.tip)
  for id: TipId, _ in wiring.tips {
    traced = tracing.trace_back(net, wiring.end(id))
    expect lit.has(id) == (traced.stop == :incoming)
    if lit.has(id) {
      expect wiring.trace_back(id).map(tip => wiring.end(tip)) == traced.path
    }
  }
}
