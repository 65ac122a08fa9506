// The parts of unserved apartments' paths that a repair could keep.
import big { Nat }
import ./network { ApartmentId }
import ./preferences { Priority }
import ./stock { Stock }
import ./wiring { TipId, Wiring }

// Kept parts that would all light the same apartments: either those of one apartment that have no
// splitter, or those whose last splitter is the same.
pub data Stub {
  // Who would be newly served, in the report's order.
  serves: List<ApartmentId>,
  // Those of them that are named. The paths are the first one's.
  named: List<ApartmentId> = [],
  // A kept part is the start of one of these, and has at least `shortest` of its tips.
  paths: List<List<TipId>> = [],
  shortest: Size = 1,
}

pub fn of_named(wiring: Wiring, stock: Stock) -> List<Stub> {
  var stubs = List<Stub>(), by_input = Map<TipId, Stub>()
  for apartment, unserved in stock.unserved {
    var direct = Stub { serves: [apartment], named: [apartment] }
    for whole in unserved.traces {
      path = whole[..whole.find_where(tip => not can_keep(wiring, tip)) else whole.size]
      if not path.is_empty() { direct.paths.push(up_to_splitter(wiring, path, 1)) }
      for at, tip in path {
        :output(input) = tip.kind else continue
        edit stub = by_input.get_or_insert_by(input, () => Stub { serves: [] })
        if stub.serves.last() == apartment { continue }
        stub.serves.push(apartment)
        if not unserved.is_named { continue }
        if stub.named.is_empty() {
          stub.paths = [up_to_splitter(wiring, path, at + 1)]
          stub.shortest = at + 1
        }

        stub.named.push(apartment)
      }
    }

    if unserved.is_named and not direct.paths.is_empty() { stubs.push(direct) }
  }

  stubs += by_input.values().filter(stub => not stub.named.is_empty())
  stubs
}

pub fn Stub.priority(self, may_put_out: Bool) -> Priority {
  Priority { minus_served: -@named.size, may_put_out, apartment: @named[0] }
}

fn can_keep(wiring: Wiring, tip: TipId) -> Bool {
  not wiring.is_broken[tip.fiber] and wiring.entry(tip).place is :enclosure(_)
}

// The first `shortest` tips, and the cable fibers that follow them.
fn up_to_splitter(wiring: Wiring, path: [TipId], shortest: Size) -> List<TipId> {
  more = path[shortest..].find_where(tip => tip.kind is :output(_)) else return path
  path[..shortest + more]
}

// Where light goes into one of the shortest kept parts. The others lead to the same apartments.
pub fn Stub.root(self, wiring: Wiring) -> TipId { wiring.entry(@paths[0][@shortest - 1]) }

pub fn Stub.has_splitter(self, wiring: Wiring) -> Bool { @root(wiring).kind is :input(_) }

// The most ways that it splits light on the way to any apartment, served or not, once every break
// is mended.
pub fn Stub.split(self, wiring: Wiring) -> Nat {
  var most = Nat.from_u64(1)
  for ray in wiring.shine_into(@root(wiring), is_mended: true) {
    if ray.reaches_apartment and ray.split.compare(most) > 0 { most = ray.split }
  }

  most
}
