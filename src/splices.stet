// Which fiber end is spliced to which. Only this module can change that.
import ./network { End }

pub type Splices { pub readonly mates: Map<End, End> }
  // A splice joins two different ends, and is the same splice from either of them.
  claim every end, mate in @mates { end != mate and @mates.get(mate) == end }
  claim every end, mate in @mates { end.place == mate.place }

pub type Refusal = same_end(End) | taken(end: End, mate: End)

pub fn Splices.new() -> Splices { Splices { mates: Map() } }

pub fn Splices.join(edit self, a: End, b: End) {
  require a.place == b.place

  claim succeeds == (a != b and not (old @mates).has(a) and not (old @mates).has(b))
  claim if succeeds { @mates.get(a) == b } else { identical(self, old self) }
  claim every other: End {
    other == a or other == b or @mates.get(other) == (old @mates).get(other)
  }

  if a == b { fail Refusal.same_end(a) }
  if @mates.get(a) is some(mate) { fail Refusal.taken(a, mate) }
  if @mates.get(b) is some(mate) { fail Refusal.taken(b, mate) }
  @mates[a] = b
  @mates[b] = a
}

pub fn Splices.cut(edit self, a: End, b: End) {
  require @mates.get(a) == b

  claim every end: End {
    @mates.get(end) == if end == a or end == b { none } else { (old @mates).get(end) }
  }

  @mates.swap_remove(a)
  @mates.swap_remove(b)
}

pub proof fn no_end_is_spliced_twice(splices: Splices, end: End, one: End, another: End) {
  require splices.mates.get(one) == end and splices.mates.get(another) == end

  claim one == another
}
