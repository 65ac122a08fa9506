import ./helpers { box_with }
import ./network { CableId }
import ./references { fiber_name }

// Traces the first fiber of apartment A.
fn traced(lines: Str) -> (Text, Stop) {
  net = box_with(lines)
  drop = CableId.at(net.cables, 1)
  found = trace_back(net, End { fiber: net.fibers(:cable(drop))[0], place: net.cables[drop].to })
  (found.path.map(end => fiber_name(net, end.fiber)).join(" "), found.stop)
}

test "reaches the line through a cascade of splitters" {
  expect traced("splice street.2.3 to S.in; splice S.4 to T.in; splice a.1.1 to T.2")
    == ("a.white.1 T.2 S.4 street.orange.3", :incoming)
}

test "follows a cable in either direction" {
  detour = "splice a.1.1 to up.1.1; splice up.1.2 to street.1.1; enclosure attic; splice up.1.1 to up.1.2; cable up from box to attic; tube red 2"
  expect traced(detour) == ("a.white.1 up.red.1 up.red.2 street.blue.1", :incoming)
  expect traced("{detour}; broken red.2") == ("a.white.1 up.red.1 up.red.2", :broken)
}

test "stops where the path does" {
  expect traced("") is ("a.white.1", :unspliced(:enclosure(_)))
  expect traced("splice a.1.1 to b.1.1") is ("a.white.1 b.white.1", :dead_end(:apartment(_)))
  expect traced("splice a.1.1 to stub.1.1") is ("a.white.1 stub.red.1", :dead_end(:nowhere))
}

test "light passes through a splitter only from its input to its outputs" {
  expect traced("splice street.1.1 to S.1; splice S.2 to a.1.1") is ("a.white.1 S.2", :unspliced(_))
  expect traced("splice street.1.1 to S.1; splice S.in to a.1.1") == ("a.white.1 S.in", :backwards)
}

test "a splitter that feeds itself is a circle" {
  expect traced("splice S.1 to a.1.1; splice S.2 to S.in") == ("a.white.1 S.1 S.2", :circle)
}
