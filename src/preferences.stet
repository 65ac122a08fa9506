// The seven preferences that choose a plan's next repair, numbered as in README.md. Each record is
// compared field by field, and the lesser is preferred, so the order of the fields is the rule.
import ./network { ApartmentId }
import ./wiring { TipId }

// These are settled before any path is searched for, and outrank all the rest.
pub data Priority {
  // 1. The most named apartments newly served. It's their count with a minus sign.
  minus_served: Int,
  // 2. A repair that puts out no lit splitter.
  may_put_out: Bool,
  // 3. The repair for the named apartment that's first in the report.
  apartment: ApartmentId,
}

// These choose among repairs that have the same Priority.
pub data NewPath {
  // 4. A path through a splitter, even one in the kept part.
  has_no_splitter: Bool,
  // 5. The fewest new splices, and then 6. the fewest cuts.
  work: Work,
  // 7. The first tip that differs, since tips are numbered in the preferred order. They go from
  // the apartment to the incoming line, or to an output of a lit splitter.
  tips: List<TipId>,
}

pub data Work { splices: Int = 0, cuts: Int = 0 }

pub Priority is Ordered
pub NewPath is Ordered
pub Work is Ordered
