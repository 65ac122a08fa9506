// Decides which side of the page each cable enters.
import ./bands { Band }
import ./network { EnclosureId, End, Part, Place }
import ./survey { Survey }

pub type Side = left | right

pub fn Side.opposite(self) -> Side {
  if self is :left { :right } else { :left }
}

// Starts with light flowing from left to right, and then moves any cable that has more splices to
// its own side than across the page. Each move leaves fewer that turn back, so this ends.
pub fn choose(survey: Survey, enclosure: EnclosureId, bands: [Band]) -> Map<Part, Side> {
  parts = survey.net.enclosures[enclosure].parts

  // Cables with few splices move first, since they're the least likely to dislodge others.
  partners = partners_by_part(bands).entry_list().sorted_by(entry => entry.value.size)
  var sides = Map.of(parts, part => (part, natural_side(survey, :enclosure(enclosure), part)))
  loop {
    var has_moved = false
    for MapEntry { key: part, value: others } in partners {
      turning_back = others.count(other => sides[other] == sides[part])
      if part is :cable(_) and turning_back > others.size - turning_back {
        sides[part] = sides[part].opposite()
        has_moved = true
      }
    }

    if not has_moved { return sides }
  }
}

fn natural_side(survey: Survey, place: Place, part: Part) -> Side {
  if part is :cable(id) and not survey.brings_light(id, place) { :right } else { :left }
}

// Lists the other part of each of a part's splices. A splitter's input is left out, since a
// splitter reads best just below the cable that feeds it.
fn partners_by_part(bands: [Band]) -> Map<Part, List<Part>> {
  var partners = Map<Part, List<Part>>()
  for splice in bands.flat_map(band => band.splices) {
    (one, other) = (splice.one.group, splice.other.group)
    if one is :input(_) or other is :input(_) or one.part() == other.part() { continue }
    partners.get_or_insert(one.part(), []).push(other.part())
    partners.get_or_insert(other.part(), []).push(one.part())
  }

  partners
}
