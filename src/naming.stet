// Finds the apartments that --only names.
import unicode
import ./listing { apartment_key }
import ./network { ApartmentId, Network }

pub type BadName = empty | unknown(Text)

// Each list has names with commas between them.
pub fn apartments_in(net: Network, lists: [Text]) -> Set<ApartmentId> {
  ids = Map.of(net.all_apartments().keys(), id => (apartment_key(net.apartments[id].name), id))
  var named = Set<ApartmentId>(), has_empty = false
  for name in lists.join(",").split(',') {
    match unicode.words(name) {
      [] => has_empty = true
      [word] if ids.get(apartment_key(word)) is some(id) => named.add(id)
      else => fail BadName.unknown(unicode.trim(name))
    }
  }

  if has_empty { fail BadName.empty }
  named
}
