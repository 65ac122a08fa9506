// Apartments' names: which are allowed, which match, and whom the names in --only refer to.
import unicode
import ./network { ApartmentId, Network }

// Doors have numbers such as 2.01 and 3/4. A comma would read as two apartments in a label.
pub fn is_apartment_name(word: Str) -> Bool {
  for at, c in word.char_list() {
    if c == ',' or not (unicode.is_printable(c) or (at > 0 and is_joiner(c))) { return false }
  }

  true
}

// The zero-width non-joiner and joiner, which Persian and Indian words are spelled with.
fn is_joiner(c: Char) -> Bool { c is '\u{200c}' | '\u{200d}' }

// Two names match if their keys are equal. `name_key` alone would turn ß into ss, but Weiß and
// Weiss may be neighbors.
pub fn apartment_key(name: Str) -> Text {
  bare = unicode.split_where(name, is_joiner).join("")
  unicode.split_where(bare, c => c is 'ß' | 'ẞ').map(unicode.name_key).join("ß")
}

pub type BadName = empty | unknown(Text)

// Each list has names with commas between them.
pub fn apartments_in(net: Network, lists: [Text]) -> Set<ApartmentId> {
  ids = Map.of(net.all_apartments().keys(), id => (apartment_key(net.apartments[id].name), id))
  var named = Set<ApartmentId>(), has_empty = false
  for name in lists.join(",").split(',') {
    match unicode.words(name) {
      [] => has_empty = true
      [word] if ids.get(apartment_key(word)) is some(id) => named.add(id)
      else => fail BadName.unknown(unicode.trim(name))
    }
  }

  if has_empty { fail BadName.empty }
  named
}
