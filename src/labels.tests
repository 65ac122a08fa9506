import ./network { Apartment }

test "wherever a label wraps, no later line begins with a marking" {
  doors = ["7".repeat(each(1..40)), each("spare", "Unused", "dark", "BROKEN"), "8"]
  net = Network { apartments: doors.map(name => Apartment { name }) }
  ids = List.filled_by(each(2, 3), at => ApartmentId.at(net.apartments, at))
  lines = use_lines(net, each(Use.serves(ids), Use.dark(ids), Use.broken(ids), Use.cut_off(ids)))
  for line in lines[1..] {
    first_word = unicode.words(line)[0].trim_suffix(",").lower_ascii()
    expect not ["spare", "unused", "dark", "broken"].has(first_word)
  }

  expect lines.join(" ").contains(doors[1])
}
