fn chars_in(ranges: List<Int>?) -> List<Char> {
  bounds = ranges else panic("Unicode has that")
  var chars = List<Char>()
  for pair in bounds.chunks(2) {
    for code in pair[0]..=pair[1] { chars.push(Char(u32(code))) }
  }

  chars
}

// The characters come from Unicode's own lists, and the braille blank is one that it leaves out.
test "no kind of space, and no character that doesn't show, makes a name another" {
  spaces = chars_in(unicode.property_ranges("White_Space")) + ['\u{2800}']
  for space in spaces {
    expect key_of("{space}Zoë{space}{space}Wei{space}") == key_of("Zoë Wei")
    expect key_of("Zoë{space}Wei") != key_of("ZoëWei")
  }

  unseen = chars_in(unicode.property_ranges("Default_Ignorable_Code_Point"))
    + chars_in(unicode.category_ranges("Cc")).filter(it => not spaces.has(it))
  for c in unseen {
    expect key_of("{c}Z{c}oe{c}\u{308}{c} {c} Wei {c}") == key_of("Zoë Wei")
  }
}

test "every letter, digit and sign that shows makes a name another" {
  set_time_limit(2m)
  ignorable = Set.of(chars_in(unicode.property_ranges("Default_Ignorable_Code_Point")))
  shown = chars_in(unicode.category_ranges(each("Lu", "Ll", "Nd", "Mn", "Pd", "Po")))
  for c in shown.filter(it => not ignorable.has(it)) {
    expect key_of("Chen Wei{c}") != key_of("Chen Wei")
  }
}
