test "case, spacing, punctuation and what can't be seen don't make another name" {
  other = each("åsa berg", " Åsa\u{a0} Berg.", "A\u{30a}sa Berg", "Å\u{200e}sa Be\u{ad}rg\u{3164}")
  expect read_alike("Åsa Berg", other)
}

test "a letter, an accent or a number makes another name" {
  expect not read_alike("Åsa Berg", each("Åsa K. Berg", "Asa Berg", "Åsa Berg (2)"))
  expect not read_alike("王伟", "王芳") and not read_alike("राम", "रमा")
}

test "the characters that set a direction are just those that Unicode lists" {
  listed = unicode.property_ranges("Bidi_Control") else panic("Unicode has that property")
  for code in 0..=0x10ffff {
    c = Char.of(code) else continue
    is_listed = listed.chunks(2).any(range => range[0] <= code <= range[1])
    expect sets_direction("E{c}va") == is_listed
  }
}
