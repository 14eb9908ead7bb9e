// Every reason and name in the record has come through these two types.
import unicode

fn chars_with(property: Str) -> List<Char> {
  bounds = unicode.property_ranges(property) else panic("Unicode has that property")
  var chars = List<Char>()
  for i in 0..bounds.size by 2 {
    for code in bounds[i]..=bounds[i + 1] { chars.push(Char(code)) }
  }

  chars
}

test "no character that says nothing makes a reason or a name, and only a direction spoils a name" {
  directions = chars_with("Bidi_Control")
  property = each("Default_Ignorable_Code_Point", "Cc", "Cf", "Z", "M", "P", "So")
  for c in chars_with(property) {
    for text in ["{c}", " {c}{c} "] {
      expect Reason.of(text) is none and UserName.of(text) is none
      expect Reason.of("{text}Al") is not none
      expect (UserName.of("Al{text}") is none) == directions.has(c)
    }
  }
}

test "a reason or a name can be in any script, up to its limit" {
  letter = each("a", "Å", "я", "ع", "王", "र", "7", "𐐷")
  expect Reason.of(letter) is not none and UserName.of(letter) is not none
  expect Reason.of(letter.repeat(500)) is not none and Reason.of(letter.repeat(501)) is none
  expect UserName.of(letter.repeat(100)) is not none and UserName.of(letter.repeat(101)) is none
}
