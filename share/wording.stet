// What someone who reads a name or a reason on the screen can make out of it.
import unicode

// Whether it has a letter or a digit that can be seen. A few letters are only fillers.
pub fn says_something(text: Str) -> Bool {
  text.chars.any(c => {
    (unicode.is_letter(c) or unicode.is_digit(c)) and not unicode.is_default_ignorable(c)
  })
}

// Whether two names differ in no more than case, spacing, punctuation and what can't be seen.
pub fn read_alike(name: Str, other: Str) -> Bool { key_of(name) == key_of(other) }

fn key_of(name: Str) -> Text {
  var kept = ""
  for c in name.chars {
    if unicode.is_word_char(c) and not unicode.is_default_ignorable(c) { kept.push_char(c) }
  }

  unicode.name_key(kept)
}
