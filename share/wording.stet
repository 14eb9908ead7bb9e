// What someone who reads a name or a reason on the screen can make out of it.
import unicode

// Whether it has a letter or a digit that can be seen. A few letters are only fillers.
pub fn says_something(text: Str) -> Bool {
  text.chars.any(c => {
    (unicode.is_letter(c) or unicode.is_digit(c)) and not unicode.is_default_ignorable(c)
  })
}

// Whether it has an unseen character that sets the direction of text, which can make one name read
// as another.
pub fn sets_direction(text: Str) -> Bool {
  text.chars.any(c => {
    c is '\u{61c}' | '\u{200e}' | '\u{200f}' | '\u{202a}'..='\u{202e}' | '\u{2066}'..='\u{2069}'
  })
}

// Whether two names differ in no more than case, spacing, punctuation and what can't be seen.
pub fn read_alike(name: Str, other: Str) -> Bool { key_of(name) == key_of(other) }

fn key_of(name: Str) -> Text {
  var kept = ""
  for c in name.chars {
    if unicode.is_word_char(c) and not unicode.is_default_ignorable(c) { kept.push_char(c) }
  }

  unicode.name_key(kept)
}
