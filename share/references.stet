// Reading the reference numbers that a clerk has typed. The page does it to show them back, and the
// server does it again.
import unicode

pub const max_length = 30
pub const max_batch = 100

// `text` is what people see, and `key` is what its file is saved under. Two spellings of a
// reference may have different keys, so compare them with `are_same`.
pub type Reference { pub readonly text: Text, pub readonly key: Text }

pub type Problem = no_references | too_many | unreadable(line: Text) | repeated(text: Text)

pub table Problem.message(self) -> Text {
  :no_references    => "Enter at least one reference number."
  :too_many         => "Register up to {max_batch} files at a time."
  :repeated(text)   => "{text} is in the list twice."
  :unreadable(line) => "“{line}” isn't a reference number. {format_hint}"
}

const format_hint = "Use up to 30 digits, letters from A to Z and - / . _, with at least one digit."
const separators = ascii_set(" -/._")

pub fn parse(typed: Str) -> Reference? {
  text = unicode.trim(typed).upper_ascii()
  is_readable = text.bytes.all(c => c is '0'..='9' | 'A'..='Z' or separators.has(c))
  if not is_readable or text.size > max_length or not text.bytes.any(c => c.is_digit()) {
    return none
  }

  Reference { text, key: key_of(text) }
}

// Reads one reference from each line. They come back in their own order, so the order in which they
// were typed has no say in who gets which.
pub fn parse_batch(typed: Str) -> List<Reference> fails Problem {
  var batch = List<Reference>()
  for line in typed.lines() {
    if unicode.trim(line).is_empty() { continue }
    reference = parse(line) else fail Problem.unreadable(unicode.trim(line).first_bytes(60))
    if batch.any(it => are_same(it.text, reference.text)) { fail Problem.repeated(reference.text) }
    if batch.size == max_batch { fail Problem.too_many }
    batch.push(reference)
  }

  if batch.is_empty() { fail Problem.no_references }
  batch.sort_by(reference => sort_key(reference.key))
  batch
}

// Whether one reference's text is another's with separators left out or leading zeros changed. A
// file mustn't be dealt afresh by registering it under such a spelling.
pub fn are_same(text: Str, other: Str) -> Bool {
  outline(text) == outline(other) and (can_be_cut(text, other) or can_be_cut(other, text))
}

// What all the spellings of a reference have in common, by which they can be looked up.
pub fn outline(text: Str) -> Text {
  var kept = ""
  for c in text.bytes {
    if c is '1'..='9' | 'A'..='Z' { kept.push(c) }
  }

  kept
}

// Whether adding separators to `text` can give it the letters and the numbers of `other`.
fn can_be_cut(text: Str, other: Str) -> Bool {
  // A zero may end one number or lead the next, so this keeps what's left after each way to cut it.
  var rests = Set.of([runs(text).join("-")])
  for piece in letters_and_numbers(other) {
    var shorter = Set<Text>()
    for rest in rests {
      var from = rest.strip_prefix("-") else rest[..]
      loop {
        if from.strip_prefix(piece) is some(after) { shorter.add(after) }
        if not piece[0].is_digit() { break }
        from = from.strip_prefix("0") else break
      }
    }

    rests = shorter
  }

  rests.has("")
}

// Turns "HA-2027/0012" into "H", "A", "2027" and "12".
fn letters_and_numbers(text: Str) -> List<Text> {
  runs(text).flat_map(run => {
    if run[0].is_digit() { return [without_leading_zeros(run)] }
    List.filled_by(run.size, i => Text(run[i..i + 1]))
  })
}

// Finds a reference by any part of it as it's shown, by whole numbers and words from it, or by any
// spelling of all of it.
pub type Search { text: Text, key: Text }

pub fn Search.new(typed: Str) -> Search {
  Search { text: unicode.trim(typed).upper_ascii(), key: key_of(typed) }
}

pub fn Search.finds(self, text: Str, key: Str) -> Bool {
  text.contains(@text)
    or (not @key.is_empty() and "-{key}-".contains("-{@key}-"))
    or (@text.size <= max_length and are_same(text, @text))
}

// Turns "ha 2027/0012" into "HA-2027-12".
fn key_of(text: Str) -> Text {
  runs(text.upper_ascii()).map(without_leading_zeros).join("-")
}

// Sorts letters alphabetically and numbers by their value, so that HA-9 comes before HA-10 and T-1.
pub fn sort_key(key: Str) -> Text {
  runs(key)
    .map(run => if run[0].is_digit() { run.pad_start(max_length) } else { run.pad_end(max_length) })
    .join("")
}

// Returns each run of digits and each run of capital letters.
fn runs(text: Str) -> List<Text> {
  var found = List<Text>(), run = ""
  for c in text.bytes {
    is_kept = c is '0'..='9' | 'A'..='Z'
    if not run.is_empty() and (not is_kept or c.is_digit() != run[0].is_digit()) {
      found.push(replace(edit run, ""))
    }

    if is_kept { run.push(c) }
  }

  if not run.is_empty() { found.push(run) }
  found
}

fn without_leading_zeros(run: Text) -> Text {
  var start = 0
  while start < run.size - 1 and run[start] == '0' { start += 1 }
  run[start..]
}
