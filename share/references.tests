fn texts_of(typed: Str) -> List<Text> { parse_batch(typed).map(it => it.text) }

test "a reference is shown as it was typed, trimmed and in capitals" {
  expect parse("\u{a0} ha-2027/0012\t")?.text == "HA-2027/0012"
}

test "case, separators and leading zeros don't make another file" {
  expect parse(each("HA-2027/0012", "ha 2027 12", "HA2027.012", "-HA__02027//12."))?.key
    == "HA-2027-12"
}

test "different numbers stay different" {
  expect key_of("2027/1-12") != key_of("2027/11-2")
  expect key_of("HA-100") == "HA-100" and key_of("000") == "0"
}

test "leaving out separators doesn't make another file" {
  other = each("HA20270012", "HA202712", "H-A-2027-12", "HA-20-27-0012", "HA 02027 012")
  expect are_same("HA-2027/0012", other) and are_same(other, "HA-2027/0012")
  expect are_same("H-A-12", "HA-12") and are_same("0-0", "000")
}

test "references with the same digits can still be different files" {
  (text, other) = each(
    ("2027/1-12", "2027/11-2"),
    ("HA-10", "HA-100"),
    ("101", "11"),
    ("A1", "A01A"),
    ("A0", "0A"),
  )
  expect not are_same(text, other) and not are_same(other, text)
}

test "an office that keeps to one format never has two files taken for one" (
  year: u8,
  number: u16,
  other_year: u8,
  other_number: u16,
) {
  (text, other) = ("HA-{year}/{number}", "HA-{other_year}/{other_number}")
  expect are_same(text, other) == ((year, number) == (other_year, other_number))
  expect are_same(text, "HA-{year}0/{number}") == (year == 0)
  expect not are_same("HA-{year}1/1{number}", "HA-{year}/11{number}")
}

// Every way to put more separators in a text, as its key.
fn keys_of_cuts(text: Str) -> List<Text> {
  var cuts: List<Text> = [""]
  for c in text.chars { cuts = cuts.flat_map(cut => ["{cut}{c}", "{cut}{c}-"]) }
  cuts.map(cut => key_of(cut))
}

test "two short references are the same just when adding separators to one gives the other's key" {
  var texts = List<Text>(), longest: List<Text> = [""]
  for _ in 0..4 {
    longest = longest.flat_map(text => ["{text}0", "{text}1", "{text}A", "{text}-"])
    texts.extend(longest.filter(text => parse(text) is not none))
  }

  // A separator between letters doesn't count, so each letter is given one.
  keys = texts.map(text => key_of(text.replace("A", "A-")))
  cuts = texts.map(text => keys_of_cuts(text))
  for i, text in texts {
    for j, other in texts {
      expect are_same(text, other) == (cuts[i].has(keys[j]) or cuts[j].has(keys[i]))
    }
  }
}

test "a name, an address or a lookalike isn't a reference" {
  expect parse(each("", "Smith", "---", "12 Mill Lane, York", "НА-12", "１２")) is none
  expect parse("1".repeat(30)) is not none and parse("1".repeat(31)) is none
}

test "a batch is in order of reference, however it was typed" {
  expect texts_of(each("HA-10\nHA-9\n\nHA-011\n", " \r\nHA-011\r\nHA-9\r\nHA-10"))
    == ["HA-9", "HA-10", "HA-011"]
}

type Letter = a | b | z

// A reference's parts, such as HA, 2027 and B in HA-2027/B.
data Parts { prefix: List<Letter>, number: u32, suffix: List<Letter> }

fn word_of(letters: [Letter]) -> Text {
  Text(letters.map(it => it.name).join("").upper_ascii().first_bytes(8))
}

test "references go by their parts, with letters alphabetically and numbers by value" (
  one: Parts,
  other: Parts,
) {
  parts = [one, other].map(it => (word_of(it.prefix), it.number, word_of(it.suffix)))
  keys = parts.map(((prefix, number, suffix)) => sort_key(key_of("{prefix}-0{number}/{suffix}")))
  expect (keys[0] < keys[1]) == (parts[0] < parts[1])
}

test "a batch with a mistake in it is refused, and the mistake is named" {
  expect parse_batch(" \n") fails Problem.no_references
  expect parse_batch("HA-1\n Smith ") fails e and e == :unreadable("Smith")
  expect parse_batch("HA-1\nHA-2\nha 01") fails f and f == :repeated("HA 01")
  expect parse_batch("H-A-12\nHA-12") fails g and g == :repeated("HA-12")
}

test "a batch has up to 100 references" {
  expect parse_batch(List.filled_by(100, n => "{n}").join("\n")).size == 100
  expect parse_batch(List.filled_by(101, n => "{n}").join("\n")) fails Problem.too_many
}

test "a key is its own key" (typed: Text) { expect key_of(key_of(typed)) == key_of(typed) }

test "a search finds part of a reference, or another spelling of it" {
  expect Search(each("", "001", "ha-20", "2027 12", "ha2027.012", "ha20270012"))
    .finds("HA-2027/0012", "HA-2027-12")
  expect not Search("HA-{"0".repeat(100_000)}-0").finds("HA-0", "HA-0")
  expect not Search(each("0002", "2027 1", "é")).finds("HA-2027/0012", "HA-2027-12")
}
