fn texts_of(typed: Str) -> List<Text> { parse_batch(typed).map(it => it.text) }

test "a reference is shown as it was typed, trimmed and in capitals" {
  expect parse("\u{a0} ha-2027/0012\t")?.text == "HA-2027/0012"
}

test "case, separators and leading zeros don't make another file" {
  expect parse(each("HA-2027/0012", "ha 2027 12", "HA2027.012", "-HA__02027//12."))?.key
    == "HA-2027-12"
}

test "different numbers stay different" {
  expect key_of("2027/1-12") != key_of("2027/11-2")
  expect key_of("HA-100") == "HA-100" and key_of("000") == "0"
}

test "a name, an address or a lookalike isn't a reference" {
  expect parse(each("", "Smith", "---", "12 Mill Lane, York", "НА-12", "１２")) is none
  expect parse("1".repeat(30)) is not none and parse("1".repeat(31)) is none
}

test "a batch is in order of reference, however it was typed" {
  expect texts_of(each("HA-10\nHA-9\n\nHA-011\n", " \r\nHA-011\r\nHA-9\r\nHA-10"))
    == ["HA-9", "HA-10", "HA-011"]
}

test "a batch with a mistake in it is refused, and the mistake is named" {
  expect parse_batch(" \n") fails Problem.no_references
  expect parse_batch("HA-1\n Smith ") fails e and e == :unreadable("Smith")
  expect parse_batch("HA-1\nHA-2\nha 01") fails f and f == :repeated("HA 01")
}

test "a batch has up to 100 references" {
  expect parse_batch(List.filled_by(100, n => "{n}").join("\n")).size == 100
  expect parse_batch(List.filled_by(101, n => "{n}").join("\n")) fails Problem.too_many
}

test "a key is its own key" (typed: Text) { expect key_of(key_of(typed)) == key_of(typed) }

test "a search finds part of a reference, or another spelling of it" {
  expect Search(each("", "001", "ha-20", "2027 12", "ha2027.012"))
    .finds("HA-2027/0012", "HA-2027-12")
  expect not Search(each("0002", "2027 1", "é")).finds("HA-2027/0012", "HA-2027-12")
}
