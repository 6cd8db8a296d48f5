fn cells(written: Str) -> Text {
  found = read_word(written) else return "missing"
  found.cells.map(cell => cell.as_sound() else "_").join("|")
}

test "each letter is a sound, with its diacritics" {
  expect cells("kapra") == "k|a|p|r|a"
  expect cells("tʰaːkʷɛ̃") == "tʰ|aː|kʷ|ɛ̃"
  expect cells("tʃat͡sa") == "tʃ|a|t͡s|a"
  expect cells("ʻahi") == "ʻ|a|h|i"
}

test "spaces say where the sounds are" {
  expect cells(" wh a ng a ") == "wh|a|ng|a"
  expect cells("t ʃ a") == "t|ʃ|a"
}

test "a dash in a word is a gap" {
  expect cells("- a ∅ i -") == "_|a|_|i"
  expect cells("a-ʰi") == "a|_|ʰ|i"
}

test "a blank, a question mark or a dash alone is a missing word" {
  expect cells(each("", " ", "?", "-", "—", "- -")) == "missing"
}

expect cells("a\u{303}") == cells("ã")
expect cells("ˈka.ta") == "k|a|t|a"
expect read_word("kai, kei") fails NotASound { char: ',' }
expect read_word("a\x1b") fails NotASound { char: '\x1b' }

test "one cell is read whole" {
  expect read_cell(" h₂ ") == :sound("h₂") and read_cell("∅") == :gap
  expect read_cell(each("", "?")) is none
  expect read_cell("k w") fails NotASound { char: ' ' }
}
