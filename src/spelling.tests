fn cells(written: Str) -> Text {
  found = read_word(written) else return "missing"
  found.cells.map(cell => cell.as_sound() else "_").join("|")
}

test "each letter is a sound, with its diacritics" {
  expect cells("kapra") == "k|a|p|r|a"
  expect cells("tʰaːkʷɛ̃") == "tʰ|aː|kʷ|ɛ̃"
  expect cells("tʃat͡sa") == "tʃ|a|t͡s|a"
  expect cells("ʻahi") == "ʻ|a|h|i"
}

test "a glottalized, laterally released or r-colored sound is one sound" {
  expect cells("mˀatˡɑ˞") == "mˀ|a|tˡ|ɑ˞"
}

// The marks that take a space of their own after a letter: those on the IPA's chart, other raised
// letters, and the lowered digits of h₁ and h₂.
const trailing_marks = "ː ˑ : ʰ ʱ ʷ ʲ ˠ ˤ ˁ ˀ ʼ ˞ ˡ ᶣ ᶹ ˢ ˣ ᶿ ᵝ ᶠ ʳ ʸ ᵊ ᵃ ⁱ ᵘ ˭ ˔ ˕ ˖ ˗ ˳ ₁ ₂ ₃"

test "a letter keeps any marks that follow it, and they never cross a gap" {
  for mark in trailing_marks.words() {
    for letter in ["t", "ɑ", "tʃ", "ɛ̃", "kʷ"] {
      expect cells("{letter}{mark}a{letter}{mark}ː") == "{letter}{mark}|a|{letter}{mark}ː"
      expect cells("{letter}-{mark}") == "{letter}|_|{mark}"
    }
  }
}

test "a raised sign that's a letter, a tone or a nasal stands alone" {
  sign = each("ʻʾʿʽ'˥˩¹²ⁿᵐᵑᶮᶯᶬᶰ".char_list())
  expect cells("a{sign}da") == "a|{sign}|d|a"
}

test "spaces say where the sounds are" {
  expect cells(" wh a ng a ") == "wh|a|ng|a"
  expect cells("t ʃ a") == "t|ʃ|a"
}

test "a dash in a word is a gap" {
  expect cells("- a ∅ i -") == "_|a|_|i"
  expect cells("a-ʰi") == "a|_|ʰ|i"
}

test "a blank, a question mark or a dash alone is a missing word" {
  expect cells(each("", " ", "?", "-", "—", "- -")) == "missing"
}

fn chars_with(property: Str) -> List<Char> {
  ranges = unicode.property_ranges(property) else panic("Unicode has no such property")
  var chars = List<Char>()
  for range in ranges.chunks(2) {
    for code in range[0]..=range[1] { chars.push(Char.of(u32(code)) else continue) }
  }

  chars
}

test "every dash that Unicode has is a missing word alone, and a gap in a word" {
  for dash in chars_with("Dash") {
    for alone in ["{dash}", "{dash}{dash}", "{dash}{dash} {dash}"] {
      expect cells(alone) == "missing"
    }

    for word in ["a{dash}i", "a {dash} i", "a {dash}{dash} i"] { expect cells(word) == "a|_|i" }
    expect read_cell("{dash}") == :gap
  }
}

test "a character that can't be seen makes no difference to a word, or else is refused" {
  for char in chars_with("Default_Ignorable_Code_Point") {
    for (before, after) in [("", ""), ("", "?"), ("-", ""), ("p", "a"), ("p ", " a"), ("NA", "")] {
      written = "{before}{char}{after}"
      if char.is_unsafe_to_print() {
        expect read_word(written) fails NotASound { .. }
      } else {
        expect cells(written) == cells("{before}{after}")
      }
    }
  }
}

// A Greek question mark is a semicolon once it's normalized.
const refused_signs = ",;/()[]?*#\u{37e}"

test "no number, sign or accent makes a word without a letter, but any may stand beside one" {
  for char in chars_with(each("Number", "Punctuation", "Symbol", "Mark")) {
    if char.is_unsafe_to_print() or refused_signs.chars.has(char) {
      expect read_word("0{char}") fails NotASound { .. }
      continue
    }

    for written in ["{char}", "{char}{char}", "{char} -", "0 {char}"] {
      expect read_word(written) is none
    }

    expect read_word("{char}a") is not none
  }
}

test "a mark such as ʰ or a stress mark makes no word" {
  for mark in "{trailing_marks} ˈ ˌ".words() {
    expect cells(mark) == "missing" and cells("{mark}0") == "missing"
  }
}

test "one letter of any script makes a word" {
  for char in chars_with(each("Cased_Letter", "Other_Letter")) {
    if not unicode.is_default_ignorable(char) { expect read_word("{char}") is not none }
  }
}

test "of all the entries that are like NA, only NA itself is missing" {
  ending = each("", "N", " -")
  for first in ["N", "n", "Ń"] {
    for second in ["A", "a", "Aː"] {
      for between in ["", " ", "-", "."] {
        written = "{first}{between}{second}{ending}"
        expect (read_word(" {written} ") is none) == (written == "NA")
      }
    }
  }
}

expect cells("a\u{303}") == cells("ã")
expect cells("ˈka.ta") == "k|a|t|a"
expect read_word("kai, kei") fails NotASound { char: ',' }
expect read_word("a\x1b") fails NotASound { char: '\x1b' }

test "one cell is read whole" {
  expect read_cell(" h₂ ") == :sound("h₂") and read_cell("∅") == :gap
  expect read_cell(each("", "?")) is none
  expect read_cell("k w") fails NotASound { char: ' ' }
}
