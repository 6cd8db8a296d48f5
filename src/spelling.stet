// Splits a written word into its sounds.
import unicode
import ./phonetics { Class }
import ./word { Cell, Word }

// Something that can't be part of a word, such as the comma between two synonyms.
pub data NotASound { char: Char }

const affricates = ["tʃ", "dʒ"]

// Returns none for a missing word, which is NA or has no letter. If the text has spaces, they
// separate its sounds. Otherwise each letter is one, along with its diacritics.
pub fn read_word(written: Str) -> Word? {
  text = cleaned(written)
  is_exactly_na = text == "NA" and not written.chars.any(char => is_prosody(char))
  if is_exactly_na or not text.chars.any(char => is_letter(char)) { return none }
  Word.from_cells(pieces(text).map(piece => as_cell(piece)))
}

// Whether what spaces set apart as one sound is likelier to be a word, as ika is in "te ika". A
// sound that was split off without spaces never is.
pub fn is_like_word(sound: Str) -> Bool {
  // Most sounds are too short to need splitting.
  if sound.size < 3 { return false }
  parts = split_letters(sound).filter(part => not is_gap(part))
  parts.size >= 3
    and parts.any(part => Class.vowel.has(part))
    and parts.any(part => Class.consonant.has(part))
}

// Reads the whole text as one sound, or as a gap. Returns none if it's blank or a question mark.
pub fn read_cell(written: Str) -> Cell? {
  text = cleaned(written)
  if text.chars.any(char => char.is_space()) { fail NotASound { char: ' ' } }
  if text.is_empty() { none } else { as_cell(text) }
}

// Leaves only the sounds, the gaps and the spaces between them. A question mark alone leaves
// nothing.
fn cleaned(written: Str) -> Text {
  var kept = ""
  for char in written.chars {
    if not is_prosody(char) and not is_invisible(char) { kept.push_char(char) }
  }

  text = unicode.nfc(unicode.trim(kept))
  if text == "?" { return "" }
  if text.chars.first_where(char => is_refused(char)) is some(char) { fail NotASound { char } }
  text
}

fn pieces(text: Str) -> List<Text> {
  spaced = unicode.words(text)
  if spaced is [only] { split_letters(only) } else { spaced.map(piece => "{piece}") }
}

fn split_letters(text: Str) -> List<Text> {
  var sounds = List<Text>()
  for letter in unicode.graphemes(text) {
    if sounds.last() is some(previous) and continues(previous, letter) {
      sounds[sounds.size - 1].add(letter)
    } else {
      sounds.push(letter)
    }
  }

  sounds
}

fn continues(sound: Str, letter: Str) -> Bool {
  if is_gap(sound) or is_gap(letter) { return false }
  is_tied = sound.ends_with("\u{361}") or sound.ends_with("\u{35c}")
  is_tied
    or (letter.chars.first() is some(char) and is_mark(char))
    or affricates.any(both => both == "{sound}{letter}")
}

// Unicode counts some marks, such as ʰ and ː, among its letters.
fn is_letter(char: Char) -> Bool { unicode.is_letter(char) and not is_mark(char) }

// Whether it belongs to the letter before it. A raised letter does, such as ʰ or ˡ, but a raised
// nasal as often belongs to the letter after it, and so stands alone.
fn is_mark(char: Char) -> Bool {
  if "ːˑ:ʼˀˁ˞˭˔˕˖˗˳".chars.has(char) or char is '₀'..='₉' { return true }
  if unicode.category(char) is not :modifier_letter { return false }
  full_size = unicode.nfkd("{char}")
  full_size != "{char}" and not Class.nasal.has(full_size)
}

fn as_cell(piece: Str) -> Cell {
  if is_gap(piece) { :gap } else { :sound(piece) }
}

fn is_gap(piece: Str) -> Bool { piece.chars.all(char => char == '∅' or is_dash(char)) }

// Unicode files the minus signs and the swung dash apart from the other dashes.
fn is_dash(char: Char) -> Bool {
  unicode.category(char) is :dash_punctuation or char is '−' | '⁻' | '₋' | '⁓'
}

// Text that's been pasted often has a soft hyphen or a space of no width. A mark that changes the
// direction of text is refused instead, since the sounds may not be in the order that they're seen.
fn is_invisible(char: Char) -> Bool {
  unicode.is_default_ignorable(char) and not char.is_unsafe_to_print()
}

// Stress marks and syllable breaks aren't sounds, and would come between real neighbors.
fn is_prosody(char: Char) -> Bool { char is 'ˈ' | 'ˌ' | '.' }

fn is_refused(char: Char) -> Bool {
  char is ',' | ';' | '/' | '(' | ')' | '[' | ']' | '?' | '*' | '#' or char.is_unsafe_to_print()
}
