// Splits a written word into its sounds.
import unicode
import ./word { Cell, Word }

// Something that can't be part of a word, such as the comma between two synonyms.
pub data NotASound { char: Char }

const gap_marks = ["-", "–", "—", "∅"]
const affricates = ["tʃ", "dʒ"]

// Returns none for a missing word, which is blank, a question mark or only dashes. If the text has
// spaces, they separate its sounds. Otherwise each letter is one, along with its diacritics.
pub fn read_word(written: Str) -> Word? {
  if unicode.trim(written) == "?" { return none }
  Word.from_cells(pieces(written).map(piece => as_cell(piece)))
}

// Reads the whole text as one sound, or as a gap. Returns none if it's blank or a question mark.
pub fn read_cell(written: Str) -> Cell? {
  if unicode.trim(written) == "?" { return none }
  text = cleaned(unicode.trim(written))
  if text.chars.any(char => char.is_space()) { fail NotASound { char: ' ' } }
  if text.is_empty() { none } else { as_cell(text) }
}

fn cleaned(written: Str) -> Text {
  var text = ""
  for char in written.chars {
    if is_refused(char) { fail NotASound { char } }
    if not is_prosody(char) { text.push_char(char) }
  }

  unicode.nfc(text)
}

fn pieces(written: Str) -> List<Text> {
  composed = cleaned(written)
  spaced = unicode.words(composed)
  if spaced is [only] { split_letters(only) } else { spaced.map(piece => "{piece}") }
}

fn split_letters(text: Str) -> List<Text> {
  var sounds = List<Text>()
  for letter in unicode.graphemes(text) {
    if sounds.last() is some(previous) and continues(previous, letter) {
      sounds[sounds.size - 1].add(letter)
    } else {
      sounds.push(letter)
    }
  }

  sounds
}

fn continues(sound: Str, letter: Str) -> Bool {
  if is_gap(sound) or is_gap(letter) { return false }
  is_tied = sound.ends_with("\u{361}") or sound.ends_with("\u{35c}")
  is_tied or "ːˑ:ʰʱʷʲˠˤʼ".contains(letter) or affricates.any(both => both == "{sound}{letter}")
}

fn as_cell(piece: Str) -> Cell {
  if is_gap(piece) { :gap } else { :sound(piece) }
}

fn is_gap(piece: Str) -> Bool { gap_marks.any(mark => mark == piece) }

// Stress marks and syllable breaks aren't sounds, and would come between real neighbors.
fn is_prosody(char: Char) -> Bool { char is 'ˈ' | 'ˌ' | '.' }

fn is_refused(char: Char) -> Bool {
  char is ',' | ';' | '/' | '(' | ')' | '[' | ']' | '?' | '*' | '#' or char.is_unsafe_to_print()
}
