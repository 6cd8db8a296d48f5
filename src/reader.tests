// A plain model of a student, who reads an account's sentence and holds it against the words. It
// shares nothing with the program but the table of classes, which has tests of its own.
import ./phonetics { Class }
import ./word { Cell }

// One row's words, by the names that a sentence gives them. The language's own has no name.
pub type NamedWords = Map<Text, List<Cell?>>

// The sound that's nearest to a column in one direction, or # for the edge of the word. Returns
// none if that can't be told.
pub fn nearest(line: [Cell?], column: Int, step: Int) -> Text? {
  _ = try line[column]
  var at = column + step
  while 0 <= at < line.size and line[at] == :gap { at += step }
  if 0 <= at < line.size { line[at]?.as_sound() } else { "#" }
}

// Reads a phrase such as "before a nasal" or "after [p] or [k] or at the start of a word".
fn side_fits(phrase: Str, line: [Cell?], column: Size) -> Bool? {
  looks_back = phrase.starts_with("after ") or phrase == "at the start of a word"
  expect looks_back or phrase.starts_with("before ") or phrase == "at the end of a word"
  sound = try nearest(line, column, if looks_back { -1 } else { 1 })
  if sound == "#" {
    return phrase.ends_with(
      if looks_back { "at the start of a word" } else { "at the end of a word" }
    )
  }

  phrase.contains("[{sound}]")
    or Class.all.any(class => phrase.cut(' ').1 == class.phrase and class.letters.contains(sound))
}

fn sides_of(place: Str) -> List<Text> {
  place.replace("between vowels", "after a vowel and before a vowel")
    .split_text(" and ")
    .map(side => "{side}")
}

fn condition_fits(phrase: Str, words: NamedWords, column: Size) -> Bool? {
  (place, name) = phrase.cut_text(" in ")
  if place == "everywhere" { return true }
  var fits = true
  for side in sides_of(place) {
    if not try side_fits(side, words[name else ""], column) { fits = false }
  }

  fits
}

// What a sentence such as "s before [i]; k elsewhere" says that the language has in this column.
pub fn predicted_by(sentence: Str, words: NamedWords, column: Size) -> Text? {
  clauses = sentence.split_text("; ").list()
  for clause in clauses[..clauses.size - 1] {
    (outcome, some(condition)) =
      clause.trim_prefix("otherwise ").cut(' ') else panic("a rule needs a condition")
    if try condition_fits(condition, words, column) { return outcome }
  }

  clauses[clauses.size - 1].trim_suffix(" elsewhere")
}

// The symbols that are in no class, and yet stand where the sentence names one. Each comes with the
// name of its word.
pub fn unknown_symbols(sentence: Str, words: NamedWords, column: Size) -> List<(Text, Text)> {
  clauses = sentence.split_text("; ").list()
  var found = List<(Text, Text)>()
  for clause in clauses[..clauses.size - 1] {
    (_, some(condition)) =
      clause.trim_prefix("otherwise ").cut(' ') else panic("a rule needs a condition")
    (place, name) = condition.cut_text(" in ")
    for side in sides_of(place) {
      if not Class.all.any(class => side.cut(' ').1 == class.phrase) { continue }
      step = if side.starts_with("after ") { -1 } else { 1 }
      symbol = nearest(words[name else ""], column, step) else continue
      if symbol != "#" and not Class.all.any(class => class.letters.contains(symbol)) {
        found.push_unique((symbol, name else ""))
      }
    }
  }

  found
}
