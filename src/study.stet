// The student's work: a word list, and how its words are aligned.
import ./word { Word }

// Related words with one meaning. There's an entry for each language, which is none if its word is
// missing.
pub data Row { meaning: Text, words: List<Word?> }

// Rows are shared between copies, so that a copy of a long list is cheap.
pub type Study { pub readonly languages: List<Text>, pub readonly rows: List<Frozen<Row>> }

pub fn Study.new(take languages: List<Text>, rows: [Row]) -> Study {
  require not rows.is_empty() and rows.all(row => row.words.size == languages.size)

  Study { languages, rows: rows.map(row => Frozen.of(row)) }
}
