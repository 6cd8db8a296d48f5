// Builds small studies for the tests.
import random
import ./study { Row, Study }
import ./word { Cell, Word }
import ./word_list

// Each row is its words, with spaces between them. Its meaning is its number, counting from 1.
pub fn study_of(rows: [Str]) -> Study {
  names = "A B C D E F G H I J".words().list().first_items(rows[0].words().count())
  var text = "meaning,{names.join(",")}\n"
  for index, row in rows { text.add("{index + 1},{row.replace(" ", ",")}\n") }
  word_list.read(text) catch e { panic("a test's list is invalid: {e}") }
}

// There are few choices, so that generated columns often match. A word of only gaps is missing.
pub type Letter = p | f | a | i | gap
pub type Sketch = (List<Letter>, List<Letter>, List<Letter>, List<Letter>)

fn sketched_word(letters: [Letter]) -> Word? {
  cells: List<Cell> = letters.first_items(4).map(letter => {
    if letter is :gap { :gap } else { :sound(letter.name) }
  })

  Word.from_cells(cells)
}

pub fn sketched_study(first: Sketch, rest: [Sketch]) -> Study {
  var rows = List<Row>()
  for index, (a, b, c, d) in [first] + rest {
    words = [sketched_word(a), sketched_word(b), sketched_word(c), sketched_word(d)]
    rows.push(Row { meaning: "{index + 1}", words })
  }

  Study.new(["A", "B", "C", "D"], rows)
}

// Draws a list of very short words. With two sounds and so many missing words, most of the columns
// fit several others.
pub fn sparse_study(seed: u32) -> Study {
  var rng = random.new(seed)
  words = ["p", "p", "f", "f", "-a", "?", "?", "?", "?"]
  language_count = 3 + rng.below(4)
  rows = List.filled_by(2 + rng.below(12), _ => {
    List.filled_by(language_count, _ => words[rng.below(words.size)]).join(" ")
  })

  study_of(rows.map(row => row[..]))
}
