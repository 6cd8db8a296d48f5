// Builds small studies for the tests.
import random { Rng }
import ./patterns
import ./study { Place, Row, Study }
import ./word { Cell, Reason, Word }
import ./word_list

// B has f for p in every row but the last.
pub const stops = "meaning,A,B\none,pa,fa\ntwo,pi,fi\nthree,pu,fu\nfour,pa,pa\n"

// New has lost the h of hapi, and Far has no word for fish.
pub const losses = "meaning,Old,New,Far\nfire,hapi,afi,api\nfish,pisk,fisk,\n"

pub const lenition =
  "meaning,Old,New\nfather,pata,fada\nfoot,pita,fida\nstone,tapi,tafi\nout,uta,ta\n"

pub const palatals = "m,Old,New\nwho,ki,si\nwhat,ke,se\ndog,ka,ka\ncow,ko,ko\n"

// The keys that give *k to the patterns k : s and k : k of that list.
pub const both_k = "*1]]*k\r"

// The first row's column fits two patterns, and the others make patterns of every kind and size.
pub const with_unsure_column = [
  "p ? p", "p p p", "p f p", "p f p", "a a a", "k k k", "k k k", "p b f", "p b f", "p b f",
]

// Each row is its words, with spaces between them. Its meaning is its number, counting from 1.
pub fn study_of(rows: [Str]) -> Study {
  names = "A B C D E F G H I J".words().list().first_items(rows[0].words().count())
  var text = "meaning,{names.join(",")}\n"
  for index, row in rows { text.add("{index + 1},{row.replace(" ", ",")}\n") }
  word_list.read(text) catch e { panic("a test's list is invalid: {e}") }
}

// Gives every pattern A's sound as its ancestor.
pub fn reconstructed_from_a(rows: [Str]) -> Study {
  var study = study_of(rows)
  for pattern in patterns.gather(study).all { study.propose(pattern.reflexes, pattern.reflexes[0]) }
  study
}

// There are few choices, so that generated columns often match. A word of only gaps is missing.
pub type Letter = p | f | a | i | gap
pub type Sketch = (List<Letter>, List<Letter>, List<Letter>, List<Letter>)

fn sketched_word(letters: [Letter]) -> Word? {
  cells: List<Cell> = letters.first_items(4).map(letter => {
    if letter is :gap { :gap } else { :sound(letter.name) }
  })

  Word.from_cells(cells)
}

pub fn sketched_study(first: Sketch, rest: [Sketch]) -> Study {
  var rows = List<Row>()
  for index, (a, b, c, d) in [first] + rest {
    words = [sketched_word(a), sketched_word(b), sketched_word(c), sketched_word(d)]
    rows.push(Row { meaning: "{index + 1}", words })
  }

  Study.new(["A", "B", "C", "D"], rows)
}

// Draws a list of very short words. With two sounds and so many missing words, most of the columns
// fit several others.
pub fn sparse_study(seed: u32) -> Study {
  var rng = random.new(seed)
  words = ["p", "p", "f", "f", "-a", "?", "?", "?", "?"]
  language_count = 3 + rng.below(4)
  rows = List.filled_by(2 + rng.below(12), _ => {
    List.filled_by(language_count, _ => words[rng.below(words.size)]).join(" ")
  })

  study_of(rows.map(row => row[..]))
}

fn draw_sounds(edit rng: Rng, letters: Str, count: Size) -> List<Text> {
  List.filled_by(count, _ => "{Char(letters[rng.below(letters.size)])}")
}

// Draws an aligned list in which *k changes beside some drawn sounds, and gives most patterns their
// real ancestor. Some words are missing, and in some lists the changes are irregular.
pub fn changed_study(seed: u32) -> Study {
  var rng = random.new(seed), rows = List<Row>()
  ancestors = List.filled_by(6 + rng.below(9), _ => {
    word = draw_sounds(edit rng, "aiunX", 1) + ["k"] + draw_sounds(edit rng, "aieuX", 1)
    copy word[if rng.chance(0.25) { 1 } else { 0 }..if rng.chance(0.25) { 2 } else { 3 }]
  })

  // Each language's change has an outcome, and the sounds that it comes after and before.
  sides = ["", "", "", "aieu", "aieu", "ie", "a", "#", "X#", "uX"]
  changes = List.filled_by(3, _ => {
    outcome = if rng.chance(0.3) { Cell.gap } else { Cell.sound("s") }
    (outcome, sides[rng.below(sides.size)], sides[rng.below(sides.size)])
  })

  irregularity = [0.0, 0.0, 0.1, 0.4][rng.below(4)]
  for index, ancestor in ancestors {
    padded: List<Text> = ["#"] + ancestor + ["#"]
    words = changes.map(((outcome, after, before)) => {
      if rng.chance(0.12) { return none }
      Word.from_cells(List.filled_by(ancestor.size, column => {
        if rng.chance(irregularity) { return Cell.sound(draw_sounds(edit rng, "gska", 1)[0]) }
        is_changed = ancestor[column] == "k"
          and (after.is_empty() or after.contains(padded[column]))
          and (before.is_empty() or before.contains(padded[column + 2]))
        if is_changed { outcome } else { Cell.sound(ancestor[column]) }
      }))
    })

    rows.push(Row { meaning: "m{index}", words })
  }

  var study = Study.new(["A", "B", "C"], rows)
  for pattern in patterns.gather(study).all {
    spot = pattern.spots[0]
    if rng.chance(0.93) {
      study.propose(pattern.reflexes, :sound(ancestors[spot.row][spot.column]))
    }
  }

  study
}

// Sets aside drawn words and affixes. A pattern that comes of it gets the ancestor, if any, that
// its first column had.
pub fn with_asides(study: Study, seed: u32) -> Study {
  var rng = random.new(seed), changed = copy study
  reasons: List<Reason> = [:loan, :unrelated, :prefix, :prefix, :suffix, :suffix]
  for _ in 0..1 + rng.below(3 * study.rows.size) {
    row = rng.below(study.rows.size)
    place = Place {
      row,
      language: rng.below(study.languages.size),
      column: rng.below(study.rows[row].width() + 1),
    }

    changed.set_aside(reasons[rng.below(reasons.size)], place) catch _ { continue }
  }

  earlier = patterns.gather(study)
  for pattern in patterns.gather(changed).all {
    position = earlier.position(pattern.spots[0]) else panic("setting aside adds no column")
    changed.propose(pattern.reflexes, study.proposals.get(earlier.all[position].reflexes))
  }

  changed
}

// A plain model of what's set aside. It finds the columns where the affixes begin and end.
pub fn plain_reason(found: Word, column: Size) -> Text? {
  if found.asides.whole is some(reason) { return reason.name }
  sounds = List.filled_by(found.cells.size, at => at).filter(at => found.cells[at] is not :gap)
  (prefix, suffix) =
    (sounds.first_items(found.asides.prefix), sounds.last_items(found.asides.suffix))
  if prefix.last() is some(last) and column <= last { return "prefix" }
  if suffix.first() is some(first) and column >= first { "suffix" } else { none }
}

// What a word has in a column, or none if it's missing or set aside there.
pub fn counted_cell(entry: Word?, column: Size) -> Cell? {
  found = try entry
  if plain_reason(found, column) is none { found.cell(column) } else { none }
}
