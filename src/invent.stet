// Invents a family of languages, by putting made-up words through regular sound changes. Saved work
// refers to a family by its number, so the same number always has to give the same family.
import random { Rng }
import ./study { Row, Study, family_name }
import ./surroundings { around }
import ./verdict { Context }
import ./word { Cell, Sound, Word }

pub type FamilyNumber = u32

// Each of the sounds in `from` becomes the one at its position in `to`, where a dash is a loss.
pub data Change { from: Text, to: Text, previous: Context = :anything, next: Context = :anything }

const vowel = Context.class(:vowel)
const edge = Context.one_of([:edge])

// Every language loses some sound, so that there's something to align.
const losses: List<Change> = [
  Change { from: "h", to: "-" },
  Change { from: "h", to: "-", previous: edge },
  Change { from: "k", to: "-", previous: edge },
  Change { from: "w", to: "-", next: :class(:rounded) },
  Change { from: "l", to: "-", previous: vowel, next: vowel },
  Change { from: "n", to: "-", next: edge },
  Change { from: "i u", to: "- -", next: edge },
  Change { from: "e", to: "-", next: edge },
]

const splits: List<Change> = [
  Change { from: "k", to: "tʃ", next: :class(:front) },
  Change { from: "t", to: "s", next: :one_of([:sound("i")]) },
  Change { from: "s", to: "ʃ", next: :class(:front) },
  Change { from: "n", to: "ɲ", next: :class(:front) },
  Change { from: "p t", to: "b d", previous: vowel, next: vowel },
  Change { from: "s", to: "r", previous: vowel, next: vowel },
  Change { from: "h", to: "f", next: :class(:rounded) },
  Change { from: "a", to: "o", previous: :class(:labial) },
  Change { from: "o", to: "u", next: :class(:nasal) },
  Change { from: "a", to: "ə", next: edge },
]

const shifts: List<Change> = [
  Change { from: "p", to: "f" },
  Change { from: "t", to: "θ" },
  Change { from: "k", to: "ʔ" },
  Change { from: "s", to: "h" },
  Change { from: "l", to: "r" },
  Change { from: "l", to: "n" },
  Change { from: "w", to: "v" },
  Change { from: "u", to: "y" },
  Change { from: "e o", to: "i u" },
]

const consonants = "pptttkkkssmnnlhwlh"
const final_consonants = "nnst"
const vowels = "aaaeiiou"
const names = "Aruvan Belmi Dorrow Eskal Halune Ithra Kessic Lumeri Nashti Orlo Tavrin Velk"
const meanings = """
  water fire stone sun moon star rain wind river hill tree leaf root seed fish bird dog snake egg
  hand foot eye ear nose tooth heart blood bone mother child name night path house boat salt eat
  drink sleep see give walk one two three big new cold
  """

const language_count = 4

// A change has to show in this many words, and so does its absence where it has a condition.
const min_examples = 3

pub data Language { name: Text, changes: List<Change> }

// One word that a language took from a sister, so that it's an exception to the language's changes.
pub data Loan { row: Size, borrower: Size, lender: Size }

// `rows` are aligned as they should be, with a column for each ancestral sound.
pub data Family {
  number: FamilyNumber,
  languages: List<Language>,
  ancestors: List<List<Sound>>,
  rows: List<Row>,
  loan: Loan,
}

// The list that the student starts from, with nothing aligned.
pub fn Family.puzzle(self) -> Study {
  var study =
    Study.new(@languages.map(language => language.name), @rows, @number, family_name(@number))
  for index in 0..@rows.size { study.set_gaps(index, List.filled(@languages.size, [])) }
  study
}

// Draws families until one has enough evidence for all of its changes.
pub fn family(number: FamilyNumber) -> Family {
  var rng = random.new(number)
  loop {
    if draw_family(edit rng, number) is some(drawn) { return drawn }
  }
}

fn draw_family(edit rng: Rng, number: FamilyNumber) -> Family? {
  var languages = List<Language>()
  for name in rng.sample(names.words().list(), language_count).sorted() {
    var changes = List<Change>()
    for choices in [losses[..], splits[..], shifts[..]] {
      changes.push(try rng.choice(choices.filter(change => is_free(change, changes, languages))))
    }

    languages.push(Language { name, changes })
  }

  var ancestors = List<List<Sound>>(), rows = List<Row>()
  for meaning in meanings.words() {
    ancestor = draw_word(edit rng)
    if ancestors.has(ancestor) { return none }
    var words = languages.map(language => Word.from_cells(descend(ancestor, language.changes)))
    if rng.chance(0.2) { words[rng.below(language_count)] = none }
    ancestors.push(ancestor)
    rows.push(Row { meaning, words })
  }

  loan = Loan {
    row: rng.below(rows.size),
    borrower: rng.below(language_count),
    lender: rng.below(language_count),
  }

  lent = try rows[loan.row].words[loan.lender]
  if lent == try rows[loan.row].words[loan.borrower] { return none }
  rows[loan.row].words[loan.borrower] = lent

  drawn = Family { number, languages, ancestors, rows, loan }
  if drawn.has_enough_evidence() { drawn } else { none }
}

// No two languages share a change, and at least two keep each sound, so it can be reconstructed.
fn is_free(change: Change, own: [Change], sisters: [Language]) -> Bool {
  not sisters.any(sister => sister.changes.has(change)) and change.from.words().all(sound => {
    not changes_sound(own, sound)
      and sisters.count(sister => changes_sound(sister.changes, sound)) < 2
  })
}

fn changes_sound(changes: [Change], sound: Str) -> Bool {
  changes.any(change => change.from.words().has(sound))
}

fn draw_word(edit rng: Rng) -> List<Sound> {
  var sounds = List<Sound>()
  for syllable in 0..if rng.chance(0.3) { 3 } else { 2 } {
    if syllable > 0 or rng.chance(0.9) { sounds.push(draw_letter(edit rng, consonants)) }
    sounds.push(draw_letter(edit rng, vowels))
  }

  if rng.chance(0.25) { sounds.push(draw_letter(edit rng, final_consonants)) }
  sounds
}

fn draw_letter(edit rng: Rng, letters: Str) -> Sound { "{Char(letters[rng.below(letters.size)])}" }

// The changes all happen at once, so each condition is about the ancestral word.
fn descend(ancestor: [Sound], changes: [Change]) -> List<Cell> {
  line: List<Cell?> = ancestor.map(sound => :sound(sound))
  List.filled_by(ancestor.size, column => {
    neighbors = around(line, column)
    for change in changes {
      position = change.from.words().list().find(ancestor[column]) else continue
      if change.previous.admits(neighbors.previous) == true
          and change.next.admits(neighbors.next) == true {
        outcome = change.to.words().list()[position]
        return if outcome == "-" { Cell.gap } else { Cell.sound(outcome) }
      }
    }

    Cell.sound(ancestor[column])
  })
}

fn Family.has_enough_evidence(self) -> Bool {
  for index, language in @languages {
    for change in language.changes {
      is_conditioned = change.previous is not :anything or change.next is not :anything
      for sound in change.from.words() {
        (changed, kept) = @count_outcomes(index, sound)
        if changed < min_examples or (is_conditioned and kept < min_examples) { return false }
      }
    }
  }

  true
}

// The number of rows in which a language has changed a sound, and the number in which it has kept
// it.
fn Family.count_outcomes(self, language: Size, sound: Str) -> (Int, Int) {
  var changed = 0, kept = 0
  for index, row in @rows {
    if index == @loan.row or not @ancestors[index].has(sound) { continue }
    found = row.words[language] else continue
    columns = List
      .filled_by(@ancestors[index].size, column => Size(column))
      .filter(column => @ancestors[index][column] == sound)
    if columns.any(column => found.cell(column) != :sound(sound)) {
      changed += 1
    } else {
      kept += 1
    }
  }

  (changed, kept)
}
