// The student's work: a word list, how its words are aligned, what's set aside, and the ancestral
// sounds proposed.
import ./surroundings { Surroundings, around }
import ./word { Cell, Move, Reason, Refusal, Sound, Word, is_set_aside }

// Related words with one meaning. There's an entry for each language, which is none if its word is
// missing.
pub data Row { meaning: Text, words: List<Word?> }

pub fn Row.width(self) -> Size {
  claim every entry in @words {
    if entry is some(found) { found.cells.size <= result }
  }

  @words.filter_map(entry => entry?.cells.size).max() else 0
}

// What the table shows in a cell, for claims to compare against.
pub spec fn written_in(row: Row, language: Int, column: Int) -> Cell? {
  if language < 0 or language >= row.words.size { return none }
  found = try row.words[language]
  if 0 <= column < found.cells.size { found.cells[column] } else { Cell.gap }
}

pub spec fn is_aside_in(row: Row, language: Int, column: Int) -> Bool {
  row.words.get(language) is some(some(found)) and is_set_aside(found, column)
}

// What counts in a cell. Where a word is set aside, it's as if it were missing.
pub spec fn cell_in(row: Row, language: Int, column: Int) -> Cell? {
  if is_aside_in(row, language, column) { none } else { written_in(row, language, column) }
}

pub spec fn has_sound_in(row: Row, column: Int) -> Bool {
  any language in 0..row.words.size { cell_in(row, language, column) is some(:sound(_)) }
}

pub spec fn is_column_of(reflexes: [Cell?], row: Row, column: Int) -> Bool {
  reflexes.size == row.words.size
    and every language, reflex in reflexes { reflex == cell_in(row, language, column) }
}

// What a language has in a column, if it counts.
pub fn Row.reflex(self, language: Size, column: Size) -> Cell? {
  // A word that's missing or set aside has nothing there, and only one that counts can have a gap.
  claim (result is none) == (@words[language] is none or is_aside_in(self, language, column))
  claim if result is some(cell) {
    @words[language] is some(found) and cell == found.cell(column)
  }

  claim result == cell_in(self, language, column)

  found = try @words[language]
  if found.reason_at(column) is none { found.cell(column) } else { none }
}

// What each language has in a column, or in a pattern of columns.
pub type Reflexes = List<Cell?>

pub fn Row.reflexes(self, column: Size) -> Reflexes {
  claim result.size == @words.size
  claim every language in 0..@words.size { result[language] == @reflex(language, column) }
  claim is_column_of(result, self, column)

  List.filled_by(@words.size, language => @reflex(language, column))
}

// What one language has in each column, whether or not it counts.
pub fn Row.line(self, language: Size) -> List<Cell?> {
  claim result.size == @width()
  claim every column, cell in result { cell == written_in(self, language, column) }

  List.filled_by(@width(), column => @words[language].map(found => found.cell(column)))
}

// An affix's sounds are neighbors like any others, since an affix can cause a change.
pub fn Row.neighbors(self, language: Size, column: Size) -> Surroundings {
  claim if is_aside_in(self, language, column) {
    result.previous is :unknown and result.next is :unknown
  } else {
    result == around(@line(language), column)
  }

  if @reason_at(language, column) is none {
    around(@line(language), column)
  } else {
    Surroundings { previous: :unknown, next: :unknown }
  }
}

// Why a language's word is set aside in a column, or none if it isn't.
pub fn Row.reason_at(self, language: Size, column: Size) -> Reason? {
  claim (result is not none) == is_aside_in(self, language, column)

  (try @words[language]).reason_at(column)
}

// Here and in `has_words`, a word that's wholly set aside counts as missing.
pub fn Row.has_gaps(self) -> Bool {
  @words.any(entry => entry is some(found) and found.asides.whole is none and found.cells.has(:gap))
}

pub fn Row.has_words(self) -> Bool {
  @words.any(entry => entry is some(found) and found.asides.whole is none)
}

pub fn Row.word_count_in(self, column: Size) -> Size {
  @words.count(entry => entry is some(found) and found.reason_at(column) is none)
}

// A word that's set aside, or one of its affixes.
pub data Aside { language: Size, reason: Reason }

// All that's set aside in the row, which takes in the affixes of a word that's wholly set aside.
pub fn Row.asides(self) -> List<Aside> {
  claim every language, entry in @words {
    if entry is some(found) {
      (if found.asides.whole is some(reason) { result.has(Aside { language, reason }) })
        and (found.asides.prefix == 0 or result.has(Aside { language, reason: :prefix }))
        and (found.asides.suffix == 0 or result.has(Aside { language, reason: :suffix }))
    }
  }

  var all = List<Aside>()
  for language, entry in @words {
    asides = entry?.asides else continue
    if asides.whole is some(reason) { all.push(Aside { language, reason }) }
    if asides.prefix > 0 { all.push(Aside { language, reason: :prefix }) }
    if asides.suffix > 0 { all.push(Aside { language, reason: :suffix }) }
  }

  all
}

// Whether two rows differ in nothing but their gaps and what's set aside.
spec fn has_same_words(a: Row, b: Row) -> Bool {
  a.meaning == b.meaning
    and a.words.size == b.words.size
    and every language in 0..a.words.size { sounds(a.words[language]) == sounds(b.words[language]) }
}

fn sounds(entry: Word?) -> List<Sound>? { entry.map(found => found.sounds()) }

spec fn has_same_asides(a: Row, b: Row) -> Bool {
  a.words.size == b.words.size
    and every language in 0..a.words.size { a.words[language]?.asides == b.words[language]?.asides }
}

spec fn has_same_cells(a: Row, b: Row) -> Bool {
  a.words.size == b.words.size
    and every language in 0..a.words.size { a.words[language]?.cells == b.words[language]?.cells }
}

fn Row.apply(edit self, move: Move, language: Size, column: Size) -> Size? {
  claim has_same_words(self, old self) and has_same_asides(self, old self)

  edit found = @words[language] else return none
  found.apply(move, column)
}

fn Row.set_gaps(edit self, gaps: [List<Size>]) {
  claim has_same_words(self, old self) and has_same_asides(self, old self)

  for language in 0..@words.size {
    if edit @words[language] is some(found) { found.set_gaps(gaps[language]) }
  }
}

fn Row.set_aside(edit self, reason: Reason, language: Size, column: Size) {
  claim has_same_words(self, old self) and has_same_cells(self, old self)

  edit found = @words[language] else fail Refusal.missing
  found.set_aside(reason, column)
}

// Rows are shared between copies, so that a copy of a long list is cheap.
pub type Study {
  pub readonly languages: List<Text>,
  pub readonly rows: List<Frozen<Row>>,
  // The number of the invented family that the words come from, if they do.
  pub readonly family: u32?,
  // What the list or the family that the work began from is called, such as romance or family-7.
  pub readonly name: Text,
  // A proposal outlasts its pattern, so that it's still there if aligning brings the pattern back.
  pub readonly proposals: Map<Reflexes, Cell> = Map(),
}
  claim every row in @rows { row.words.size == @languages.size }
  // Nothing that the student does adds a word, drops one, or changes its sounds or their order.
  claim every method {
    @languages == old @languages
      and @rows.size == (old @rows).size
      and every index in 0..@rows.size {
        has_same_words(@rows[index].value, (old @rows)[index].value)
      }
  }

pub fn Study.new(
  take languages: List<Text>,
  rows: [Row],
  family: u32? = none,
  name: Str = "",
) -> Study {
  require not rows.is_empty() and rows.all(row => row.words.size == languages.size)

  Study { languages, rows: rows.map(row => Frozen.of(row)), family, name }
}

pub fn family_name(number: u32) -> Text { "family-{number}" }

// A cell of the table.
pub data Place { row: Size = 0, language: Size = 0, column: Size = 0 }

// Returns the column that the cursor moves to, or none if the move can't be made.
pub fn Study.apply(edit self, move: Move, place: Place) -> Size? {
  claim every index, row in @rows { has_same_asides(row.value, (old @rows)[index].value) }

  var row = @rows[place.row].value
  column = try row.apply(move, place.language, place.column)
  @rows[place.row] = Frozen.of(row)
  column
}

// Realigns a row. For each language, `gaps` has the columns of its gaps, in order.
pub fn Study.set_gaps(edit self, index: Size, gaps: [List<Size>]) {
  claim every at, row in @rows { has_same_asides(row.value, (old @rows)[at].value) }

  var row = @rows[index].value
  row.set_gaps(gaps)
  @rows[index] = Frozen.of(row)
}

// Sets aside the word at this place, or an affix of it, or else takes that back.
pub fn Study.set_aside(edit self, reason: Reason, place: Place) {
  // No sound or gap moves, and no proposal is lost, so that taking it back loses nothing.
  claim every index, row in @rows { has_same_cells(row.value, (old @rows)[index].value) }
  claim identical(@proposals, old @proposals)
  claim if fails { @rows == old @rows }

  var row = @rows[place.row].value
  row.set_aside(reason, place.language, place.column)
  @rows[place.row] = Frozen.of(row)
}

// An ancestor that's a gap says that the sound was added later. None withdraws the proposal.
pub fn Study.propose(edit self, reflexes: Reflexes, ancestor: Cell?) {
  // This pattern gets just what the student gave it, and every other keeps what it had.
  claim @proposals.get(reflexes) == ancestor
  claim every other: Reflexes {
    if other != reflexes { @proposals.get(other) == (old @proposals).get(other) }
  }

  if ancestor is some(cell) {
    @proposals[reflexes] = cell
  } else {
    @proposals.retain((other, _) => other != reflexes)
  }
}
