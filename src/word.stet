// A word, laid out in the cells of an alignment.

// One sound, as it's written. It may take several letters, as tʃ and aː do.
pub type Sound = Text

// Where a cell is optional, none means that nothing is known, as when a word is missing. That's
// never the same as a gap, which says that the word has no sound there.
pub type Cell = sound(Sound) | gap

pub fn Cell.as_sound(self) -> Sound? {
  if self is :sound(sound) { sound } else { none }
}

// The gaps after the last sound aren't stored, so a word fits a row of any width.
pub type Word { pub readonly cells: List<Cell> }

// Returns none if there are only gaps, since that isn't a word.
pub fn Word.from_cells(cells: [Cell]) -> Word? {
  last = try cells.find_last_where(cell => cell is :sound(_))
  Word { cells: copy cells[..last + 1] }
}

pub fn Word.sounds(self) -> List<Sound> { @cells.filter_map(cell => cell.as_sound()) }

pub fn Word.text(self) -> Text { @sounds().join("") }

pub fn Word.cell(self, column: Size) -> Cell {
  if column < @cells.size { @cells[column] } else { :gap }
}
