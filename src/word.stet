// A word, laid out in the cells of an alignment.

// One sound, as it's written. It may take several letters, as tʃ and aː do.
pub type Sound = Text

// Where a cell is optional, none means that nothing is known, as when a word is missing. That's
// never the same as a gap, which says that the word has no sound there.
pub type Cell = sound(Sound) | gap

pub fn Cell.as_sound(self) -> Sound? {
  if self is :sound(sound) { sound } else { none }
}

pub fn cell_text(cell: Cell?) -> Text {
  match cell {
    some(:sound(sound)) => sound
    some(:gap) => "-"
    none => "?"
  }
}

// The gaps after the last sound aren't stored, so a word fits a row of any width.
pub type Word { pub readonly cells: List<Cell> }

// Returns none if there are only gaps, since that isn't a word.
pub fn Word.from_cells(cells: [Cell]) -> Word? {
  claim (result is none) == every cell in cells { cell is :gap }
  claim if result is some(found) {
    found.cells.is_prefix_of(cells)
      and every at in found.cells.size..cells.size { cells[at] is :gap }
  }

  last = try cells.find_last_where(cell => cell is :sound(_))
  Word { cells: copy cells[..last + 1] }
}

pub fn Word.sounds(self) -> List<Sound> { @cells.filter_map(cell => cell.as_sound()) }

pub fn Word.text(self) -> Text { @sounds().join("") }

pub fn Word.cell(self, column: Size) -> Cell {
  if column < @cells.size { @cells[column] } else { :gap }
}

pub type Move = insert_gap | remove_gap | shift_left | shift_right

// Makes a move at a column. Returns the column where a cursor that follows it belongs, or none if
// the move can't be made.
pub fn Word.apply(edit self, move: Move, column: Size) -> Size? {
  claim @sounds() == (old self).sounds()
  claim if result is none { @cells == old @cells }

  is_gap = @cell(column) is :gap
  match move {
    :insert_gap if column < @cells.size => {
      @insert_gap(column)
      column
    }
    :remove_gap if is_gap and column < @cells.size => {
      @remove_gap(column)
      column
    }
    :shift_left if 0 < column <= @cells.size => {
      // A sound pushes those before it into the nearest gap. A gap changes places with its
      // neighbor.
      if is_gap {
        @remove_gap(column)
        @insert_gap(column - 1)
      } else {
        @remove_gap(try @cells[..column].find_last(:gap))
        @insert_gap(column)
      }

      column - 1
    }
    :shift_right if column < @cells.size => {
      if @cells[column..].find(:gap) is some(distance) { @remove_gap(column + distance) }
      @insert_gap(if is_gap { column + 1 } else { column })
      column + 1
    }
    else => none
  }
}

// Replaces the word's gaps with ones in these columns, which are in order.
pub fn Word.set_gaps(edit self, columns: [Size]) {
  claim @sounds() == (old self).sounds()

  @cells.retain(cell => cell is not :gap)
  for column in columns { @insert_gap(column) }
}

// There are already gaps without end after the last sound, so this does nothing there.
fn Word.insert_gap(edit self, column: Size) {
  claim @sounds() == (old self).sounds()

  if column < @cells.size { @cells.insert(column, :gap) }
}

fn Word.remove_gap(edit self, column: Size) {
  proved require @cell(column) is :gap
  claim @sounds() == (old self).sounds()

  if column < @cells.size { _ = @cells.remove(column) }
}
