// A word, laid out in the cells of an alignment.

// One sound, as it's written. It may take several letters, as tʃ and aː do.
pub type Sound = Text

// Where a cell is optional, none means that nothing is known, as when a word is missing. That's
// never the same as a gap, which says that the word has no sound there.
pub type Cell = sound(Sound) | gap

pub fn Cell.as_sound(self) -> Sound? {
  if self is :sound(sound) { sound } else { none }
}

pub fn cell_text(cell: Cell?) -> Text {
  match cell {
    some(:sound(sound)) => sound
    some(:gap) => "-"
    none => "?"
  }
}

// Why all or part of a word is held not to descend from its row's ancestor.
pub type Reason = loan | unrelated | prefix | suffix

// What's set aside in a word. An affix is a number of sounds and not of columns, so that it stays
// with them when they're shifted.
pub data Asides { whole: Reason? = none, prefix: Size = 0, suffix: Size = 0 }

// The gaps after the last sound aren't stored, so a word fits a row of any width.
pub type Word { pub readonly cells: List<Cell>, pub readonly asides: Asides = Asides {} }
  // Some sound is always left as the stem.
  claim @asides.prefix + @asides.suffix < @cells.count(cell => cell is :sound(_))

// Returns none if there are only gaps, since that isn't a word.
pub fn Word.from_cells(cells: [Cell]) -> Word? {
  claim (result is none) == every cell in cells { cell is :gap }
  claim if result is some(found) {
    found.cells.is_prefix_of(cells)
      and every at in found.cells.size..cells.size { cells[at] is :gap }
  }

  last = try cells.find_last_where(cell => cell is :sound(_))
  Word { cells: copy cells[..last + 1] }
}

pub fn Word.sounds(self) -> List<Sound> { @cells.filter_map(cell => cell.as_sound()) }

// The sounds that aren't set aside.
pub fn Word.counted_sounds(self) -> List<Sound> {
  if @asides.whole is none { @stem() } else { [] }
}

pub fn Word.text(self) -> Text { @sounds().join("") }

// The prefix and the suffix in their brackets. Each is empty if there's none.
pub fn Word.affix_texts(self) -> (Text, Text) {
  sounds = @sounds()
  (bracketed(sounds.first_items(@asides.prefix)), bracketed(sounds.last_items(@asides.suffix)))
}

fn bracketed(sounds: [Sound]) -> Text {
  if sounds.is_empty() { "" } else { "({sounds.join("")})" }
}

fn Word.stem(self) -> List<Sound> {
  sounds = @sounds()
  copy sounds[@asides.prefix..sounds.size - @asides.suffix]
}

pub fn Word.text_with_affixes(self) -> Text {
  (prefix, suffix) = @affix_texts()
  "{prefix}{@stem().join("")}{suffix}"
}

// The word as lists show it, such as (pero) or (ta)tali.
pub fn Word.listed_text(self) -> Text {
  if @asides.whole is none { @text_with_affixes() } else { "({@text()})" }
}

pub fn Word.cell(self, column: Size) -> Cell {
  if column < @cells.size { @cells[column] } else { :gap }
}

fn Word.sound_columns(self) -> List<Size> {
  List.filled_by(@cells.size, column => Size(column)).filter(column => @cells[column] is :sound(_))
}

fn sound_count(cells: [Cell]) -> Size { cells.count(cell => cell is :sound(_)) }

fn Word.sounds_before(self, column: Size) -> Size { sound_count(@cells.first_items(column)) }

fn Word.sounds_after(self, column: Size) -> Size {
  if column < @cells.size { sound_count(@cells[column + 1..]) } else { 0 }
}

// The affix that covers a column. A prefix reaches back to the row's start, and a suffix on to its
// end, but neither takes in a gap beside the stem.
fn Word.affix_at(self, column: Size) -> Reason? {
  if @asides.prefix > 0 and @sounds_before(column) < @asides.prefix { return :prefix }
  if @asides.suffix > 0 and @sounds_after(column) < @asides.suffix { :suffix } else { none }
}

// The first column after the prefix, if there is one.
pub fn Word.prefix_end(self) -> Size? {
  if @asides.prefix == 0 { return none }
  @sound_columns()[@asides.prefix - 1] + 1
}

pub fn Word.suffix_start(self) -> Size? {
  if @asides.suffix == 0 { return none }
  @sound_columns().last_items(@asides.suffix).first()
}

// Why the word doesn't count in a column, or none if it does.
pub fn Word.reason_at(self, column: Size) -> Reason? {
  claim (result is not none) == is_set_aside(self, column)

  @asides.whole else @affix_at(column)
}

pub spec fn is_set_aside(found: Word, column: Int) -> Bool {
  cut = column.clamp(0, found.cells.size)
  after = (column + 1).clamp(0, found.cells.size)
  found.asides.whole is not none
    or found.cells[..cut].count(cell => cell is :sound(_)) < found.asides.prefix
    or found.cells[after..].count(cell => cell is :sound(_)) < found.asides.suffix
}

pub table Refusal | message: Str {
  missing         | "This word is missing, so there's nothing to set aside."
  wholly_aside    | "This word is wholly set aside. Take it back to change its affixes."
  gap             | "This is a gap. An affix has to begin or end at a sound."
  no_stem         | "That would leave no sound as the stem."
}

// Sets aside the word, or an affix that ends or begins at this column. If just that is set aside
// already, it's taken back.
pub fn Word.set_aside(edit self, reason: Reason, column: Size) {
  claim @cells == old @cells
  claim if fails { @asides == old @asides }
  claim if reason is :loan | :unrelated {
    succeeds
      and @asides
        == Asides { ..old @asides, whole: if old @asides.whole == reason { none } else { reason } }
  }

  if reason is :loan | :unrelated {
    @asides.whole = if @asides.whole == reason { none } else { reason }
    return
  }

  if @asides.whole is not none { fail Refusal.wholly_aside }
  if @cell(column) is :gap { fail Refusal.gap }
  (before, after) = (@sounds_before(column), @sounds_after(column))
  if reason is :prefix {
    if after <= @asides.suffix { fail Refusal.no_stem }
    @asides.prefix = if @asides.prefix == before + 1 { 0 } else { before + 1 }
  } else {
    if before <= @asides.prefix { fail Refusal.no_stem }
    @asides.suffix = if @asides.suffix == after + 1 { 0 } else { after + 1 }
  }
}

// Doing the same again gives back the word as it was, unless it replaced a reason or a boundary.
// This is here for its claim, and nothing calls it.
pub fn is_taken_back(found: Word, reason: Reason, column: Size) -> Bool {
  require found.asides.whole is none
  require reason is not :prefix or found.asides.prefix == 0
  require reason is not :suffix or found.asides.suffix == 0
  claim result

  var changed = copy found
  changed.set_aside(reason, column) catch _ { return changed == found }
  changed.set_aside(reason, column) catch _ { return false }
  changed == found
}

pub type Move = insert_gap | remove_gap | shift_left | shift_right

// Makes a move at a column. Returns the column where a cursor that follows it belongs, or none if
// the move can't be made.
pub fn Word.apply(edit self, move: Move, column: Size) -> Size? {
  claim @sounds() == (old self).sounds() and @asides == old @asides
  claim if result is none { @cells == old @cells }

  is_gap = @cell(column) is :gap
  match move {
    :insert_gap if column < @cells.size => {
      @insert_gap(column)
      column
    }
    :remove_gap if is_gap and column < @cells.size => {
      @remove_gap(column)
      column
    }
    :shift_left if 0 < column <= @cells.size => {
      // A sound pushes those before it into the nearest gap. A gap changes places with its
      // neighbor.
      if is_gap {
        @remove_gap(column)
        @insert_gap(column - 1)
      } else {
        @remove_gap(try @cells[..column].find_last(:gap))
        @insert_gap(column)
      }

      column - 1
    }
    :shift_right if column < @cells.size => {
      if @cells[column..].find(:gap) is some(distance) { @remove_gap(column + distance) }
      @insert_gap(if is_gap { column + 1 } else { column })
      column + 1
    }
    else => none
  }
}

// Replaces the word's gaps with ones in these columns, which are in order.
pub fn Word.set_gaps(edit self, columns: [Size]) {
  claim @sounds() == (old self).sounds() and @asides == old @asides

  @cells.retain(cell => cell is not :gap)
  for column in columns { @insert_gap(column) }
}

// There are already gaps without end after the last sound, so this does nothing there.
fn Word.insert_gap(edit self, column: Size) {
  claim @sounds() == (old self).sounds()

  if column < @cells.size { @cells.insert(column, :gap) }
}

fn Word.remove_gap(edit self, column: Size) {
  proved require @cell(column) is :gap
  claim @sounds() == (old self).sounds()

  if column < @cells.size { _ = @cells.remove(column) }
}
