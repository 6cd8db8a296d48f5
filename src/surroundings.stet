// The sounds on either side of a column.
import ./word { Cell, Sound }

// A neighbor is unknown if the word is missing, or if it hasn't been reconstructed that far.
pub type Neighbor = edge | sound(Sound) | unknown

pub data Surroundings { previous: Neighbor, next: Neighbor }

spec fn has_only_gaps(line: [Cell?], from: Int, to: Int) -> Bool {
  every at, cell in line {
    if from <= at < to { cell is some(:gap) }
  }
}

// A cell that isn't known is never taken for a sound or for the edge.
spec fn is_read_as(cell: Cell?, neighbor: Neighbor) -> Bool {
  if cell is some(:sound(sound)) { neighbor == :sound(sound) } else { neighbor is :unknown }
}

// Gaps are passed over. The column itself may be a gap, since a lost sound has surroundings too.
pub fn around(line: [Cell?], column: Size) -> Surroundings {
  require column < line.size

  // A missing word tells nothing, not even that the column is at its edge.
  claim if line[column] is none { result.previous is :unknown and result.next is :unknown }

  // Otherwise each neighbor is the nearest cell on its side that isn't a gap, or else the edge.
  claim if line[column] is not none {
    (result.previous is :edge) == has_only_gaps(line, 0, column)
      and (result.next is :edge) == has_only_gaps(line, column + 1, line.size)
  }

  claim every at in 0..column {
    if line[column] is not none
        and line[at] is not some(:gap)
        and has_only_gaps(line, at + 1, column) {
      is_read_as(line[at], result.previous)
    }
  }

  claim every at in column + 1..line.size {
    if line[column] is not none
        and line[at] is not some(:gap)
        and has_only_gaps(line, column + 1, at) {
      is_read_as(line[at], result.next)
    }
  }

  if line[column] is none { return Surroundings { previous: :unknown, next: :unknown } }
  (earlier, later) = (line[..column], line[column + 1..])
  Surroundings {
    previous: neighbor(earlier, earlier.find_last_where(cell => cell is not some(:gap))),
    next: neighbor(later, later.find_where(cell => cell is not some(:gap))),
  }
}

fn neighbor(cells: [Cell?], nearest: Size?) -> Neighbor {
  position = nearest else return :edge
  if cells[position] is some(:sound(sound)) { :sound(sound) } else { :unknown }
}

// # is the usual sign for the edge of a word.
pub fn Neighbor.symbol(self) -> Text {
  match self {
    :edge => "#"
    :sound(sound) => sound
    :unknown => "?"
  }
}

pub fn Surroundings.text(self) -> Text { "{@previous.symbol()}_{@next.symbol()}" }
