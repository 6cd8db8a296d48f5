// The sounds on either side of a column.
import ./word { Cell, Sound }

// A neighbor is unknown if the word is missing, or if it hasn't been reconstructed that far.
pub type Neighbor = edge | sound(Sound) | unknown

pub data Surroundings { previous: Neighbor, next: Neighbor }

// Gaps are passed over. The column itself may be a gap, since a lost sound has surroundings too.
pub fn around(line: [Cell?], column: Size) -> Surroundings {
  require column < line.size

  // A missing word tells nothing, not even that the column is at its edge.
  claim if line[column] is none { result.previous is :unknown and result.next is :unknown }

  if line[column] is none { return Surroundings { previous: :unknown, next: :unknown } }
  (earlier, later) = (line[..column], line[column + 1..])
  Surroundings {
    previous: neighbor(earlier, earlier.find_last_where(cell => cell is not some(:gap))),
    next: neighbor(later, later.find_where(cell => cell is not some(:gap))),
  }
}

fn neighbor(cells: [Cell?], nearest: Size?) -> Neighbor {
  position = nearest else return :edge
  if cells[position] is some(:sound(sound)) { :sound(sound) } else { :unknown }
}

// # is the usual sign for the edge of a word.
pub fn Neighbor.symbol(self) -> Text {
  match self {
    :edge => "#"
    :sound(sound) => sound
    :unknown => "?"
  }
}

pub fn Surroundings.text(self) -> Text { "{@previous.symbol()}_{@next.symbol()}" }
