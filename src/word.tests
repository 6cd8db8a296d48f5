fn word(written: Str) -> Word {
  cells: List<Cell> = written.chars.map(char => if char == '-' { :gap } else { :sound("{char}") })
  Word.from_cells(cells) else panic("a word needs a sound")
}

// Returns the word after a move, and then the cursor's column.
fn moved(written: Str, move: Move, column: Size) -> Text {
  var found = word(written)
  cursor = found.apply(move, column) else return "refused"
  "{found.cells.map(cell => cell.as_sound() else "-").join("")} {cursor}"
}

test "a gap opens and closes under the cursor" {
  expect moved("afi", :insert_gap, 0) == "-afi 0"
  expect moved("a-fi", :remove_gap, 1) == "afi 1"
  expect moved("afi", :remove_gap, 1) == "refused"
}

test "a sound pushes its neighbors as far as the next gap" {
  expect moved("ab-c", :shift_right, 0) == "-abc 1"
  expect moved("abc", :shift_right, 1) == "a-bc 2"
  expect moved("-a-bcd", :shift_left, 4) == "-abc-d 3"
  expect moved("-ab", :shift_left, 2) == "ab 1"
  expect moved("ab-c", :shift_left, 1) == "refused"
}

test "a gap changes places with its neighbor" {
  expect moved("a-bc", :shift_right, 1) == "ab-c 2"
  expect moved("a-b", :shift_right, 1) == "ab 2"
  expect moved("a-bc", :shift_left, 1) == "-abc 0"
  expect moved("abc", :shift_left, 3) == "ab-c 2"
}

expect moved("ab", each(Move.all), 3) == "refused"

test "moves keep the sounds, and the cursor stays on what it shifts" (moves: List<(Move, u8)>) {
  var found = word("ka-ta")
  for (move, place) in moves {
    column = Int(place % 8)
    held = found.cell(column)
    if found.apply(move, column) is some(cursor) and move is :shift_left | :shift_right {
      expect found.cell(cursor) == held
    }

    expect found.text() == "kata" and found.cells.last() == :sound("a")
  }
}
