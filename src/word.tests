fn word(written: Str) -> Word {
  cells: List<Cell> = written.chars.map(char => if char == '-' { :gap } else { :sound("{char}") })
  Word.from_cells(cells) else panic("a word needs a sound")
}

// Returns the word after a move, and then the cursor's column.
fn moved(written: Str, move: Move, column: Size) -> Text {
  var found = word(written)
  cursor = found.apply(move, column) else return "refused"
  "{found.cells.map(cell => cell.as_sound() else "-").join("")} {cursor}"
}

test "a gap opens and closes under the cursor" {
  expect moved("afi", :insert_gap, 0) == "-afi 0"
  expect moved("a-fi", :remove_gap, 1) == "afi 1"
  expect moved("afi", :remove_gap, 1) == "refused"
}

test "a sound pushes its neighbors as far as the next gap" {
  expect moved("ab-c", :shift_right, 0) == "-abc 1"
  expect moved("abc", :shift_right, 1) == "a-bc 2"
  expect moved("-a-bcd", :shift_left, 4) == "-abc-d 3"
  expect moved("-ab", :shift_left, 2) == "ab 1"
  expect moved("ab-c", :shift_left, 1) == "refused"
}

test "a gap changes places with its neighbor" {
  expect moved("a-bc", :shift_right, 1) == "ab-c 2"
  expect moved("a-b", :shift_right, 1) == "ab 2"
  expect moved("a-bc", :shift_left, 1) == "-abc 0"
  expect moved("abc", :shift_left, 3) == "ab-c 2"
}

expect moved("ab", each(Move.all), 3) == "refused"

test "moves keep the sounds, and the cursor stays on what it shifts" (moves: List<(Move, u8)>) {
  var found = word("ka-ta")
  for (move, place) in moves {
    column = Int(place % 8)
    held = found.cell(column)
    if found.apply(move, column) is some(cursor) and move is :shift_left | :shift_right {
      expect found.cell(cursor) == held
    }

    expect found.text() == "kata" and found.cells.last() == :sound("a")
  }
}

// Each step is a reason and a column. Returns the first letter of the reason in each column, and in
// one past the word's end, with a dot where the word counts.
fn covered(written: Str, steps: [(Reason, Size)]) -> Text {
  var found = word(written)
  for (reason, column) in steps {
    found.set_aside(reason, column) catch e { return e.name }
  }

  List
    .filled_by(written.size + 1, column => found.reason_at(column)?.name.first_bytes(1) else ".")
    .join("")
}

test "the same reason takes a word back, the other replaces it, and its affixes are kept" {
  expect covered("pa", [(:loan, 5)]) == "lll"
  expect covered("pa", [(:loan, 0), (:unrelated, 1)]) == "uuu"
  expect covered("pa", [(:unrelated, 0), (:unrelated, 1)]) == "..."
  expect covered("pat", [(:suffix, 2), (:loan, 0)]) == "llll"
  expect covered("pat", [(:suffix, 2), (:loan, 0), (:loan, 0)]) == "..ss"
}

test "an affix covers all that's beyond it, but not a gap beside the stem" {
  expect covered("-t-a-li-k-o", [(:prefix, 3), (:suffix, 8)]) == "pppp....ssss"
}

test "an affix is taken back on the same sound, and moved on another" {
  expect covered("patelo", [(:suffix, 3), (:suffix, 4)]) == "....sss"
  expect covered("patelo", [(:suffix, 3), (:suffix, 1)]) == ".ssssss"
  expect covered("patelo", [(:prefix, 1), (:prefix, 0)]) == "p......"
  expect covered("patelo", [(:prefix, 1), (:suffix, 3), (:prefix, 1)]) == "...ssss"
  expect covered("patelo", [(:prefix, 1), (:suffix, 3), (:suffix, 3)]) == "pp....."
}

test "an affix is refused on a gap, in a word that's wholly set aside, or with no stem left" {
  affix = each(Reason.prefix, Reason.suffix)
  expect covered("p-at", [(affix, each(1, 4))]) == "gap"
  expect covered("pat", [(:unrelated, 0), (affix, 1)]) == "wholly_aside"
  expect covered("-a", [(affix, 1)]) == "no_stem"
  expect covered("pat", [(:prefix, 0), (:suffix, 2), (affix, 1)]) == "no_stem"
}

test "an affix stays with its sounds through any moves" (moves: List<(Move, u8)>) {
  var found = word("tak-ilo")
  found.set_aside(:prefix, 1)
  found.set_aside(:suffix, 5)
  for (move, place) in moves {
    _ = found.apply(move, Int(place % 10))
    last = found.cells.find(:sound("a")) else panic("moves keep the sounds")
    first = found.cells.find(:sound("l")) else panic("moves keep the sounds")
    for column in 0..found.cells.size + 2 {
      expect (found.reason_at(column) == :prefix) == (column <= last)
      expect (found.reason_at(column) == :suffix) == (column >= first)
    }
  }
}
