import ./helpers { lenition }
import ./screen_reader { Student, screen_after }

test "keys shift sounds and gaps" {
  expect screen_after("").contains("New a f i -")
  expect screen_after(each("j ", "j>", "\x1b[B\x1b[1;2C")).contains("New - a f i")
  expect screen_after("j x").contains("New a f i -")
  expect screen_after("j><").contains("New a - f i")
}

test "a missing word has no gaps, and can't be given any" {
  expect screen_after("]").contains("Far (no word)")
  expect screen_after("]jj ").contains("This word is missing")
  expect not screen_after("]jj k").contains("This word is missing")
}

test "a placeholder is shown as no word, and makes no pattern of lost sounds" {
  list = "meaning,A,B,C\nfire,afi,afi,ahi\nsky,lani,lani,{each("NA", "0", "_", "…")}\n"
  expect screen_after("]", list).contains("C (no word)")
  patterns = Student.open(list).state.patterns.all.map(pattern => {
    "{look.pattern_text(pattern.reflexes)} {pattern.kind.name} {pattern.spots.size}"
  })

  expect patterns.sorted() == [
    "a : a : a regular 2",
    "f : f : h one_off 1",
    "i : i : i regular 2",
    "l : l : ? one_off 1",
    "n : n : ? one_off 1",
  ]
}

expect screen_after("", "meaning,A,B,C\nsky,lani,lani,na\n").contains("C n a - -")

test "a suggests an alignment, and A leaves alone the rows that have been aligned" {
  expect screen_after(each("a", "A")).contains("New - a f i")
  expect screen_after("Au").contains("New a f i -")
  expect screen_after("jl A").contains("New a - f i")
}

test "undo goes back to the change, and redo makes it again" {
  expect screen_after("j ]u").contains("New a f i -")
  expect screen_after("j ur").contains("New - a f i")
  expect screen_after("j uj r").contains("nothing to redo")
}

test "n goes to the next column that matches no other row" {
  expect screen_after("n", lenition).contains("t : t one-off, in 1 column")
  expect screen_after("nn", lenition).contains("u : t one-off")
  expect screen_after("nnj l", lenition).contains("t : t regular, in 2 columns")
  expect screen_after("n", "m,A,B\nx,p,f\ny,p,f").contains("Every column belongs")
}

test "the grid scrolls to the cursor" {
  var student = Student.open("m,A,B,C,D\nlong,a,a,a,abcdefghijklmnopqrstuvwxyz", (50, 12))
  expect ui.highlighted_text(student.frame("jjj" + "l".repeat(30))).words().last() == "z"
}
