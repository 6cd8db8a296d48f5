import ./helpers { study_of }
import ./screen_reader { Student, down }
import ./study { Study }

const odd_sounds = ["b", "d", "f", "g", "h"]

// The last row has an exception in 25 of its cells, which is more than a screen has lines.
fn with_odd_row() -> Study {
  (plain, odd) = ("aaaaaaaaaaa ".repeat(5), "abadafagaha ".repeat(5))
  var list = study_of([plain.trim(), plain.trim(), plain.trim(), odd.trim()])
  for column in 0..11 { list.propose(list.rows[3].reflexes(column), :sound("a")) }
  list
}

fn expect_all_exceptions(seen: [Text]) {
  for language in with_odd_row().languages {
    for sound in odd_sounds {
      expect seen.any(
        line => line.starts_with("*a in {language}: abadafagaha ‘4’ a_a has {sound}, not a")
      )
    }
  }
}

test "on a small screen, scrolling reaches every exception of a row" {
  var student = Student.new(with_odd_row(), (80, 24))
  var seen = student.press("4")
  for _ in 0..28 { seen.extend(student.press(down)) }
  expect_all_exceptions(seen)
  expect student.press("\r").any(line => line.starts_with("A a b! a d!"))
}

test "in a terminal of 12 lines, scrolling reaches a row's seventh exception" {
  var student = Student.new(with_odd_row(), (80, 12))
  var seen = student.press("4")
  for _ in 0..30 { seen.extend(student.press(down)) }
  expect seen.any(line => line.starts_with("*a in B: abadafagaha ‘4’ a_a has d, not a"))
}

test "at any height, the arrows and the key e each bring every exception into view" {
  set_time_limit(120s)

  // The list has room for one line at a height of 7.
  var student = Student.new(with_odd_row(), (80, each(7..=26)))
  key = each(down, "e")
  var seen = student.press("4")
  for _ in 0..30 { seen.extend(student.press(key)) }
  expect_all_exceptions(seen)
}

test "a missing word is shown as missing, and not as a word that lost its sounds" {
  var student = Student.new(study_of(["ha -a ?", "? ? ?"]))
  expect student.press("4")[3..5] == ["~ 1 *?? ha a ?", "2 ? ? ?"]
}
