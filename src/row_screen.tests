import ./helpers { both_k, palatals, study_of, with_unsure_column }
import ./screen_reader { Student, down, screen_after }
import ./study { Study }

test "every row is shown with its reconstruction and its exceptions" {
  list = palatals + "when,ki,si\nkilo,ki,ki\n"
  screen = screen_after(both_k + "[[l*14", list)
  expect screen.contains("3 of 6 rows reconstructed, with 1 exception")
  expect screen.contains("✓ who *ki ki si") and screen.contains("~ dog *k? ka ka")
  expect screen.contains("✗ kilo *ki ki ki │ │ *k in New: ki ‘kilo’ #_i has k, not s")
  expect screen_after(both_k + "4ee\r", list).contains("New k! i")
  expect screen_after("e", list).contains("There are no exceptions")
}

test "a finished row keeps its tick though it has an added sound" {
  expect screen_after("*-\rl*14", "m,A,B\none,-s,es\ntwo,-s,es\n").contains("✓ one *s s es")
}

test "the languages scroll as far as the last, and start again when the screen is changed" {
  (right, left) = ("\x1b[C", "\x1b[D")
  var student = Student.new(study_of(with_unsure_column), (120, 30))
  expect student.press("4{right}")[2] == "Meaning Ancestor B C"
  expect student.press(right.repeat(5))[2] == "Meaning Ancestor C"
  expect student.press(left)[2] == "Meaning Ancestor B C"
  expect student.press("24")[2] == "Meaning Ancestor A B C"
}

const odd_sounds = ["b", "d", "f", "g", "h"]

// The last row has an exception in 25 of its cells, which is more than a screen has lines.
fn with_odd_row() -> Study {
  (plain, odd) = ("aaaaaaaaaaa ".repeat(5), "abadafagaha ".repeat(5))
  var study = study_of([plain.trim(), plain.trim(), plain.trim(), odd.trim()])
  for column in 0..11 { study.propose(study.rows[3].reflexes(column), :sound("a")) }
  study
}

fn expect_all_exceptions(seen: [Text]) {
  for language in with_odd_row().languages {
    for sound in odd_sounds {
      expect seen.any(
        line => line.starts_with("*a in {language}: abadafagaha ‘4’ a_a has {sound}, not a")
      )
    }
  }
}

test "on a small screen, scrolling reaches every exception of a row" {
  var student = Student.new(with_odd_row(), (80, 24))
  var seen = student.press("4")
  for _ in 0..28 { seen.extend(student.press(down)) }
  expect_all_exceptions(seen)
  expect student.press("\r").any(line => line.starts_with("A a b! a d!"))
}

test "in a terminal of 12 lines, scrolling reaches a row's seventh exception" {
  var student = Student.new(with_odd_row(), (80, 12))
  var seen = student.press("4")
  for _ in 0..30 { seen.extend(student.press(down)) }
  expect seen.any(line => line.starts_with("*a in B: abadafagaha ‘4’ a_a has d, not a"))
}

test "at any height, the arrows and the key e each bring every exception into view" {
  set_time_limit(120s)

  // The list has room for one line at a height of 7.
  var student = Student.new(with_odd_row(), (80, each(7..=26)))
  key = each(down, "e")
  var seen = student.press("4")
  for _ in 0..30 { seen.extend(student.press(key)) }
  expect_all_exceptions(seen)
}

test "a missing word is shown as missing, and not as a word that lost its sounds" {
  var student = Student.new(study_of(["ha -a ?", "? ? ?"]))
  expect student.press("4")[3..5] == ["~ 1 *?? ha a ?", "2 ? ? ?"]
}
