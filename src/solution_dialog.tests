import server/scenarios
import ./invent
import ./main { press, screen, start, with_no_list }
import ./reader { NamedWords, predicted_by }
import ./saved_work
import ./screen_reader { Student, screen_after }
import ./word { Cell }

// Applies a line such as "*p *t > b d between vowels" to a word, with its condition in `seen`.
fn follow(line: Str, seen: [Cell?], edit word: List<Cell?>) {
  (left, some(right)) = line.replace("*", "").cut_text(" > ") else panic("it's a change")
  (sources, rest) = (left.words().list(), right.words().list())
  condition = rest[sources.size..].join(" ")
  words: NamedWords = Map.of_pairs([("", copy seen)])
  for column, cell in seen {
    position = sources.find(cell?.as_sound() else continue) else continue
    if predicted_by("yes {condition}; no elsewhere", words, column) == "yes" {
      word[column] = if rest[position] == "∅" { Cell.gap } else { Cell.sound(rest[position]) }
    }
  }
}

// A student takes sound changes in order, unless told not to.
fn descendant(solution: [Text], language: Str, ancestor: [Text]) -> Text {
  is_at_once = solution[0].contains("all at once") and solution[0].contains("is in the ancestor")
  start = (solution.find(language) else panic("the language isn't listed")) + 1
  original: List<Cell?> = ancestor.map(sound => :sound(sound))
  var word = copy original
  for line in solution[start..] {
    if not line.starts_with("*") { break }
    follow(line, if is_at_once { copy original } else { copy word }, edit word)
  }

  word.filter_map(cell => cell?.as_sound()).join("")
}

test "following the solution gives every word of the family but the loan" (number: u32) {
  set_time_limit(120s)
  family = invent.family(number)
  var student = Student.new(family.puzzle(), (78, 24))
  screen = student.press("S")
  title = screen.find_where(line => line.contains("Answers")) else panic("the solution is open")
  solution = screen[title + 1..]
  expect solution.has("You have 0 of the 48 ancestral words right.")
  for index, row in family.rows {
    for language, entry in row.words {
      if (index, language) == (family.loan.row, family.loan.borrower) { continue }
      found = entry else continue
      expect descendant(solution, family.languages[language].name, family.ancestors[index])
        == found.text()
    }
  }
}

test "the solution begins by saying how to read it, and still fits on the screen" with scenarios {
  with_no_list(() => {
    program = start("--invent 7", "Belmi")
    press(program, "]".repeat(12), "s   a   ɲ")
    press(program, "S", "You have 0 of the 48 ancestral words right.")
    lines = screen(program).cut_text("Answers").1?.lines() else panic("the solution is open")
    expect lines[1].contains(
      "│ The changes happen all at once, and each condition is in the ancestor. "
    )
    expect lines[2].contains("│ Belmi ") and lines[3].contains("*h > ∅ at the start of a word")
  })
}

test "the solution gives away only the ancestral words that are finished" {
  invented = invent.family(7)
  var student = Student.open(saved_work.write(invented.puzzle()), (80, 100))
  expect not student.whole_screen("S").contains("’ was *")

  _ = student.whole_screen("S" + "*x\rl".repeat(student.state.row().width()))
  screen = student.whole_screen("S")
  expect screen.contains("‘water’ was *{invented.ancestors[0].join("")}")
  expect screen.count("’ was *") == student.state.findings.forms.count(form => not form.has(none))
}

// The lines of an invented family's solution that are about what's set aside.
fn Student.solution(edit self, keys: Str) -> List<Text> {
  lines = @press("{keys}S").filter(line => line.contains("the loan") or line.contains("wasn't"))
  _ = @press("S")
  lines
}

test "the solution says whether the loan is set aside, and names any other word that is" {
  var student = Student.new(invent.family(3).puzzle(), (78, 30))
  key = each("b", "o")
  expect student.solution("") == ["You didn't set aside the loan."]

  // These are Kessic's word for ‘water’, and then Aruvan's for ‘root’.
  other = "Kessic's word for ‘water’, (ia), wasn't borrowed."
  expect student.solution("jj{key}") == ["You didn't set aside the loan.", other]
  expect student.solution("kk{"]".repeat(12)}l(") == ["You didn't set aside the loan.", other]
  expect student.state.row().words[0]?.listed_text() == "u(talu)"
  expect student.solution(key) == ["You set aside the loan.", other]

  var reopened = Student.open(saved_work.write(student.state.study.value), (78, 30))
  expect reopened.solution("") == ["You set aside the loan.", other]
}

test "setting aside all of a row's words doesn't give its ancestor away" {
  var student = Student.new(invent.family(3).puzzle(), (80, 40))
  screen = student.press("bjbjbjbS").join("\n")
  expect not student.state.row().has_words()
  expect screen.contains("You have 0 of the 48") and not screen.contains("’ was *")
}

expect screen_after("S").contains("Only an invented family")
