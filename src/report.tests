// These tests read the report on each ancestral sound, hold its sentences against the words, and
// then look for the words that they fail for on every screen.
import ./helpers { changed_study, plain_reason, study_of, with_asides }
import ./patterns
import ./reader { predicted_by, unknown_symbols }
import ./screen_reader {
  Student, cells_at, cells_of, down, exception_text, listed_at, named_words, spelled_at, word_text,
}
import ./study { Place, Study }
import ./word { Asides, Cell }

data Failure { ancestor: Text, spot: Spot, language: Size, text: Text }

// The columns that are shown with this ancestor, where the language has a word that counts.
fn attested_spots(state: App, ancestor: Str, language: Size) -> List<Spot> {
  var spots = List<Spot>()
  for row, form in state.findings.forms {
    for column, cell in form {
      spot = Spot { row, column }
      if cell == :sound(ancestor) and cells_at(state.study.value, spot, language) is not none {
        spots.push(spot)
      }
    }
  }

  spots
}

fn failures_of(sentence: Str, state: App, ancestor: Str, language: Size) -> List<Failure> {
  attested_spots(state, ancestor, language).filter_map(spot => {
    words = named_words(state, spot, language)
    expected = predicted_by(sentence, words, spot.column)
    if expected == (words[""][spot.column]?.as_sound() else "∅") { return none }
    Failure {
      ancestor,
      spot,
      language,
      text: exception_text(state.study.value, spot, language, expected),
    }
  })
}

// The words whose outcome is in no other row.
fn lone_words(state: App, ancestor: Str, language: Size) -> List<Text> {
  outcomes = attested_spots(state, ancestor, language)
    .map(spot => { (spot, named_words(state, spot, language)[""][spot.column]) })

  outcomes
    .filter(
      ((spot, cell)) => outcomes.all(((other, same)) => same != cell or other.row == spot.row)
    )
    .map(((spot, _)) => word_text(state.study.value, spot, language))
}

// How each symbol that's in no class should be listed, as in "[X] in A's Xka ‘m1’".
fn unknown_lines(sentence: Str, state: App, ancestor: Str, language: Size) -> List<Text> {
  attested_spots(state, ancestor, language).flat_map(spot => {
    words = named_words(state, spot, language)
    unknown_symbols(sentence, words, spot.column).map(((symbol, name)) => {
      owner = match name {
        "" => ""
        "the ancestor" => "*"
        else => "{name}'s "
      }

      meaning = state.study.rows[spot.row].meaning
      spelled = if name == "the ancestor" {
        spelled_at(words[name], spot.column)
      } else {
        listed_at(state.study.value, spot, state.study.languages.find(name) else language)
      }

      "[{symbol}] in {owner}{spelled} ‘{meaning}’"
    })
  })
}

fn between(line: Str, opening: Str, closing: Str) -> Str? {
  (try line.strip_prefix(opening)).strip_suffix(closing)
}

// Checks what a sound's report says of one language, and returns the words that it fails for.
fn check_language(lines: [Text], state: App, ancestor: Str, language: Size) -> List<Failure> {
  heading = " {state.study.languages[language]}: *{ancestor} > "
  start = lines.find_where(line => line.contains(heading))
  expect (start is none) == attested_spots(state, ancestor, language).is_empty()
  first = start else return []
  (mark, some(sentence)) = lines[first].cut_text(heading) else panic("it has the heading")
  rest = lines[first + 1..]
  block = rest[
    ..rest.find_where(line => line.contains(" > ") or line.contains(" : ")) else rest.size
  ].filter(line => not line.starts_with("No language keeps"))

  others = block.filter_map(line => line.strip_prefix("Also fits: "))
  expect others.size <= 2 and not others.has(sentence)
  for other in others {
    expect failures_of(other, state, ancestor, language) == []
    expect unknown_lines(other, state, ancestor, language) == []
  }

  if mark != "✗" {
    expect failures_of(sentence, state, ancestor, language) == []
    expect not block.any(line => line.contains(" has "))
    lone = if sentence.contains("; ") { lone_words(state, ancestor, language) } else { [] }
    unknown = unknown_lines(sentence, state, ancestor, language)
    is_list = sentence.contains("] or ")
    expect mark == if lone.is_empty() and unknown.is_empty() and not is_list { "✓" } else { "~" }
    expect block.filter(line => line.contains("‘")).sorted() == (lone + unknown).sorted()
    expect block.any(line => line.contains("no natural class")) == (is_list and lone.is_empty())
    return []
  }

  expect sentence.ends_with("no condition was found to separate them")
  guess = between(block[0], "Exceptions to ", ":")
    else between(block[0], "A near miss is “", "”. It fails for:")
    else panic("an unexplained sound needs its exceptions")
  failures = failures_of(guess, state, ancestor, language)
  expect not failures.is_empty() and block[1..] == failures.map(failure => failure.text)
  failures
}

// The report ends with each word that's set aside in one of the sound's columns, and has no others.
fn check_asides(lines: [Text], state: App, ancestor: Str) {
  study = state.study.value
  var expected = List<Text>()
  for row, form in state.findings.forms {
    for column, cell in form {
      if cell != :sound(ancestor) { continue }
      for language, entry in study.rows[row].words {
        reason = plain_reason(entry else continue, column) else continue
        word = listed_at(study, Spot { row, column }, language)
        expected.push_unique(
          "{study.languages[language]}: {word} ‘{study.rows[row].meaning}’ {reason}"
        )
      }
    }
  }

  body = lines[..lines.size - 3].filter(line => not line.is_empty())
  start = body.find("Set aside:")
  expect (start is none) == expected.is_empty()
  if start is some(at) { expect body[at + 1..] == expected }
}

// Goes through the sounds on screen 3. Returns what it showed, and the words that were exceptions.
fn check_reports(edit student: Student) -> (List<Text>, List<Failure>) {
  sounds = student.state.findings.forms.flat_map(form => form.filter_map(cell => cell?.as_sound()))
  var shown = List<Text>(), failures = List<Failure>()
  for index, ancestor in Set.of(sounds).keys().sorted() {
    lines = student.press(if index == 0 { "3" } else { down })
    own = [0, 1, 2].flat_map(language => check_language(lines, student.state, ancestor, language))
    expect lines[1].contains("*{ancestor} is ")
    expect lines[1].contains(" is unexplained") == not own.is_empty()
    check_asides(lines, student.state, ancestor)
    shown.extend(lines)
    failures.extend(own)
  }

  (shown, failures)
}

// The lines for what's set aside in a row. An affix's line shows the affix, even while its word is
// wholly set aside.
fn aside_lines(study: Study, row: Size) -> List<Text> {
  var lines = List<Text>()
  for language, entry in study.rows[row].words {
    Asides { whole, prefix, suffix } = entry?.asides else continue
    var sounds = entry?.sounds() else continue
    (name, meaning) = (study.languages[language], study.rows[row].meaning)
    if whole is some(reason) {
      lines.push("{name}: ({sounds.join("")}) ‘{meaning}’ {reason.name}")
    }

    if suffix > 0 {
      sounds.insert(sounds.size - suffix, "(")
      sounds.push(")")
    }

    if prefix > 0 {
      sounds.insert(prefix, ")")
      sounds.insert(0, "(")
    }

    for (size, reason) in [(prefix, "prefix"), (suffix, "suffix")] {
      if size > 0 { lines.push("{name}: {sounds.join("")} ‘{meaning}’ {reason}") }
    }
  }

  lines
}

fn check_rows(edit student: Student, failures: [Failure]) {
  lines = student.press("4")
  expect lines[1].contains(", with {failures.size} exception")
  var at = 3, aside_count = 0
  for index, row in student.state.study.rows {
    own = failures.filter(failure => failure.spot.row == index).map(failure => {
      "*{failure.ancestor} in {student.state.study.languages[failure.language]}: {failure.text}"
    })

    expect lines[at].words().has(row.meaning) and lines[at].starts_with("✗") == not own.is_empty()
    expect lines[at + 1..][..own.size] == own
    at += 1 + own.size

    asides = aside_lines(student.state.study.value, index)
    expect lines[at..][..asides.size] == asides
    at += asides.size
    aside_count += asides.size
  }

  expect lines[1].contains(", and {aside_count} set aside ") or aside_count == 0
  expect lines[1].contains("set aside") == (aside_count > 0)
  expect lines[at].is_empty()
}

// The key e visits each exception once, and the grid marks just those of the row.
fn check_grid(edit student: Student, failures: [Failure]) {
  places =
    failures.map(failure => (failure.spot.row, failure.spot.column, failure.language)).sorted()
  var visited = List<(Size, Size, Size)>()
  _ = student.press("1")
  for _ in places {
    lines = student.press("e")
    cursor = student.state.cursor
    visited.push((cursor.row, cursor.column, cursor.language))
    for language in 0..3 {
      for column, cell in lines[2 + language].words().list()[1..] {
        expect cell.ends_with("!") == places.has((cursor.row, column, language))
      }
    }
  }

  expect visited.sorted() == places
}

test "an explanation is true of every word, and every exception is on every screen" (seed: u32) {
  set_time_limit(120s)
  var student = Student.new(changed_study(seed))
  (_, failures) = check_reports(edit student)
  check_rows(edit student, failures)
  check_grid(edit student, failures)
}

test "explanations and exceptions are right on every screen with words and affixes set aside" (
  seed: u32,
) {
  set_time_limit(120s)
  var student = Student.new(with_asides(changed_study(seed), seed), (220, 140))
  (_, failures) = check_reports(edit student)
  check_rows(edit student, failures)
  check_grid(edit student, failures)
}

test "every kind of sentence in a report is drawn and true, with many exceptions at once" {
  set_time_limit(120s)
  var shown = List<Text>(), most_in_row = 0, most_in_report = 0
  for seed in 0..40 {
    var student = Student.new(changed_study(u32(seed)))
    (lines, failures) = check_reports(edit student)
    check_rows(edit student, failures)
    shown.extend(lines)
    for one in failures {
      most_in_row = max(most_in_row, failures.count(other => other.spot.row == one.spot.row))
      most_in_report = max(
        most_in_report,
        failures.count(other => other.ancestor == one.ancestor and other.language == one.language),
      )
    }
  }

  kinds = [
    " and before ",
    "between vowels",
    "] or at the ",
    "] or [",
    " in the ancestor",
    " in A",
    "; otherwise ",
    "Also fits",
    "A near miss",
    "Exceptions to",
    "has ∅",
    "rests on one word",
    "make no natural class",
    "[X] in X",
    "[X] in *",
  ]

  expect kinds.filter(kind => not shown.any(line => line.contains(kind))) == []
  expect most_in_row >= 4 and most_in_report >= 4
}

// Gives *k to each row's first column, and opens the report.
fn reporting_on_k(rows: [Str]) -> Student {
  var study = study_of(rows)
  for row in copy study.rows { study.propose(row.reflexes(0), :sound("k")) }
  var student = Student.new(study)
  _ = check_reports(edit student)
  student
}

test "an unknown symbol in a sister's word is named with that word, and Enter goes to it" {
  var student = reporting_on_k(["ki sa ?", "ke sa ?", "ka ka ?", "kI ka ?"])
  lines = student.press("")
  expect lines.has("~ B: *k > s before a front vowel in A; k elsewhere")
  expect lines.has("[I] in A's kI ‘4’")
  _ = student.press("\t{down.repeat(3)}\r")
  expect student.state.screen is :align and student.state.cursor == Place { row: 3 }
}

test "a symbol raises no doubt further off, or in a row that the language lacks" {
  var student = reporting_on_k(["ki sa ?", "ke sa ?", "ka ka ?", "koI ka ?", "kI ? ?"])
  expect student.press("").has("✓ B: *k > s before a front vowel in A; k elsewhere")
}

test "the conditions that are left out of \"Also fits\" make room for others" {
  var student = reporting_on_k(["ki si ki", "ki si ki", "ka ka ka", "kI kI kI"])
  lines = student.press("")
  expect lines.has("✓ B: *k > s before [i]; k elsewhere")
  expect lines.filter(line => line.starts_with("Also fits")) == [
    "Also fits: s at the start of a word and before [i]; k elsewhere",
    "Also fits: s before [i] in A; k elsewhere",
  ]
}

// Calls every sound added that some language lacks.
fn with_added_sounds(seed: u32) -> Study {
  var study = changed_study(seed)
  for pattern in patterns.gather(study).all {
    if pattern.reflexes.has(Cell.gap) { study.propose(pattern.reflexes, Cell.gap) }
  }

  study
}

// A sound could have been added anywhere in any word, but only the columns are its examples.
test "on every screen, a sentence on an added sound says where it was tested, and no other does" (
  seed: u32,
) {
  set_time_limit(120s)
  study = with_added_sounds(seed)
  gathered = patterns.gather(study)
  var student = Student.new(study)
  for (screen, count) in [("2", gathered.all.size), ("3", student.state.findings.hypotheses.size)] {
    for index in 0..count {
      for line in student.press(if index == 0 { screen } else { down }) {
        expect line.contains("*∅ > ") == line.contains("only where some language adds a sound")
      }
    }
  }
}

// The mark that a language's line on *∅ should have, or none if it has none of the words.
fn added_mark(state: App, language: Size) -> Text? {
  var cells = List<Cell?>()
  for row, form in state.findings.forms {
    own = cells_of(state.study.value, row, language) else continue
    for column, ancestor in form {
      has_pattern = state.patterns.position(Spot { row, column }) is not none
      if has_pattern and ancestor == :gap { cells.push(own[column]) }
    }
  }

  if cells.is_empty() { return none }
  has_exception = state.findings.exceptions_by_row.any(row => {
    row.any(each => each.ancestor is :gap and each.language == language)
  })

  if has_exception { "✗" } else if cells.all(cell => cell == :gap) { "✓" } else { "~" }
}

test "only a language that adds nothing gets a tick for *∅, and *∅ itself never does" (seed: u32) {
  set_time_limit(120s)
  var student = Student.new(with_added_sounds(seed))
  marks = [0, 1, 2].map(language => added_mark(student.state, language))
  if marks.all(mark => mark is none) { return }
  (worst, standing) = if marks.has("✗") { ("✗", "unexplained") } else { ("~", "tentative") }

  // It comes first among the sounds.
  lines = student.press("3")
  expect lines[1].contains("*∅ is {standing}:")
  expect not lines.any(line => line.contains("no natural class"))
    or lines.any(line => line.contains("] or "))
  for language, name in student.state.study.languages {
    headline = lines.first_where(line => line.contains(" {name}: *∅ > "))
    expect headline.map(line => "{line.cut(' ').0}") == marks[language]
  }

  listed = student.press("2").filter(line => line.words().get(1) == "*∅")
  expect not listed.is_empty() and listed.all(line => line.starts_with(worst))
}
