import ./helpers {
  changed_study, lenition, sparse_study, study_of, with_asides, with_unsure_column,
}
import ./reader { nearest }
import ./screen_reader { Student, cells_at, down, listed_at, screen_after }

test "a pattern is shown with its surroundings and its words" {
  screen = screen_after("\r", lenition)
  expect screen.contains("3 regular p f")
  expect screen.contains("Old p after # a before i a") and screen.contains("stone tapi tafi")
}

test "patterns are listed by kind, then by their commonest sound, and then by their count" {
  var student = Student.new(study_of(with_unsure_column), (120, 30))
  expect student.press("").has("It could be p : f : p, or p : p : p")
  expect student.press("2")[3..9] == [
    "2 regular k k k",
    "3 regular p b f",
    "2 regular p f p",
    "1 one-off a a a",
    "1 one-off p p p",
    "1 unsure p ? p",
  ]
}

test "Enter on one of a pattern's words goes to it" {
  expect screen_after("\r\t\x1b[F\r", lenition).contains("Old t a p i")
}

expect screen_after("2", "m,A,B\nx,,").contains("This list has no words")

test "a missing word adds nothing to a pattern's surroundings, and is shown as missing" {
  var student = Student.new(study_of(["apa afa apa", "ipi ? ipi", "upu ? upu"]))
  lines = student.press("l\r")
  expect lines.has("A p after a i u before a i u") and lines.has("B f after a before a")
  expect lines.has("2 ipi ? ipi")
}

test "a lost sound has surroundings, but a language with no words has none" {
  var student = Student.new(study_of(["aha a-a ?", "ihi i-i ?"]))
  lines = student.press("l\r")
  expect lines.has("B - after a i before a i") and lines.has("C no words")
}

// The neighbors on one side, in the words that the language has, with the commonest first.
fn plain_neighbors(study: Study, pattern: Pattern, language: Size, step: Int) -> Text {
  all = pattern.spots.filter_map(
    spot => nearest(try cells_at(study, spot, language), spot.column, step)
  )
  Set.of(all).keys().sorted_by(sound => -all.count(other => other == sound)).join(" ")
}

fn plain_details(study: Study, pattern: Pattern) -> List<Text> {
  var lines = List<Text>()
  for language, name in study.languages {
    cells = pattern.spots.filter_map(spot => (try cells_at(study, spot, language))[spot.column])
    lines.push(
      if cells.first() is some(cell) {
        (after, before) = (
          plain_neighbors(study, pattern, language, -1),
          plain_neighbors(study, pattern, language, 1),
        )
        "{name} {cell.as_sound() else "-"} after {after} before {before}"
      } else {
        "{name} no words"
      }
    )
  }

  lines + pattern.spots.map(spot => {
    words = List.filled_by(study.languages.size, language => listed_at(study, spot, language))

    "{study.rows[spot.row].meaning} {words.join(" ")}"
  })
}

test "each pattern shows the surroundings and the words that its rows really have" (
  seed: u32,
  is_sparse: Bool,
) {
  set_time_limit(120s)
  check_patterns(if is_sparse { sparse_study(seed) } else { changed_study(seed) })
}

test "an affix is in brackets and is a neighbor, but what's set aside has no surroundings" (
  seed: u32,
) {
  set_time_limit(120s)
  check_patterns(with_asides(changed_study(seed), seed))
}

fn check_patterns(study: Study) {
  var student = Student.new(study, (220, 90))
  for position, pattern in copy student.state.patterns.all {
    lines = student.press(if position == 0 { "2" } else { down })
    top = lines.find_last_where(line => line.starts_with("╭")) else panic("there's a panel")
    details = lines[top + 1..lines.size - 3].filter(line => not line.is_empty())
    expect details.filter(line => not line.contains(" > ")) == plain_details(study, pattern)

    // It repeats each headline of its ancestor's report that isn't simply regular.
    ancestor = student.state.findings.ancestors[position]
    var headlines = List<Text>()
    for hypothesis in student.state.findings.hypotheses {
      for each in hypothesis.developments {
        is_regular = each.verdict.account.rules.is_empty() and each.verdict.exceptions.is_empty()
        if hypothesis.ancestor != ancestor or is_regular { continue }
        headlines.push(
          report.headline(student.state, hypothesis, each).map(run => run.text).join("")
        )
      }
    }

    expect details.filter(line => line.contains(" > ")) == headlines
  }
}
