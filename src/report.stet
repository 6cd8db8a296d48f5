// The lines that tell how a proposed ancestral sound has fared, and the list that shows them.
import unicode
import extra/term_ui as ui
import extra/tui { Run }
import ./app { App }
import ./development { Development, Doubt }
import ./hypothesis { Hypothesis }
import ./look { muted, run, strong }
import ./columns { Spot }
import ./patterns { Pattern }
import ./search
import ./study { Aside, Study }
import ./verdict { Exception, Unclassed }
import ./wording { account_text, sound_text }

// There can be thousands of words, so their lines are only worked out when they're on the screen.
pub type Line =
  | prose(List<Run>)
  // The heading of a pattern's table of words.
  | pattern(position: Size)
  // A row, in all the languages.
  | example(Spot)
  // One language's word, which an explanation rests on or fails for.
  | lone_word(Spot, language: Size)
  | exception(Exception, language: Size)
  // A symbol that puts a language's explanation in doubt. It may be in another's word.
  | unclassed(Unclassed, language: Size)
  // A word that's set aside in one of the sound's columns.
  | aside(row: Size, Aside)

// Enter on a line that has a word goes to that word.
pub fn show(edit state: App, lines: [Line]) {
  state.selected_detail = ui.list("details", lines.size, state.selected_detail, index => {
    ui.styled_text(line_runs(state, lines[index]), wraps: lines[index] is not :example(_))
  })

  if lines.get(state.selected_detail) is some(line) and ui.is_pressed(:enter) {
    match line {
      :prose(_) | :pattern(_) => {}
      :example(spot) => state.open_word(spot, state.cursor.language)
      :lone_word(spot, language) => state.open_word(spot, language)
      :exception(exception, language) => state.open_word(exception.spot, language)
      :aside(row, aside) => state.open_word(Spot { row, column: 0 }, aside.language)
      :unclassed(found, language) => {
        state.open_word(
          found.spot,
          if found.witness is :language(owner) { owner } else { language },
        )
      }
    }
  }
}

pub fn line_runs(state: App, line: Line) -> List<Run> {
  match line {
    :prose(runs) => runs
    :pattern(position) => pattern_runs(state.patterns.all[position])
    :example(spot) => example_line(state, spot)
    :lone_word(spot, language) => [run("  ")] + word_runs(state, spot, language)
    :exception(exception, language) => [run("  ")] + exception_runs(state, exception, language)
    :unclassed(found, language) => unclassed_runs(state, found, language)
    :aside(row, aside) => [run("  ")] + aside_runs(state, row, aside)
  }
}

pub fn heading(hypothesis: Hypothesis) -> Text {
  patterns = hypothesis.patterns.size.with_noun("pattern", "patterns")
  examples = hypothesis.examples.size.with_noun("example", "examples")
  "*{sound_text(hypothesis.ancestor)} is {hypothesis.standing().name}: {patterns}, {examples}"
}

// Shows whether a row has an exception, has a one-off column, or is finished.
pub fn row_mark(state: App, row: Size) -> Run {
  if not state.findings.exceptions_by_row[row].is_empty() { return run("✗ ", look.wrong) }
  if state.patterns.first_one_off(row) is not none { return run("~ ", look.doubtful) }
  if state.is_reconstructed(row) { run("✓ ", look.right) } else { run("  ") }
}

fn pattern_runs(pattern: Pattern) -> List<Run> {
  [run(look.pattern_text(pattern.reflexes), strong), run("  {look.kind_text(pattern.kind)}", muted)]
}

pub fn example_line(state: App, spot: Spot) -> List<Run> {
  row = state.study.rows[spot.row]
  var runs: List<Run> = [run(unicode.fit(row.meaning, 11) + " ")]
  for language in state.first_language..row.words.size {
    runs.append(look.padded(look.marked_word(row.words[language], spot.column), look.column_width))
  }

  runs
}

fn word_runs(state: App, spot: Spot, language: Size) -> List<Run> {
  row = state.study.rows[spot.row]
  look.marked_word(row.words[language], spot.column)
    + [run(" ‘{row.meaning}’ "), run(row.neighbors(language, spot.column).text(), muted)]
}

pub fn exception_runs(state: App, exception: Exception, language: Size) -> List<Run> {
  expected = if exception.expected is some(cell) { ", not {sound_text(cell)}" } else { "" }
  word_runs(state, exception.spot, language)
    + [run(" has {sound_text(exception.found)}{expected}", look.wrong)]
}

// As in "B: (pa) ‘four’ loan".
pub fn aside_runs(state: App, index: Size, aside: Aside) -> List<Run> {
  row = state.study.rows[index]
  found = row.words[aside.language] else panic("a missing word can't be set aside")
  is_affix = aside.reason is :prefix | :suffix
  [
    run("{state.study.languages[aside.language]}: ", muted),
    run(if is_affix { found.text_with_affixes() } else { found.listed_text() }),
    run(" ‘{row.meaning}’ "),
    run(aside.reason.name, muted),
  ]
}

fn unclassed_runs(state: App, found: Unclassed, language: Size) -> List<Run> {
  row = state.study.rows[found.spot.row]
  (owner, marked) = match found.witness {
    :ancestor => ("*", look.marked_cells(state.findings.forms[found.spot.row], found.spot.column))
    :language(witness) => (
      if witness == language { "" } else { "{state.study.languages[witness]}'s " },
      look.marked_word(row.words[witness], found.spot.column),
    )
  }

  [run("  [{found.symbol}] in {owner}")] + marked + [run(" ‘{row.meaning}’")]
}

// One sentence on what became of the sound in one language.
pub fn headline(state: App, hypothesis: Hypothesis, development: Development) -> List<Run> {
  language = development.language
  standing = development.standing()
  finding = if standing is :unexplained {
    outcomes = search.outcomes(hypothesis.examples, language, hypothesis.ancestor)
    "{outcomes.map(outcome => sound_text(outcome)).join(" or ")}, and no condition was found to separate them"
  } else {
    account_text(development.verdict.account, language, state.study.languages)
  }

  // A word in which no language adds the sound has no column for it, and so isn't an example.
  limit = if hypothesis.ancestor is :gap {
    " (tested only where some language adds a sound)"
  } else {
    ""
  }

  [
    look.standing_mark(standing),
    run(" {state.study.languages[language]}: ", strong),
    run("*{sound_text(hypothesis.ancestor)} > {finding}", look.standing_style(standing)),
    run(limit, muted),
  ]
}

// Whether every exception has a line of its own.
spec fn lists_exceptions(lines: [Line], development: Development) -> Bool {
  every exception in development.verdict.exceptions {
    lines.has(Line.exception(exception, development.language))
  }
}

// Whether every word that's set aside in one of the sound's columns has a line, with its reason.
spec fn lists_asides(lines: [Line], study: Study, hypothesis: Hypothesis) -> Bool {
  every example in hypothesis.examples {
    every language in 0..study.languages.size {
      if study.rows.get(example.spot.row)?.reason_at(language, example.spot.column)
          is some(reason) {
        lines.has(Line.aside(example.spot.row, Aside { language, reason }))
      }
    }
  }
}

pub fn hypothesis_lines(state: App, hypothesis: Hypothesis) -> List<Line> {
  claim every development in hypothesis.developments { lists_exceptions(result, development) }
  claim lists_asides(result, state.study.value, hypothesis)

  var lines = List<Line>()
  for development in hypothesis.developments {
    lines.push(:prose(headline(state, hypothesis, development)))
    lines.append(support_lines(state, development))
  }

  lines + pattern_lines(state, hypothesis) + set_aside_lines(state.study.value, hypothesis)
}

// A word is listed once for each reason, however many of the columns that covers.
fn set_aside_lines(study: Study, hypothesis: Hypothesis) -> List<Line> {
  claim lists_asides(result, study, hypothesis)

  var found = Set<(Size, Aside)>()
  for at, example in hypothesis.examples {
    Spot { row, column } = example.spot
    for language in 0..study.languages.size {
      invariant every done in hypothesis.examples[..at] {
        every other in 0..study.languages.size { has_aside(found, study, done.spot, other) }
      }

      invariant every done in 0..language { has_aside(found, study, example.spot, done) }

      if study.rows[row].reason_at(language, column) is some(reason) {
        found.add((row, Aside { language, reason }))
      }
    }
  }

  if found.is_empty() { return [] }
  [Line.prose([run("Set aside:", strong)])]
    + found.keys().map(((row, aside)) => Line.aside(row, aside))
}

spec fn has_aside(found: Set<(Size, Aside)>, study: Study, spot: Spot, language: Size) -> Bool {
  if study.rows.get(spot.row)?.reason_at(language, spot.column) is some(reason) {
    found.has((spot.row, Aside { language, reason }))
  }
}

fn pattern_lines(state: App, hypothesis: Hypothesis) -> List<Line> {
  var lines = List<Line>()
  patterns = hypothesis.patterns.map(position => state.patterns.all[position])
  if not patterns.any(pattern => pattern.reflexes.has(hypothesis.ancestor)) {
    lines.push(:prose([run("No language keeps this sound as it was.", look.doubtful)]))
  }

  for position in hypothesis.patterns {
    lines.push(:pattern(position))
    lines.append(state.patterns.all[position].spots.map(spot => Line.example(spot)))
  }

  lines
}

fn support_lines(state: App, development: Development) -> List<Line> {
  claim lists_exceptions(result, development)

  (language, languages) = (development.language, state.study.languages)
  account = development.verdict.account
  alternatives = development.alternatives.map(other => {
    remark("Also fits: {account_text(other.account, language, languages)}")
  })

  match development.standing() {
    :regular => []
    :explained => alternatives
    :tentative => development.doubts.flat_map(doubt => doubt_lines(doubt, language)) + alternatives
    :unexplained => {
      guess = account_text(account, language, languages)
      introduction = if account.rules.is_empty() {
        "Exceptions to {guess}:"
      } else {
        "A near miss is “{guess}”. It fails for:"
      }

      [remark(introduction)]
        + development.verdict.exceptions.map(exception => Line.exception(exception, language))
    }
  }
}

// Says why an explanation is only tentative, and lists any words that the doubt is about.
fn doubt_lines(doubt: Doubt, language: Size) -> List<Line> {
  claim result.first() is some(:prose(_))

  match doubt {
    :added_sound => [remark("It may not hold in the words that add nothing.")]
    :lone_examples(spots) => {
      [remark("It may be chance, since an outcome rests on one word:")]
        + spots.map(spot => Line.lone_word(spot, language))
    }
    :listed_sounds => [remark("It may be chance, since those sounds make no natural class.")]
    :unclassed(symbols) => {
      [remark("It may not hold, since a symbol's class isn't known:")]
        + symbols.map(found => Line.unclassed(found, language))
    }
  }
}

fn remark(text: Str) -> Line { :prose([run("  {text}", muted)]) }
