// The screen that shows every row with its reconstruction. Below it are its exceptions, and what's
// set aside in it.
import unicode
import extra/term_ui as ui
import extra/tui { Run }
import ./app { App }
import ./look { muted, run }
import ./report
import ./row_exceptions { RowException }
import ./study { Aside }
import ./wording { sound_text }

pub const keys = [("↑↓", "choose"), ("Enter", "align"), ("e", "next exception"), ("←→", "scroll")]

const meaning_width = 12

pub fn show(edit state: App) {
  ui.panel(summary(state), height: :fill, padding: (1, 0), () => {
    names = look.columns(state.study.languages[state.first_language..])
    ui.label(
      "  {"Meaning".pad_end(meaning_width)}{look.columns(["Ancestor"])}{names}",
      style: muted,
    )
    row_list(edit state)
    if ui.is_pressed(:enter) { state.switch_to(:align) }
  })
}

// A list can't scroll within one item, so each exception is an item of its own. A row's lines count
// from 0, which has its words. Its exceptions follow, and then what's set aside.
data Item { row: Size, line: Size }

fn row_list(edit state: App) {
  var items = List<Item>(), current = 0
  for row in 0..state.study.rows.size {
    for line in 0..=count_below(state, row) {
      if row == state.cursor.row and line <= state.line_in_row { current = items.size }
      items.push(Item { row, line })
    }
  }

  selected = ui.list("rows", items.size, current, index => {
    Item { row, line } = items[index]
    if line == 0 {
      look.line(row_runs(state, row))
    } else {
      ui.styled_text(line_below(state, row, line - 1))
    }
  })

  if selected != current {
    state.go_to_row(items[selected].row)
    state.line_in_row = items[selected].line
  }
}

pub fn summary(state: App) -> Text {
  rows = state.study.rows.count(row => row.has_words())
  done = List
    .filled_by(state.study.rows.size, row => state.is_reconstructed(row))
    .count(is_done => is_done)
  exceptions = state.findings.exceptions_by_row.sum(row => row.size)
  asides = state.findings.asides_by_row.sum(row => row.size)
  "{done} of {rows.with_noun("row", "rows")} reconstructed, with {exceptions.with_noun("exception", "exceptions")}"
    + if asides == 0 { "" } else { ", and {asides} set aside" }
}

fn row_runs(state: App, index: Size) -> List<Run> {
  row = state.study.rows[index]
  var runs: List<Run> = [
    report.row_mark(state, index),
    run(unicode.fit(row.meaning, meaning_width - 1) + " "),
  ]
  for cell in word_cells(state, index, state.first_language) {
    runs.append(look.padded([cell], look.column_width))
  }

  runs
}

// A row's reconstruction, and then its words from this language on.
pub fn word_cells(state: App, index: Size, first_language: Size) -> List<Run> {
  row = state.study.rows[index]
  reconstruction = if row.has_words() { "*{look.spelled(state.findings.forms[index])}" } else { "" }
  [run(reconstruction, look.ancestral)] + row.words[first_language..].map(entry => {
    if entry is some(found) { run(found.listed_text()) } else { run("?", muted) }
  })
}

pub fn count_below(state: App, row: Size) -> Int {
  state.findings.exceptions_by_row[row].size + state.findings.asides_by_row[row].size
}

pub fn line_below(state: App, row: Size, position: Size) -> List<Run> {
  exceptions = state.findings.exceptions_by_row[row]
  if position < exceptions.size { return exception_line(state, exceptions[position]) }
  aside_line(state, row, state.findings.asides_by_row[row][position - exceptions.size])
}

pub fn aside_line(state: App, row: Size, aside: Aside) -> List<Run> {
  [run("    ")] + report.aside_runs(state, row, aside)
}

pub fn exception_line(state: App, each: RowException) -> List<Run> {
  [run("    *{sound_text(each.ancestor)} in {state.study.languages[each.language]}: ", muted)]
    + report.exception_runs(state, each.exception, each.language)
}
