// The sheet that's handed in: each sound's report and then the Rows screen, as plain text. It takes
// its words from the screens, but nothing from how they're scrolled or cut.
import unicode
import extra/tui { Run }
import ./app { App }
import ./findings { Hypothesis }
import ./look { run }
import ./report
import ./row_screen

pub fn text(state: App) -> Text { lines(state).join("\n") + "\n" }

fn lines(state: App) -> List<Text> {
  state.findings.hypotheses.flat_map(hypothesis => report_lines(state, hypothesis))
    + row_lines(state)
}

// A report without its tables of patterns, and then a blank line.
fn report_lines(state: App, hypothesis: Hypothesis) -> List<Text> {
  body = report.hypothesis_lines(state, hypothesis)
    .filter(line => line is not (:pattern(_) | :example(_)))
    .map(line => plain(report.line_runs(state, line)))
  [plain([run(report.heading(hypothesis))])] + body + [""]
}

fn row_lines(state: App) -> List<Text> {
  aligned = aligned_rows(state)
  var all: List<Text> = [row_screen.summary(state), aligned[0]]
  for row in 0..state.study.rows.size {
    all.push(aligned[row + 1])
    for position in 0..row_screen.count_below(state, row) {
      all.push(plain(row_screen.line_below(state, row, position)))
    }
  }

  all
}

// The columns' names, and then a line for each row. A column is as wide as its widest cell.
fn aligned_rows(state: App) -> List<Text> {
  var cells: List<List<Text>> = [
    ["  Meaning", "Ancestor"] + state.study.languages.map(name => plain([run(name)])),
  ]
  for index, row in state.study.rows {
    cells.push(
      [plain([report.row_mark(state, index), run(row.meaning)])]
        + row_screen.word_cells(state, index, 0).map(cell => plain([cell]))
    )
  }

  unicode.format_table(cells, []).lines().map(line => "{line}")
}

// A sheet has no mark of its own, so it's known by its headings. Notes that were copied by hand may
// have one of those too, and an essay may quote a whole sheet, so the first line counts too.
pub fn is_sheet(contents: Str) -> Bool {
  all = contents.lines()
  rows = all.find_where(line => is_rows_heading(line)) else return false
  (rows == 0 or is_report_heading(all[0]))
    and all.get(rows + 1) is some(names)
    and names.words().list() is ["Meaning", "Ancestor", ..]
}

fn is_report_heading(line: Str) -> Bool {
  line.starts_with("*")
    and line.words().list() is [.., "is", _, _, "pattern," | "patterns,", _, "example" | "examples"]
}

fn is_rows_heading(line: Str) -> Bool {
  line.words().list() is [_, "of", _, "row" | "rows", "reconstructed,", "with", ..]
}

// A name or a meaning can have any character, but it mustn't break a line or add a color.
fn plain(runs: [Run]) -> Text {
  var line = ""
  for each in runs {
    for char in each.text.chars {
      if not char.is_unsafe_to_print() {
        line.push_char(char)
      } else if not unicode.is_default_ignorable(char) {
        line.push(if char.is_space() { ' ' } else { '?' })
      }
    }
  }

  line
}
