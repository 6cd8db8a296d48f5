// The sheet that's handed in: each sound's report and then the Rows screen, as plain text. It takes
// its words from the screens, but nothing from how they're scrolled or cut.
import crc
import unicode
import extra/tui { Run }
import ./app { App }
import ./hypothesis { Hypothesis }
import ./look { run }
import ./report { Line }
import ./row_screen
import ./study { Aside }

pub fn file_name(state: App) -> Text { "{state.study.name}.txt" }

pub fn text(state: App) -> Text {
  body = lines(state).join("\n") + "\n"
  body + checksum_line(body)
}

// Earlier sheets are only replaced if they end with this very line, so its wording has to stay.
const checksum_label = "Checksum of the lines above: "

fn checksum_line(body: [u8]) -> Text { "{checksum_label}{crc.crc64(0, body).hex(16)}\n" }

// Whether this is a sheet, byte for byte as some run wrote it.
pub fn is_unedited(contents: [u8]) -> Bool {
  end = contents.size - checksum_line([]).size
  end >= 0 and contents[end..] == checksum_line(contents[..end]).bytes
}

fn lines(state: App) -> List<Text> {
  // Every sound has its report, and every row has its exceptions and all that's set aside.
  claim every hypothesis in state.findings.hypotheses {
    every line in report_lines(state, hypothesis) { result.has(line) }
  }

  claim every row in 0..state.study.rows.size {
    every line in lines_below(state, row) { result.has(line) }
  }

  state.findings.hypotheses.flat_map(hypothesis => report_lines(state, hypothesis))
    + row_lines(state)
}

// A report without its tables of patterns, and then a blank line.
fn report_lines(state: App, hypothesis: Hypothesis) -> List<Text> {
  // Leaving out the tables drops no exception, and nothing that's set aside.
  claim every development in hypothesis.developments {
    every exception in development.verdict.exceptions {
      result.has(line_text(state, Line.exception(exception, development.language)))
    }
  }

  claim every example in hypothesis.examples {
    every language in 0..state.study.languages.size {
      if state.study.rows.get(example.spot.row)?.reason_at(language, example.spot.column)
          is some(reason) {
        result.has(line_text(state, Line.aside(example.spot.row, Aside { language, reason })))
      }
    }
  }

  body = report.hypothesis_lines(state, hypothesis)
    .filter(line => line is not (:pattern(_) | :example(_)))
    .map(line => line_text(state, line))
  [plain([run(report.heading(hypothesis))])] + body + [""]
}

fn line_text(state: App, line: Line) -> Text { plain(report.line_runs(state, line)) }

fn row_lines(state: App) -> List<Text> {
  aligned = aligned_rows(state)
  rows = List.filled_by(state.study.rows.size, row => [aligned[row + 1]] + lines_below(state, row))
  [row_screen.summary(state), aligned[0]] + rows.flat_map(own => own)
}

fn lines_below(state: App, row: Size) -> List<Text> {
  claim every each in state.findings.exceptions_by_row[row] {
    result.has(plain(row_screen.exception_line(state, each)))
  }

  claim every aside in state.findings.asides_by_row[row] {
    result.has(plain(row_screen.aside_line(state, row, aside)))
  }

  List.filled_by(row_screen.count_below(state, row), position => {
    plain(row_screen.line_below(state, row, position))
  })
}

// The columns' names, and then a line for each row. A column is as wide as its widest cell.
fn aligned_rows(state: App) -> List<Text> {
  var cells: List<List<Text>> = [
    ["  Meaning", "Ancestor"] + state.study.languages.map(name => plain([run(name)])),
  ]
  for index, row in state.study.rows {
    cells.push(
      [plain([report.row_mark(state, index), run(row.meaning)])]
        + row_screen.word_cells(state, index, 0).map(cell => plain([cell]))
    )
  }

  unicode.format_table(cells, []).lines().map(line => "{line}")
}

// Whether a file seems to have begun as a sheet, which may be an old one with no checksum. This
// only decides what the student is told.
pub fn looks_like_sheet(contents: Str) -> Bool {
  if contents.contains(checksum_label) { return true }
  all = contents.lines()
  rows = all.find_where(line => is_rows_heading(line)) else return false
  all.get(rows + 1) is some(names) and names.words().list() is ["Meaning", "Ancestor", ..]
}

fn is_rows_heading(line: Str) -> Bool {
  line.words().list() is [_, "of", _, "row" | "rows", "reconstructed,", "with", ..]
}

// A name or a meaning can have any character, but it mustn't break a line or add a color.
fn plain(runs: [Run]) -> Text {
  var line = ""
  for each in runs {
    for char in each.text.chars {
      if not char.is_unsafe_to_print() {
        line.push_char(char)
      } else if not unicode.is_default_ignorable(char) {
        line.push(if char.is_space() { ' ' } else { '?' })
      }
    }
  }

  line
}
