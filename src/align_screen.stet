// The screen where the words of one row are lined up.
import extra/term_ui as ui
import extra/tui { Frame, Run, Style }
import ./app { App }
import ./word { cell_text }
import ./look { doubtful, is_typed, muted, plain, run }
import ./report

pub const keys = [
  ("< >", "shift"),
  ("Space", "gap"),
  ("x", "close"),
  ("a", "suggest"),
  ("[ ]", "row"),
  ("*", "ancestor"),
  ("n", "next ~"),
]

const label_width = 12

pub fn show(edit state: App) {
  handle_keys(edit state)
  ui.row(height: :fill, () => {
    ui.panel("Rows", width: :fixed(20), () => row_list(edit state))
    ui.column(width: :fill, () => {
      footer = footer_lines(state)
      height = state.study.languages.size + footer.size + 2
      ui.panel(state.row().meaning, height: :at_most(height), padding: (1, 0), () => {
        ui.canvas(
          height: :at_most(height - 2),
          (edit frame) => draw_grid(edit frame, state, footer),
        )
      })

      ui.panel("This column", height: :fill, padding: (1, 0), () => column_details(state))
    })
  })
}

fn handle_keys(edit state: App) {
  if ui.is_pressed(:left) or is_typed("h") { state.step_across(-1) }
  if ui.is_pressed(:right) or is_typed("l") { state.step_across(1) }
  if ui.is_pressed(:up) or is_typed("k") { state.step_down(-1) }
  if ui.is_pressed(:down) or is_typed("j") { state.step_down(1) }
  if is_typed("[") { state.go_to_row(state.cursor.row - 1) }
  if is_typed("]") { state.go_to_row(state.cursor.row + 1) }
  if ui.is_pressed(:left, mods: :shift) or is_typed("<,") { state.make_move(:shift_left) }
  if ui.is_pressed(:right, mods: :shift) or is_typed(">.") { state.make_move(:shift_right) }
  if is_typed(" -") { state.make_move(:insert_gap) }
  if ui.is_pressed(:delete) or is_typed("x") { state.make_move(:remove_gap) }
  if is_typed("a") { state.suggest_row() }
  if is_typed("A") { state.suggest_untouched_rows() }
  if is_typed("b") { state.set_aside(:loan) }
  if is_typed("o") { state.set_aside(:unrelated) }
  if is_typed("(") { state.set_aside(:suffix) }
  if is_typed(")") { state.set_aside(:prefix) }
  if is_typed("n") { state.go_to_next_one_off() }
  if state.pattern_at_cursor() is some(position) {
    if ui.is_pressed(:enter) { state.open_pattern(position) }
    if is_typed("*") { state.begin_proposal(position) }
  }
}

fn row_list(edit state: App) {
  rows = state.study.rows
  selected = ui.list("rows", rows.size, state.cursor.row, takes_focus: false, index => {
    look.line([report.row_mark(state, index), run(rows[index].meaning)])
  })

  if selected != state.cursor.row { state.go_to_row(selected) }
}

fn column_details(state: App) {
  position = state.pattern_at_cursor() else {
    has_sound = state.row().words.any(entry => entry?.cell(state.cursor.column) is some(:sound(_)))
    text = if has_sound { "Every sound here is set aside." } else { "No word has a sound here." }
    return ui.text(text, style: muted)
  }

  pattern = state.patterns.all[position]
  ui.styled_text([
    run(look.pattern_text(pattern.reflexes), look.strong),
    run(
      "  {look.kind_text(pattern.kind)}, in {pattern.spots.size.with_noun("column", "columns")}",
      muted,
    ),
  ])

  if pattern.kind is :unsure {
    others = pattern.fits.map(other => look.pattern_text(state.patterns.all[other].reflexes))
    ui.label("It could be {others.join(", or ")}", style: muted)
  }

  ui.canvas((edit frame) => {
    for y, spot in pattern.spots.first_items(frame.rows) {
      frame.put_row(0, y, report.example_line(state, spot))
    }
  })
}

// A line of the grid has a cell for each column, and then a remark. A missing word has no cells.
// `aside` has the columns in which the word is set aside.
data GridLine { label: Run, cells: List<Run> = [], aside: Set<Size> = Set(), remark: Text = "" }

fn word_line(state: App, language: Size) -> GridLine {
  row = state.row()
  is_current = language == state.cursor.language
  label = run(state.study.languages[language], Style { bold: is_current })
  found = row.words[language] else return GridLine { label, remark: "(no word)" }
  var aside = Set<Size>(), reasons = List<Str>()
  cells = List.filled_by(row.width(), column => {
    reflex = found.cell(column)
    if found.reason_at(column) is some(reason) {
      aside.add(column)
      reasons.push_unique(reason.name)
      return run(cell_text(reflex), muted)
    }

    is_exception = state.findings.exceptions_by_row[state.cursor.row].any(each => {
      each.language == language and each.exception.spot.column == column
    })

    if is_exception { return run("{cell_text(reflex)}!", look.wrong) }
    run(cell_text(reflex), if reflex is :gap { muted } else { plain })
  })

  GridLine { label, cells, aside, remark: reasons.join(", ") }
}

// Below the words are their reconstruction, and the number of columns that have each one's pattern.
fn footer_lines(state: App) -> List<GridLine> {
  counts = state.patterns.by_spot[state.cursor.row].map(entry => {
    position = entry else return run("")
    style = if state.patterns.is_supported(position) { muted } else { doubtful }
    run("{state.patterns.all[position].spots.size}", style)
  })

  form = state.findings.forms[state.cursor.row].map(cell => {
    run(cell_text(cell), if cell is none { muted } else { look.ancestral })
  })

  [
    GridLine { label: run("*ancestor", look.ancestral), cells: form },
    GridLine { label: run("times seen", muted), cells: counts },
  ]
}

// Brackets enclose as much of what's set aside as is in view, which is from `first` up to `end`.
fn GridLine.bracketed(self, column: Size, first: Int, end: Int) -> Text {
  text = @cells[column].text
  if not @aside.has(column) { return " {text} " }
  opens = column == first or not @aside.has(column - 1)
  closes = column + 1 == end or not @aside.has(column + 1)
  "{if opens { "(" } else { " " }}{text}{if closes { ")" } else { " " }}"
}

// The grid scrolls both ways to keep the cursor in view.
fn draw_grid(edit frame: Frame, state: App, footer: [GridLine]) {
  cursor = state.cursor
  words = List.filled_by(state.study.languages.size, language => word_line(state, language))
  word_count = max(frame.rows - footer.size, 1)
  first_word = max(cursor.language + 1 - word_count, 0)
  lines = words[first_word..].first_items(word_count) + footer

  cell_width =
    (lines.flat_map(line => line.cells).map(cell => tui.display_width(cell.text)).max() else 1) + 2
  remark_width =
    lines.filter(line => not line.aside.is_empty()).map(line => line.remark.size + 1).max() else 0
  column_count = max((frame.columns - label_width - remark_width - 1) / cell_width, 1)
  first_column = max(cursor.column + 1 - column_count, 0)
  for y, line in lines {
    is_current = first_word + y == cursor.language
    frame.put(0, y, tui.truncate(line.label.text, label_width - 2), line.label.style)
    end = min(first_column + column_count, line.cells.size)
    remark_style = Style { dim: true, reverse: is_current and line.cells.is_empty() }
    frame.put(
      label_width + max(end - first_column, 0) * cell_width + 1,
      y,
      line.remark,
      remark_style,
    )
    for column in first_column..end {
      cell = line.cells[column]
      style = Style { ..cell.style, reverse: is_current and column == cursor.column }
      text = line.bracketed(column, first_column, end)
      frame.put(label_width + (column - first_column) * cell_width, y, text, style)
    }

    if first_column > 0 { frame.put(label_width - 1, y, "‹", muted) }
    if first_column + column_count < line.cells.size { frame.put(frame.columns - 1, y, "›", muted) }
  }
}
