// The screen where the words of one row are lined up.
import extra/term_ui as ui
import extra/tui { Frame, Run, Style }
import ./app { App }
import ./look { cell_text, is_typed, muted, plain, run }

pub const keys = [
  ("arrows", "cursor"),
  ("< >", "shift"),
  ("Space", "gap"),
  ("x", "close"),
  ("[ ]", "row"),
]

const label_width = 12

pub fn show(edit state: App) {
  handle_keys(edit state)
  ui.row(height: :fill, () => {
    ui.panel("Rows", width: :fixed(20), () => row_list(edit state))
    ui.panel(state.row().meaning, width: :fill, padding: (1, 0), () => {
      ui.canvas((edit frame) => draw_grid(edit frame, state))
    })
  })
}

fn handle_keys(edit state: App) {
  if ui.is_pressed(:left) or is_typed("h") { state.step_across(-1) }
  if ui.is_pressed(:right) or is_typed("l") { state.step_across(1) }
  if ui.is_pressed(:up) or is_typed("k") { state.step_down(-1) }
  if ui.is_pressed(:down) or is_typed("j") { state.step_down(1) }
  if is_typed("[") { state.go_to_row(state.cursor.row - 1) }
  if is_typed("]") { state.go_to_row(state.cursor.row + 1) }
  if ui.is_pressed(:left, mods: :shift) or is_typed("<,") { state.make_move(:shift_left) }
  if ui.is_pressed(:right, mods: :shift) or is_typed(">.") { state.make_move(:shift_right) }
  if is_typed(" -") { state.make_move(:insert_gap) }
  if ui.is_pressed(:delete) or is_typed("x") { state.make_move(:remove_gap) }
}

fn row_list(edit state: App) {
  rows = state.study.rows
  selected = ui.list("rows", rows.size, state.cursor.row, takes_focus: false, index => {
    ui.label(rows[index].meaning)
  })

  if selected != state.cursor.row { state.go_to_row(selected) }
}

// A line of the grid has a cell for each column, or else a remark.
data GridLine { label: Run, cells: List<Run> = [], remark: Text = "" }

fn word_line(state: App, language: Size) -> GridLine {
  row = state.row()
  is_current = language == state.cursor.language
  label = run(state.study.languages[language], Style { bold: is_current })
  if row.words[language] is none { return GridLine { label, remark: "(no word)" } }
  cells = List.filled_by(row.width(), column => {
    reflex = row.reflex(language, column)
    run(cell_text(reflex), if reflex is some(:gap) { muted } else { plain })
  })

  GridLine { label, cells }
}

// The grid scrolls both ways to keep the cursor in view.
fn draw_grid(edit frame: Frame, state: App) {
  cursor = state.cursor
  words = List.filled_by(state.study.languages.size, language => word_line(state, language))
  first_word = max(cursor.language + 1 - max(frame.rows, 1), 0)
  lines = words[first_word..]

  cell_width =
    (words.flat_map(line => line.cells).map(cell => tui.display_width(cell.text)).max() else 1) + 2
  column_count = max((frame.columns - label_width - 1) / cell_width, 1)
  first_column = max(cursor.column + 1 - column_count, 0)
  for y, line in lines {
    is_current = first_word + y == cursor.language
    frame.put(0, y, tui.truncate(line.label.text, label_width - 2), line.label.style)
    frame.put(label_width + 1, y, line.remark, Style { dim: true, reverse: is_current })
    for column in first_column..min(first_column + column_count, line.cells.size) {
      cell = line.cells[column]
      style = Style { ..cell.style, reverse: is_current and column == cursor.column }
      frame.put(label_width + (column - first_column) * cell_width, y, " {cell.text} ", style)
    }

    if first_column > 0 { frame.put(label_width - 1, y, "‹", muted) }
    if first_column + column_count < line.cells.size { frame.put(frame.columns - 1, y, "›", muted) }
  }
}
