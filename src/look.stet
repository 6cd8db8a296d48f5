// The styles and marks that the screens share.
import unicode
import extra/term_ui as ui
import extra/tui { Run, Style }
import ./development { Standing }
import ./patterns { Kind }
import ./word { Cell, Word, cell_text }

pub const plain = Style {}
pub const strong = Style { bold: true }
pub const muted = Style { dim: true }
pub const marked = Style { color: :cyan, bold: true, underline: true }
pub const doubtful = Style { color: :yellow }
pub const right = Style { color: :green }
pub const wrong = Style { color: :red }
pub const ancestral = Style { color: :magenta, bold: true }

// The width of a language's column in a table.
pub const column_width = 11

pub table standing_style(standing: Standing) -> Style {
  :regular     => plain
  :explained   => right
  :tentative   => doubtful
  :unexplained => wrong
}

pub fn standing_mark(standing: Standing) -> Run {
  mark = match standing {
    :regular | :explained => "✓"
    :tentative => "~"
    :unexplained => "✗"
  }

  run(mark, standing_style(standing))
}

pub fn run(text: Str, style: Style = plain) -> Run { Run { text, style } }

pub fn line(take runs: List<Run>) { ui.styled_text(runs, wraps: false) }

pub fn pattern_text(reflexes: [Cell?]) -> Text {
  reflexes.map(reflex => cell_text(reflex)).join(" : ")
}

pub table kind_text(kind: Kind) -> Str {
  :regular => "regular"
  :one_off => "one-off"
  :unsure  => "unsure"
}

// A language's word, with one column picked out unless the word doesn't count there.
pub fn marked_word(entry: Word?, column: Size) -> List<Run> {
  found = entry else return [run("?", muted)]
  if found.reason_at(column) is not none { return [run(found.listed_text(), muted)] }
  (prefix, suffix) = found.affix_texts()
  start = found.prefix_end() else 0
  end = found.suffix_start() else max(found.cells.size, column + 1)
  stem: List<Cell?> = List.filled_by(end - start, at => found.cell(start + at))
  [run(prefix, muted)] + marked_cells(stem, column - start) + [run(suffix, muted)]
}

// The column that's picked out is the only place where a gap is shown.
pub fn marked_cells(cells: [Cell?], column: Size) -> List<Run> {
  [
    run(spelled(cells[..column])),
    run(cell_text(cells[column]), marked),
    run(spelled(cells[column + 1..])),
  ]
}

pub fn spelled(cells: [Cell?]) -> Text {
  cells.filter(cell => cell is not some(:gap)).map(cell => cell_text(cell)).join("")
}

pub fn columns(cells: [Text]) -> Text {
  cells.map(cell => unicode.fit(cell, column_width - 1) + " ").join("")
}

// Adds at least one space, so that a long word pushes the next along and isn't cut.
pub fn padded(take runs: List<Run>, width: Size) -> List<Run> {
  runs.push(run(" ".repeat(max(width - tui.row_width(runs), 1))))
  runs
}

// One line of keys, each with what it does.
pub fn key_line(keys: [(Str, Str)]) {
  runs = keys.flat_map(((key, action)) => [run(key, strong), run(" {action}  ", muted)])
  line(runs)
}

// Whether any of these keys was pressed.
pub fn is_typed(keys: Str) -> Bool { keys.chars.any(key => ui.is_pressed(:char(key))) }
