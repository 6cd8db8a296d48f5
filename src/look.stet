// The styles and marks that the screens share.
import extra/term_ui as ui
import extra/tui { Run, Style }
import ./word { Cell }

pub const plain = Style {}
pub const strong = Style { bold: true }
pub const muted = Style { dim: true }
pub const doubtful = Style { color: :yellow }

pub fn cell_text(cell: Cell?) -> Text {
  match cell {
    some(:sound(sound)) => sound
    some(:gap) => "-"
    none => "?"
  }
}

pub fn run(text: Str, style: Style = plain) -> Run { Run { text, style } }

// One line of keys, each with what it does.
pub fn key_line(keys: [(Str, Str)]) {
  runs = keys.flat_map(((key, action)) => [run(key, strong), run(" {action}  ", muted)])
  ui.styled_text(runs, wraps: false)
}

// Whether any of these keys was pressed.
pub fn is_typed(keys: Str) -> Bool { keys.chars.any(key => ui.is_pressed(:char(key))) }
