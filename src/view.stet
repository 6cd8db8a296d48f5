// The frame around the screens, and the keys that work on all of them.
import extra/term_ui as ui
import ./align_screen
import ./app { App }
import ./look { is_typed }

pub fn show(edit state: App) {
  ui.intercept_keys(_ => {
    state.notice.clear()
    false
  })

  align_screen.show(edit state)
  if state.notice.is_empty() {
    look.key_line(align_screen.keys)
  } else {
    ui.label(state.notice, style: look.doubtful)
  }

  look.key_line([("u", "undo"), ("r", "redo"), ("q", "quit")])
  if is_typed("u") { state.undo() }
  if is_typed("r") { state.redo() }
  if is_typed("q") { ui.quit() }
}
