// The frame around the screens, and the keys that work on all of them.
import extra/term_ui as ui
import extra/tui
import ./align_screen
import ./ancestor_screen
import ./app { App, Screen }
import ./help_dialog
import ./look { is_typed }
import ./pattern_screen
import ./proposal_dialog
import ./row_screen
import ./solution_dialog

pub fn show(edit state: App) {
  ui.intercept_keys(_ => {
    state.notice.clear()
    false
  })

  tab_bar(edit state)
  ui.component(state.screen.name, () => match state.screen {
    :align => align_screen.show(edit state)
    :patterns => pattern_screen.show(edit state)
    :ancestors => ancestor_screen.show(edit state)
    :rows => row_screen.show(edit state)
  })

  if state.notice.is_empty() {
    match state.screen {
      :align => look.key_line(align_screen.keys)
      :patterns => look.key_line(pattern_screen.keys)
      :ancestors => look.key_line(ancestor_screen.keys)
      :rows => look.key_line(row_screen.keys)
    }
  } else {
    ui.text(state.notice, style: look.doubtful)
  }

  look.key_line([("1-4", "screens"), ("?", "help"), ("u", "undo"), ("r", "redo"), ("q", "quit")])
  if state.screen is not :align {
    if ui.is_pressed(:left) { state.scroll_languages(-1) }
    if ui.is_pressed(:right) { state.scroll_languages(1) }
  }

  if state.screen is :align | :rows and is_typed("e") { state.go_to_next_exception() }
  if is_typed("?") { state.shows_help = true }
  if is_typed("S") { state.reveal_solution() }
  if is_typed("u") { state.undo() }
  if is_typed("r") { state.redo() }
  if is_typed("q") { ui.quit() }
  proposal_dialog.show(edit state)
  if copy state.solution is some(family) { solution_dialog.show(edit state, family.value) }
  if state.shows_help { help_dialog.show(edit state) }
}

fn tab_bar(edit state: App) {
  ui.row(() => {
    for index, screen in Screen.all {
      style = tui.Style { bold: screen == state.screen, reverse: screen == state.screen }
      ui.row(width: :fit, () => {
        ui.label(" {index + 1} {screen.title} ", style: style)
        if is_typed("{index + 1}") or ui.is_clicked() { state.switch_to(screen) }
      })
    }

    ui.label("{state.file_status} ", style: look.muted, align: :right, width: :fill)
  })
}
