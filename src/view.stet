// What the screen shows, and what each key does.
import extra/term_ui as ui
import ./app { App }

pub fn show(edit state: App) {
  list = state.study
  state.row = ui.list("rows", list.rows.size, state.row, index => {
    row = list.rows[index]
    words = row.words.map(entry => entry.map(found => found.text()) else "?")
    ui.label("{row.meaning}: {words.join("  ")}")
  })

  if ui.is_pressed(:char('q'), help: "quit") { ui.quit() }
  ui.key_help()
}
