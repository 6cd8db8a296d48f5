// The dialog that asks for a pattern's ancestral sound.
import extra/term_ui as ui
import extra/tui { Run }
import ./app { App }
import ./look { muted, run, strong }
import ./wording { sound_text }

// Few keyboards have ʃ or ŋ, so a digit picks one of the pattern's sounds, and Up and Down go
// through all those in the list.
pub fn show(edit state: App) {
  edit draft = state.proposal else return
  reflexes = state.patterns.all[draft.pattern].reflexes
  var choices = List<Text>(), answer: Text? = none, is_canceled = false
  for reflex in reflexes {
    if reflex is some(cell) and choices.size < 9 { choices.push_unique(sound_text(cell)) }
  }

  ui.dialog(
    "proposal",
    "Ancestor of {look.pattern_text(reflexes)}",
    width: :fixed(60),
    gap: 1,
    () => {
      ui.intercept_keys(event => {
        :key(:char(key), :plain) = event else return false
        number = key.to_digit(10) else return false
        if not draft.typed.is_empty() or not 1 <= number <= choices.size { return false }
        answer = choices[number - 1]
        true
      })

      var menu: List<Run> = [run("Pick ", muted)]
      for index, choice in choices {
        menu.extend([run(" {index + 1} ", muted), run("*{choice} ", strong)])
      }

      ui.styled_text(menu)
      ui.row(() => {
        ui.label("or type *", style: muted)
        if ui.text_input("sound", edit draft.typed, history: draft.inventory) {
          answer = draft.typed
        }
      })

      if not draft.problem.is_empty() { ui.text(draft.problem, style: look.wrong) }
      ui.text(
        "↑↓ go through the list's sounds. A dash means that the ancestor had no sound here. Enter alone withdraws the proposal, and Esc cancels.",
        style: muted,
      )
      if ui.is_pressed(:escape) { is_canceled = true }
    },
  )

  if is_canceled { state.proposal = none }
  if answer is some(text) { state.answer_proposal(text) }
}
