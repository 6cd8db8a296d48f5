// The screen that lists the proposed ancestral sounds, with a report on the selected one.
import extra/term_ui as ui
import ./app { App }
import ./look { run }
import ./report
import ./wording { sound_text }

pub const keys = [
  ("↑↓", "choose"),
  ("←→", "scroll"),
  ("Tab", "report"),
  ("Enter", "go to the word"),
]

pub fn show(edit state: App) {
  found = copy state.findings
  hypotheses = found.hypotheses
  if hypotheses.is_empty() {
    return ui.panel("Ancestral sounds", height: :fill, padding: (1, 0), () => {
      ui.text(
        "Nothing is proposed yet. Choose a pattern on screen 2, and press Enter to give it an ancestral sound."
      )
    })
  }

  ui.row(height: :fill, () => {
    ui.panel("Sounds", width: :fixed(14), () => {
      state.select_hypothesis(ui.list("sounds", hypotheses.size, state.hypothesis, index => {
        hypothesis = hypotheses[index]
        look.line([
          look.standing_mark(hypothesis.standing()),
          run(" *{sound_text(hypothesis.ancestor)}"),
        ])
      }))
    })

    hypothesis = hypotheses[state.hypothesis]
    title = report.heading(hypothesis)
    ui.component(title, () => ui.panel(title, width: :fill, padding: (1, 0), () => {
      report.show(edit state, report.hypothesis_lines(state, hypothesis))
    }))
  })
}
