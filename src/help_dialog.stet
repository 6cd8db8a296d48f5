// The dialog that explains the method, the marks and the keys.
import extra/term_ui as ui
import ./app { App }
import ./look { run, strong }

const entries = [
  ("1 Align", "Line up each row's words, so that related sounds share a column."),
  ("2 Patterns", "See the columns that recur, and give each an ancestral sound."),
  ("3 Ancestors", "See what explains the patterns that share an ancestor."),
  ("4 Rows", "See each reconstructed word, and its exceptions."),
  ("", ""),
  ("arrows hjkl", "Move the cursor. [ ] PgUp PgDn Home End choose a row."),
  ("< >", "Shift the sound or gap under the cursor. Also Shift-arrows."),
  ("Space  x", "Open a gap, or close one."),
  ("a  A", "Suggest an alignment for this row, or for all that have no gaps."),
  ("b  o", "Set this word aside as a loan or as unrelated, or take it back."),
  ("(  )", "The same for a suffix from this sound, or a prefix up to it."),
  ("*  Enter", "Give this column's pattern an ancestor, or look at the pattern."),
  ("n  e", "Go to the next one-off column, or the next exception."),
  ("S", "Show the solution, if the family is invented."),
  ("w", "Write the reports and the rows to a sheet, to hand in."),
  ("", ""),
  ("-  ∅", "A gap: the word has no sound here."),
  ("?", "Not known: a missing word, or a sound not yet reconstructed."),
  ("pat(elo)", "What's in brackets is set aside, and counts as missing."),
  ("#_a", "Surroundings: here, at the start of a word and before a."),
  ("✓  ~  ✗", "It fits; it's seen once or may be chance; it has exceptions."),
  ("unsure", "A pattern that fits several others, since a word is missing."),
]

pub fn show(edit state: App) {
  ui.dialog("help", "Help (Esc closes it)", width: :fixed(80), () => {
    for (term, meaning) in entries {
      look.line(look.padded([run(term, strong)], 12) + [run(meaning)])
    }

    if ui.is_pressed(:escape) or ui.is_pressed(:enter) or look.is_typed("?q") {
      state.shows_help = false
    }
  })
}
