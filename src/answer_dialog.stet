// The dialog that reveals how an invented family was made.
import extra/term_ui as ui
import ./app { App }
import ./invent { Change, Family }
import ./look { muted, run, strong }
import ./verdict { Condition }
import ./wording

pub fn show(edit state: App, family: Family) {
  ui.dialog("answers", "Answers (Esc closes them, PgDn scrolls)", width: :fixed(78), () => {
    for language in family.languages {
      ui.label(language.name, style: strong)
      for change in language.changes { ui.text("  {change_text(change)}") }
    }

    (borrower, lender) =
      (family.languages[family.loan.borrower], family.languages[family.loan.lender])
    ui.text("{borrower.name} borrowed ‘{family.rows[family.loan.row].meaning}’ from {lender.name}.")
    ui.separator()
    comparison(state, family)
    if ui.is_pressed(:escape) or ui.is_pressed(:enter) or look.is_typed("Sq") {
      state.answers = none
    }
  })
}

fn change_text(change: Change) -> Text {
  sources = change.from.words().map(sound => "*{sound}").join(" ")
  condition = Condition { witness: :language(0), previous: change.previous, next: change.next }
  "{sources} > {change.to.replace("-", "∅")} {wording.condition_text(condition, 0, [])}"
}

// Only the words that the student has finished are given away.
fn comparison(state: App, family: Family) {
  var right = 0, wrong = List<(Text, Text, Text)>()
  for index, row in family.rows {
    position = state.study.rows.find_where(own => own.meaning == row.meaning) else continue
    form = state.findings.forms[position]
    if form.has(none) { continue }
    (proposed, actual) = (look.spelled(form), family.ancestors[index].join(""))
    if proposed == actual { right += 1 } else { wrong.push((row.meaning, proposed, actual)) }
  }

  ui.label("You have {right} of the {family.rows.size} ancestral words right.", style: strong)
  for (meaning, proposed, actual) in wrong {
    look.line([
      run("  ‘{meaning}’ was "),
      run("*{actual}", look.ancestral),
      run(", not *{proposed}", muted),
    ])
  }
}
