// The dialog that reveals how an invented family was made.
import extra/term_ui as ui
import ./app { App }
import ./invent { Change, Family }
import ./look { muted, run, strong }
import ./study { Study }
import ./verdict { Condition }
import ./wording

pub fn show(edit state: App, family: Family) {
  ui.dialog("solution", "Answers (Esc closes them, PgDn scrolls)", width: :fixed(78), () => {
    ui.text("The changes happen all at once, and each condition is in the ancestor.")
    for language in family.languages {
      ui.label(language.name, style: strong)
      for change in language.changes { ui.text("  {change_text(change)}") }
    }

    (borrower, lender) =
      (family.languages[family.loan.borrower], family.languages[family.loan.lender])
    ui.text("{borrower.name} borrowed ‘{family.rows[family.loan.row].meaning}’ from {lender.name}.")
    for line in loan_lines(state.study.value, family) { ui.text(line) }
    ui.separator()
    comparison(state, family)
    if ui.is_pressed(:escape) or ui.is_pressed(:enter) or look.is_typed("Sq") {
      state.solution = none
    }
  })
}

fn change_text(change: Change) -> Text {
  sources = change.from.words().map(sound => "*{sound}").join(" ")
  condition = Condition { witness: :language(0), previous: change.previous, next: change.next }
  "{sources} > {change.to.replace("-", "∅")} {wording.condition_text(condition, 0, [])}"
}

// Says whether the student has set the loan aside, and names any other word that's wholly set
// aside. Saved work can be edited, so the loan is found by its meaning and its language's name.
fn loan_lines(study: Study, family: Family) -> List<Text> {
  loan_row = study.rows.find_where(row => row.meaning == family.rows[family.loan.row].meaning)
  borrower = study.languages.find(family.languages[family.loan.borrower].name)
  var has_loan = false, lines = List<Text>()
  for index, row in study.rows {
    for language, entry in row.words {
      found = entry else continue
      if found.asides.whole is none { continue }
      if index == loan_row and language == borrower {
        has_loan = true
      } else {
        owner = study.languages[language]
        lines.push("{owner}'s word for ‘{row.meaning}’, {found.listed_text()}, wasn't borrowed.")
      }
    }
  }

  lines.insert(
    0,
    if has_loan { "You set aside the loan." } else { "You didn't set aside the loan." },
  )
  lines
}

// Only the words that the student has finished are given away.
fn comparison(state: App, family: Family) {
  var right = 0, wrong = List<(Text, Text, Text)>()
  for index, row in family.rows {
    position = state.study.rows.find_where(own => own.meaning == row.meaning) else continue
    if not state.is_reconstructed(position) { continue }
    form = state.findings.forms[position]
    (proposed, actual) = (look.spelled(form), family.ancestors[index].join(""))
    if proposed == actual { right += 1 } else { wrong.push((row.meaning, proposed, actual)) }
  }

  ui.label("You have {right} of the {family.rows.size} ancestral words right.", style: strong)
  for (meaning, proposed, actual) in wrong {
    look.line([
      run("  ‘{meaning}’ was "),
      run("*{actual}", look.ancestral),
      run(", not *{proposed}", muted),
    ])
  }
}
