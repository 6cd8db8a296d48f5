// The screen that lists the patterns, with the surroundings and the words of the selected one.
import unicode
import extra/term_ui as ui
import extra/tui { Run }
import ./app { App }
import ./word { cell_text }
import ./look { doubtful, muted, run, strong }
import ./patterns { Pattern }
import ./report { Line }
import ./study { Study }
import ./wording

pub const keys = [
  ("↑↓", "choose"),
  ("Enter", "give an ancestor"),
  ("Tab", "words"),
  ("←→", "scroll"),
]

pub fn show(edit state: App) {
  if state.patterns.all.is_empty() {
    return ui.panel("Patterns", height: :fill, () => ui.text("This list has no words."))
  }

  ui.panel("Patterns", height: :percent(45), padding: (1, 0), () => pattern_list(edit state))
  title = look.pattern_text(state.patterns.all[state.pattern].reflexes)
  ui.component(title, () => {
    ui.panel(
      title,
      height: :fill,
      padding: (1, 0),
      () => report.show(edit state, detail_lines(state)),
    )
  })
}

fn columns(state: App, cells: [Text]) -> Text { look.columns(cells[state.first_language..]) }

fn pattern_list(edit state: App) {
  ui.label("Ancestor  Count  Kind     {columns(state, state.study.languages)}", style: muted)
  all = state.patterns.all
  state.select_pattern(ui.list("patterns", all.size, state.pattern, position => {
    pattern = all[position]
    look.line(
      look.padded(ancestor_runs(state, position), 10) + [
        run("{pattern.spots.size}".pad_start(5) + "  "),
        run(
          look.kind_text(pattern.kind).pad_end(9),
          if pattern.kind is :one_off { doubtful } else { muted },
        ),
        run(columns(state, pattern.reflexes.map(reflex => cell_text(reflex))), strong),
      ]
    )
  }))

  if ui.is_pressed(:enter) or look.is_typed("*") { state.begin_proposal(state.pattern) }
}

fn ancestor_runs(state: App, position: Size) -> List<Run> {
  ancestor = state.findings.ancestors[position] else return []
  hypothesis = state.findings.hypotheses.first_where(each => each.ancestor == ancestor)
    else panic("every proposal is tested")
  [
    look.standing_mark(hypothesis.standing()),
    run(" *{wording.sound_text(ancestor)}", look.ancestral),
  ]
}

// How the pattern's ancestor has fared where it isn't simply regular, then the surroundings, and
// then the words.
fn detail_lines(state: App) -> List<Line> {
  pattern = state.patterns.all[state.pattern]
  ancestor = state.findings.ancestors[state.pattern]
  var lines = List<Line>()
  if state.findings.hypotheses.first_where(each => each.ancestor == ancestor) is some(hypothesis) {
    for development in hypothesis.developments {
      if development.standing() is not :regular {
        lines.push(:prose(report.headline(state, hypothesis, development)))
      }
    }
  }

  for language in 0..state.study.languages.size {
    lines.push(:prose(surroundings_line(state.study.value, pattern, language)))
  }

  lines + pattern.spots.map(spot => Line.example(spot))
}

// Lists the neighbors that a pattern has in one language, the commonest first.
fn surroundings_line(study: Study, pattern: Pattern, language: Size) -> List<Run> {
  name = run(unicode.fit(study.languages[language], 11) + " ", muted)
  if pattern.reflexes[language] is none { return [name, run("no words", muted)] }
  var previous = Map<Text, Int>(), next = Map<Text, Int>()
  for spot in pattern.spots {
    row = study.rows[spot.row]
    if row.reflex(language, spot.column) is none { continue }
    neighbors = row.neighbors(language, spot.column)
    previous.increment(neighbors.previous.symbol())
    next.increment(neighbors.next.symbol())
  }

  [
    name,
    run(unicode.pad_end(cell_text(pattern.reflexes[language]), 3), strong),
    run(" after ", muted),
    run(unicode.pad_end(commonest_first(previous), 22)),
    run(" before ", muted),
    run(commonest_first(next)),
  ]
}

fn commonest_first(counts: Map<Text, Int>) -> Text {
  counts.entry_list().sorted_by(entry => -entry.value).map(entry => entry.key).join(" ")
}
