// The screen that lists the patterns, with the surroundings and the words of the selected one.
import unicode
import extra/term_ui as ui
import extra/tui { Run }
import ./app { App }
import ./look { cell_text, doubtful, muted, plain, run, strong }
import ./patterns { Pattern, Spot }
import ./study { Study }
import ./surroundings { around }

pub const keys = [("↑↓", "choose"), ("←→", "scroll"), ("Tab", "words"), ("Enter", "go to the word")]

const column_width = 11

pub fn show(edit state: App) {
  if ui.is_pressed(:left) { state.scroll_languages(-1) }
  if ui.is_pressed(:right) { state.scroll_languages(1) }
  if state.patterns.all.is_empty() {
    return ui.panel("Patterns", height: :fill, () => ui.text("This list has no words."))
  }

  ui.panel("Patterns", height: :percent(45), padding: (1, 0), () => pattern_list(edit state))
  title = look.pattern_text(state.patterns.all[state.pattern].reflexes)
  ui.component(title, () => {
    ui.panel(title, height: :fill, padding: (1, 0), () => details(edit state))
  })
}

fn columns(state: App, cells: [Text]) -> Text {
  cells[state.first_language..].map(cell => unicode.fit(cell, column_width - 1) + " ").join("")
}

fn pattern_list(edit state: App) {
  ui.label("Count  Kind     {columns(state, state.study.languages)}", style: muted)
  all = state.patterns.all
  state.select_pattern(ui.list("patterns", all.size, state.pattern, position => {
    pattern = all[position]
    look.line([
      run("{pattern.spots.size}".pad_start(5) + "  "),
      run(
        look.kind_text(pattern.kind).pad_end(9),
        if pattern.kind is :one_off { doubtful } else { muted },
      ),
      run(columns(state, pattern.reflexes.map(reflex => cell_text(reflex))), strong),
    ])
  }))
}

// One list has a line of surroundings for each language, and then the words.
fn details(edit state: App) {
  list = state.study
  pattern = state.patterns.all[state.pattern]
  count = list.languages.size
  state.detail = ui.list("details", count + pattern.spots.size, state.detail, index => {
    if index < count {
      ui.styled_text(surroundings_line(list.value, pattern, index))
    } else {
      look.line(example_line(state, pattern.spots[index - count]))
    }
  })

  if state.detail >= count and ui.is_pressed(:enter) {
    state.open_word(pattern.spots[state.detail - count], state.cursor.language)
  }
}

// Lists the neighbors that a pattern has in one language, the commonest first.
fn surroundings_line(list: Study, pattern: Pattern, language: Size) -> List<Run> {
  name = run(unicode.fit(list.languages[language], 11) + " ", muted)
  if pattern.reflexes[language] is none { return [name, run("no words", muted)] }
  var previous = Map<Text, Int>(), next = Map<Text, Int>()
  for spot in pattern.spots {
    row = list.rows[spot.row]
    if row.words[language] is none { continue }
    neighbors = around(row.line(language), spot.column)
    previous.increment(neighbors.previous.symbol())
    next.increment(neighbors.next.symbol())
  }

  [
    name,
    run(unicode.pad_end(cell_text(pattern.reflexes[language]), 3), strong),
    run(" after ", muted),
    run(unicode.pad_end(commonest_first(previous), 22)),
    run(" before ", muted),
    run(commonest_first(next)),
  ]
}

fn commonest_first(counts: Map<Text, Int>) -> Text {
  counts.entry_list().sorted_by(entry => -entry.value).map(entry => entry.key).join(" ")
}

pub fn example_line(state: App, spot: Spot) -> List<Run> {
  row = state.study.rows[spot.row]
  var runs: List<Run> = [run(unicode.fit(row.meaning, 11) + " ", plain)]
  for language in state.first_language..row.words.size {
    runs.append(look.padded(look.marked_word(row.line(language), spot.column), column_width))
  }

  runs
}
