// Reads the screens as a student does, for the tests that hold them against the table.
import extra/term_ui as ui
import extra/tui { Frame }
import ./app { App }
import ./columns { Spot }
import ./file_format
import ./helpers { counted_cell, losses, plain_reason }
import ./reader { NamedWords, nearest }
import ./study { Study }
import ./view
import ./word { Cell }

pub const down = "\x1b[B"

// By default, the screen is large enough that nothing wraps or scrolls.
pub type Student { pub readonly state: App, pub session: ui.Session }

pub fn Student.new(study: Study, size: (Int, Int) = (220, 70)) -> Student {
  Student { state: App.new(study), session: ui.Session.new(size) }
}

// Opens a list's text on a screen of the usual size.
pub fn Student.open(list: Str, size: (Int, Int) = (80, 24)) -> Student {
  Student.new(file_format.read(list), size)
}

pub fn Student.frame(edit self, keys: Str) -> Frame {
  @session.send_keys(keys)
  @session.render((edit provider) => with ui.View = edit provider { view.show(edit @state) })
}

// Returns all that's on the screen after these keys, as one line with one space between words.
pub fn Student.whole_screen(edit self, keys: Str) -> Text {
  @frame(keys).text().words().list().join(" ")
}

// Returns the lines that follow these keys, with one space between words. Where two panels are side
// by side, it reads the second.
pub fn Student.press(edit self, keys: Str) -> List<Text> {
  @frame(keys).text().lines().map(line => {
    (first, second) = line.cut_text("││")
    (second else first).replace("│", " ").words().list().join(" ")
  })
}

pub fn screen_after(keys: Str, list: Str = losses) -> Text {
  var student = Student.open(list)
  student.whole_screen(keys)
}

// A language's word, cell by cell, or none if it's missing.
pub fn cells_of(study: Study, row: Size, language: Size) -> List<Cell?>? {
  words = study.rows[row].words
  cells = (try words[language]).cells
  width = words.map(entry => entry?.cells.size else 0).max() else 0
  List.filled_by(width, column => if column < cells.size {
    some(cells[column])
  } else {
    some(Cell.gap)
  })
}

// The same, but none too if the word is set aside in this column.
pub fn cells_at(study: Study, spot: Spot, language: Size) -> List<Cell?>? {
  _ = try counted_cell(study.rows[spot.row].words[language], spot.column)
  cells_of(study, spot.row, language)
}

pub fn named_words(state: App, spot: Spot, own: Size) -> NamedWords {
  form = state.findings.forms[spot.row]
  var words: NamedWords = Map.of_pairs([("the ancestor", form)])
  for language, name in state.study.languages {
    words[if language == own { "" } else { name }] =
      cells_at(state.study.value, spot, language) else List.filled(form.size, none)
  }

  words
}

// A word as the lists spell it, which is with a dash only if the gap is in this column.
pub fn spelled_at(cells: [Cell?], column: Size) -> Text {
  List
    .filled_by(cells.size, at => {
      cell = cells[at] else return "?"
      cell.as_sound() else if at == column { "-" } else { "" }
    })
    .join("")
}

// A language's word as the lists spell it, with brackets around what's set aside. It has a dash
// only for a gap that counts in this column.
pub fn listed_at(study: Study, spot: Spot, language: Size) -> Text {
  found = study.rows[spot.row].words[language] else return "?"
  List
    .filled_by(max(found.cells.size, spot.column + 1), at => {
      is_aside = plain_reason(found, at) is not none
      match found.cell(at) {
        :sound(sound) => if is_aside { "({sound})" } else { sound }
        :gap => if at == spot.column and not is_aside { "-" } else { "" }
      }
    })
    .join("")
    .replace(")(", "")
}

// How a word should be listed, as in "ki ‘kilo’ #_i".
pub fn word_text(study: Study, spot: Spot, language: Size) -> Text {
  cells = cells_at(study, spot, language) else panic("a missing word can't be listed")
  previous = nearest(cells, spot.column, -1) else "?"
  next = nearest(cells, spot.column, 1) else "?"
  "{listed_at(study, spot, language)} ‘{study.rows[spot.row].meaning}’ {previous}_{next}"
}

// How an exception should be listed, as in "ki ‘kilo’ #_i has k, not s".
pub fn exception_text(study: Study, spot: Spot, language: Size, expected: Text?) -> Text {
  cells = cells_at(study, spot, language) else panic("a missing word can't be an exception")
  "{word_text(study, spot, language)} has {cells[spot.column]?.as_sound() else "∅"}"
    + if expected is some(sound) { ", not {sound}" } else { "" }
}
