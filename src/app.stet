// The state of the interface, and what the student can do to it. It knows nothing of the screen.
import ./study { Place, Row, Study }
import ./word { Move }

// The study at one time, with the place where it was being changed.
data Version { study: Frozen<Study>, cursor: Place }

pub data App {
  study: Frozen<Study>,
  cursor: Place = Place {},
  // A message, which lasts until the next key.
  notice: Text = "",
  past: List<Version> = [],
  future: List<Version> = [],
}

pub fn App.new(take opened: Study) -> App { App { study: Frozen.of(opened) } }

pub fn App.row(self) -> Frozen<Row> { @study.rows[@cursor.row] }

// Puts the cursor as near to a cell as the table allows.
pub fn App.go_to(edit self, row: Int, language: Int, column: Int) {
  index = row.clamp(0, @study.rows.size - 1)
  @cursor = Place {
    row: index,
    language: language.clamp(0, @study.languages.size - 1),
    column: column.clamp(0, max(@study.rows[index].width() - 1, 0)),
  }
}

pub fn App.go_to_row(edit self, row: Int) { @go_to(row, @cursor.language, 0) }

pub fn App.step_across(edit self, columns: Int) {
  @go_to(@cursor.row, @cursor.language, @cursor.column + columns)
}

// Going past a row's first or last word leads into the row beside it.
pub fn App.step_down(edit self, words: Int) {
  count = @study.languages.size
  line = (@cursor.row * count + @cursor.language + words).clamp(0, @study.rows.size * count - 1)
  @go_to(line / count, line % count, @cursor.column)
}

pub fn App.make_move(edit self, move: Move) {
  var changed = @study.value
  column = changed.apply(move, @cursor) else {
    @notice = @why_refused(move)
    return
  }

  @commit(changed)
  @go_to(@cursor.row, @cursor.language, column)
}

fn App.why_refused(self, move: Move) -> Str {
  found =
    @row().words[@cursor.language] else return "This word is missing, so there's nothing to align."
  if @cursor.column >= found.cells.size { return "The word has already ended here." }
  if move is :remove_gap { "Only a gap can be removed." } else { "There's no gap to the left." }
}

// Replaces the study, as one step that can be undone.
fn App.commit(edit self, take changed: Study) {
  @past.push(Version { study: @study, cursor: @cursor })
  @future.clear()
  @show(Frozen.of(changed))
}

fn App.show(edit self, take version: Frozen<Study>) { @study = version }

pub fn App.undo(edit self) {
  version = @past.pop() else return @notice.add("There's nothing to undo.")
  @future.push(Version { study: @study, cursor: version.cursor })
  @restore(version)
}

pub fn App.redo(edit self) {
  version = @future.pop() else return @notice.add("There's nothing to redo.")
  @past.push(Version { study: @study, cursor: version.cursor })
  @restore(version)
}

fn App.restore(edit self, version: Version) {
  @show(version.study)
  @go_to(version.cursor.row, version.cursor.language, version.cursor.column)
}
