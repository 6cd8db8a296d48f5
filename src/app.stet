// The state of the interface, and what the student can do to it. It knows nothing of the screen.
import ./aligner
import ./analysis { analyze }
import ./findings { Findings }
import ./invent { Family }
import ./columns { Spot }
import ./patterns { Patterns }
import ./spelling
import ./study { Place, Row, Study }
import ./word { Move, Reason }

// The study at one time, with the place where it was being changed.
data Version { study: Frozen<Study>, cursor: Place }

pub table Screen | title: Str {
  align          | "Align"
  patterns       | "Patterns"
  ancestors      | "Ancestors"
  rows           | "Rows"
}

// A proposal that's being typed. `inventory` has all the sounds of the list, to choose from.
pub data Draft { pattern: Size, inventory: List<Text>, typed: Text = "", problem: Text = "" }

pub data App {
  study: Frozen<Study>,
  // This counts the changes to the study, so that it's saved after each.
  revision: Int = 0,
  file_status: Text = "",
  // These are worked out from the study whenever it changes.
  patterns: Frozen<Patterns>,
  findings: Frozen<Findings>,
  screen: Screen = :align,
  cursor: Place = Place {},
  // What's selected in the main list of the Patterns and Ancestors screens, and in the list of
  // details that goes with it.
  pattern: Size = 0,
  hypothesis: Size = 0,
  selected_detail: Size = 0,
  // On the Rows screen, how many lines the selection is below the words of the cursor's row.
  line_in_row: Size = 0,
  // The languages before this one are scrolled out of the tables.
  first_language: Size = 0,
  proposal: Draft? = none,
  solution: Frozen<Family>? = none,
  shows_help: Bool = false,
  // A message, which lasts until the next key.
  notice: Text = "",
  past: List<Version> = [],
  future: List<Version> = [],
}

pub fn App.new(take opened: Study) -> App {
  analyzed = analyze(opened)
  App { study: Frozen.of(opened), patterns: analyzed.patterns, findings: analyzed.findings }
}

pub fn App.row(self) -> Frozen<Row> { @study.rows[@cursor.row] }

// Whether a row has a word that counts, and an ancestor in every column.
pub fn App.is_reconstructed(self, row: Size) -> Bool {
  @study.rows[row].has_words() and not @findings.forms[row].has(none)
}

// Puts the cursor as near to a cell as the table allows.
pub fn App.go_to(edit self, row: Int, language: Int, column: Int) {
  index = row.clamp(0, @study.rows.size - 1)
  @cursor = Place {
    row: index,
    language: language.clamp(0, @study.languages.size - 1),
    column: column.clamp(0, max(@study.rows[index].width() - 1, 0)),
  }
}

pub fn App.go_to_row(edit self, row: Int) { @go_to(row, @cursor.language, 0) }

pub fn App.step_across(edit self, columns: Int) {
  @go_to(@cursor.row, @cursor.language, @cursor.column + columns)
}

// Going past a row's first or last word leads into the row beside it.
pub fn App.step_down(edit self, words: Int) {
  count = @study.languages.size
  line = (@cursor.row * count + @cursor.language + words).clamp(0, @study.rows.size * count - 1)
  @go_to(line / count, line % count, @cursor.column)
}

// Goes on to the next row that has a one-off column, starting again from the top if it has to.
pub fn App.go_to_next_one_off(edit self) {
  count = @study.rows.size
  for distance in 1..=count {
    row = (@cursor.row + distance) % count
    if @patterns.first_one_off(row) is some(column) { return @go_to(row, @cursor.language, column) }
  }

  @notice = "Every column belongs to a regular pattern."
}

// Visits each exception in turn, starting again from the top after the last.
pub fn App.go_to_next_exception(edit self) {
  places = @findings.exceptions_by_row
    .flat_map(row => List.filled_by(row.size, position => {
      each = row[position]
      ((each.exception.spot.row, each.exception.spot.column, each.language), position)
    }))
    .sorted()

  here = (@cursor.row, @cursor.column, @cursor.language)
  next = places.first_where(((place, _)) => place > here) else places.first()
  ((row, column, language), position) = next else return @notice.add("There are no exceptions.")
  @go_to(row, language, column)

  // A row's exceptions come right below its words.
  @line_in_row = position + 1
}

pub fn App.switch_to(edit self, screen: Screen) {
  @screen = screen
  @first_language = 0
  @selected_detail = 0
  @line_in_row = 0
}

pub fn App.open_word(edit self, spot: Spot, language: Size) {
  @switch_to(:align)
  @go_to(spot.row, language, spot.column)
}

pub fn App.pattern_at_cursor(self) -> Size? {
  @patterns.position(Spot { row: @cursor.row, column: @cursor.column })
}

pub fn App.select_pattern(edit self, position: Size) {
  if position != @pattern { @selected_detail = 0 }
  @pattern = position
}

pub fn App.open_pattern(edit self, position: Size) {
  @switch_to(:patterns)
  @pattern = position
}

pub fn App.select_hypothesis(edit self, position: Size) {
  if position != @hypothesis { @selected_detail = 0 }
  @hypothesis = position
}

pub fn App.begin_proposal(edit self, pattern: Size) {
  sounds = @patterns.all.flat_map(each => each.reflexes.filter_map(reflex => reflex?.as_sound()))
  @proposal = Draft { pattern, inventory: Set.of(sounds).keys().sorted().reversed() }
}

// A blank answer withdraws the proposal. The dialog stays open if the answer isn't a sound.
pub fn App.answer_proposal(edit self, answer: Str) {
  edit draft = @proposal else return
  ancestor = spelling.read_cell(answer.trim().trim_prefix("*")) catch e {
    draft.problem = "Give one sound, with no '{e.char}' in it."
    return
  }

  reflexes = @patterns.all[draft.pattern].reflexes
  @proposal = none
  if @study.proposals.get(reflexes) == ancestor { return }
  var changed = @study.value
  changed.propose(reflexes, ancestor)
  @commit(changed)
  if @findings.hypotheses.find_where(each => each.ancestor == ancestor) is some(position) {
    @select_hypothesis(position)
  }
}

pub fn App.reveal_solution(edit self) {
  number = @study.family else return @notice.add("Only an invented family comes with answers.")
  @solution = Frozen.of(invent.family(number))
}

pub fn App.scroll_languages(edit self, step: Int) {
  @first_language = (@first_language + step).clamp(0, @study.languages.size - 1)
}

// Whether a row that wasn't changed has a column whose ancestor is gone, or is now another.
spec fn has_lost_ancestor(before: App, after: App, row: Int) -> Bool {
  before.study.rows.get(row)?.words == after.study.rows.get(row)?.words
    and before.findings.forms.get(row) is some(form)
    and after.findings.forms.get(row) is some(now)
    and any column, ancestor in form { ancestor is not none and now.get(column) != some(ancestor) }
}

spec fn is_warning(text: Str) -> Bool { text.ends_with(" lost an ancestor. Press u to undo.") }

spec fn reports_losses(before: App, after: App) -> Bool {
  every row in 0..before.study.rows.size {
    if has_lost_ancestor(before, after, row) { is_warning(after.notice) }
  }
}

pub fn App.make_move(edit self, move: Move) {
  claim reports_losses(old self, self)

  var changed = @study.value
  column = changed.apply(move, @cursor) else {
    @notice = @why_refused(move)
    return
  }

  if @change_rows(changed) is some(warning) { @notice = warning }
  @go_to(@cursor.row, @cursor.language, column)
}

fn App.why_refused(self, move: Move) -> Str {
  found =
    @row().words[@cursor.language] else return "This word is missing, so there's nothing to align."
  if @cursor.column >= found.cells.size { return "The word has already ended here." }
  if move is :remove_gap { "Only a gap can be removed." } else { "There's no gap to the left." }
}

pub fn App.set_aside(edit self, reason: Reason) {
  claim reports_losses(old self, self)

  var changed = @study.value
  changed.set_aside(reason, @cursor) catch refusal {
    @notice = refusal.message
    return
  }

  if @change_rows(changed) is some(warning) { @notice = warning }
}

pub fn App.suggest_row(edit self) { @suggest([@cursor.row]) }

// A row that has gaps has been aligned already, and is left as it is.
pub fn App.suggest_untouched_rows(edit self) {
  all = List.filled_by(@study.rows.size, index => Size(index))
  @suggest(all.filter(index => not @study.rows[index].has_gaps()))
}

fn App.suggest(edit self, rows: [Size]) {
  claim reports_losses(old self, self)

  var changed = @study.value
  for index in rows {
    changed.set_gaps(index, aligner.suggest(@study.rows[index].value))
  }

  count = rows.count(index => changed.rows[index].words != @study.rows[index].words)
  if count == 0 { return @notice.add("There's no other alignment to suggest.") }

  realigned = "Realigned {count.with_noun("row", "rows")}"
  @notice = match @change_rows(changed) {
    some(warning) => "{realigned}. {warning}"
    none => "{realigned} by likeness of sounds. Check it, or press u to undo."
  }

  @go_to(@cursor.row, @cursor.language, @cursor.column)
}

// Commits a change to some rows. A proposal stays with its pattern, so if that changes a pattern
// that other rows have, they may lose their ancestor. This then returns a warning.
fn App.change_rows(edit self, take changed: Study) -> Text? {
  claim (result is not none)
    == any row in 0..(old @findings).forms.size { has_lost_ancestor(old self, self, row) }

  claim if result is some(warning) { is_warning(warning) }

  spec before = self
  (earlier, findings) = (@study, @findings)
  @commit(changed)
  var count = 0
  for row, form in findings.forms {
    invariant 0 <= count
      and (count > 0) == any done in 0..row { has_lost_ancestor(before, self, done) }

    if earlier.rows[row].words != @study.rows[row].words { continue }
    now = @findings.forms[row]
    if any column, ancestor in form { ancestor is not none and now[column] != ancestor } {
      count += 1
    }
  }

  if count == 0 { return none }
  "{count.with_noun("other row", "other rows")} lost an ancestor. Press u to undo."
}

// Replaces the study, as one step that can be undone.
fn App.commit(edit self, take changed: Study) {
  @past.push(Version { study: @study, cursor: @cursor })
  @future.clear()
  @set_study(Frozen.of(changed))
}

// Makes this version the current one, and works out its patterns and findings.
fn App.set_study(edit self, take version: Frozen<Study>) {
  @study = version
  @revision += 1
  analyzed = analyze(@study.value)
  (@patterns, @findings) = (analyzed.patterns, analyzed.findings)
  if @hypothesis >= @findings.hypotheses.size { @hypothesis = 0 }
  if @pattern >= @patterns.all.size { @pattern = 0 }
}

pub fn App.undo(edit self) {
  version = @past.pop() else return @notice.add("There's nothing to undo.")
  @future.push(Version { study: @study, cursor: version.cursor })
  @restore(version)
}

pub fn App.redo(edit self) {
  version = @future.pop() else return @notice.add("There's nothing to redo.")
  @past.push(Version { study: @study, cursor: version.cursor })
  @restore(version)
}

fn App.restore(edit self, version: Version) {
  @set_study(version.study)
  @go_to(version.cursor.row, version.cursor.language, version.cursor.column)
}
