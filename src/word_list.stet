// Reads and writes a word list: a CSV or TSV file with a column of meanings, and a column for each
// language. Saved work is such a list too, with gaps and what's set aside marked in its words, and
// the proposals below them.
import csv
import system
import unicode
import ./spelling { NotASound }
import ./study { Row, Study, family_name }
import ./word { Reason, Refusal, Word, cell_text }

const work_heading = "# Work saved by sisters, which rewrites this file as you go on."
const name_heading = "# Begun from:"
const family_heading = "# Invented family "
const proposals_heading = "# Ancestral sounds"

pub data Invalid { line: Int, problem: Text }

pub Invalid is Shown {
  fn text(self) -> LogLine { "line {@line}: {system.unquoted_line(@problem)}" }
}

// `number` is where it begins in the file.
type Line { number: Int, cells: List<Text> }

// `own_name` is what the file is called, without its extension.
pub fn read(text: Str, own_name: Str = "") -> Study {
  (comments, lines) = split_lines(text)
  header = lines.first() else fail Invalid { line: 1, problem: "the list is empty" }
  languages = read_languages(header)
  body = lines[1..]
  row_count =
    body.find_where(line => line.cells is [only] and only == proposals_heading) else body.size
  is_saved = comments.first() is some(top) and is_saved_work(top)
  rows = body[..row_count].map(line => read_row(line, languages, is_saved))
  if rows.is_empty() {
    fail Invalid { line: header.number, problem: "no words follow the header" }
  }

  family = comments
    .filter_map(comment => u32.of(try (try comment.strip_prefix(family_heading)).to_int()))
    .first()
  saved_name = if is_saved {
    read_name(comments) else family.map(number => family_name(number))
  } else {
    none
  }

  var list = Study.new(languages, rows, family, saved_name else own_name)
  for line in body[min(row_count + 1, body.size)..] { read_proposal(line, edit list) }
  list
}

// Older saved work has no name. One that was edited into a path is passed over, so that the sheet
// stays in the current folder.
fn read_name(comments: [Text]) -> Text? {
  comments
    .filter_map(comment => (try comment.strip_prefix(name_heading)).trim().percent_decode())
    .first_where(name => not name.has('/'))
}

// Whether the text was written by this program, and not by the author of a word list.
pub fn is_saved_work(text: Str) -> Bool { text.starts_with(work_heading) }

// A blank line or a lone # may come between comments, and a spreadsheet pads those with separators.
fn is_comment(line: Str) -> Bool {
  line.starts_with("# ")
    or line.trim_prefix("#").chars.all(char => char.is_space() or char is ',' | ';')
}

// Returns all the lines above the header, and then the others that aren't blank.
fn split_lines(text: Str) -> (List<Text>, List<Line>) {
  var body = text.trim_prefix("\u{feff}"), comments = List<Text>()
  while not body.is_empty() and is_comment(body.cut('\n').0) {
    (comment, rest) = body.cut('\n')
    comments.push(comment.trim())
    body = rest else ""
  }

  separator: csv.Separator = if body.cut('\n').0.has('\t') {
    '\t'
  } else {
    csv.guess_separator(body)
  }

  var reader = csv.reader(body, separator), lines = List<Line>()
  loop {
    has_line = reader.next() catch e {
      fail Invalid { line: comments.size + e.line, problem: "{e.kind.message()}" }
    }

    if not has_line { return (comments, lines) }
    var cells = reader.row.map(cell => "{unicode.trim(cell)}")
    while cells.last() == "" { _ = cells.pop() }
    if not cells.is_empty() {
      lines.push(Line { number: comments.size + reader.line, cells })
    }
  }
}

fn Line.invalid(self, problem: Str) -> Invalid { Invalid { line: @number, problem } }

fn read_languages(header: Line) -> List<Text> {
  names = header.cells[1..]
  if names.size < 2 {
    fail header.invalid("the header needs a meaning and at least two languages")
  }

  for index, name in names {
    if name.is_empty() {
      fail header.invalid("column {index + 2} has no language's name")
    }

    if names[..index].has(name) { fail header.invalid("{name} is named twice") }
  }

  names
}

// Returns a cell for each language. A spreadsheet may leave off the empty ones at the end.
fn Line.entries(self, languages: [Text]) -> List<Text> {
  var entries = copy @cells[1..]
  if entries.size > languages.size { fail @invalid("there are more words than languages") }
  entries.grow_to(languages.size, "")
  entries
}

const one_word_advice = "Give one word, in its sounds alone"

fn read_row(line: Line, languages: [Text], is_saved: Bool) -> Row {
  meaning = line.cells[0]
  if meaning.is_empty() { fail line.invalid("the first column needs a meaning") }
  words = line.entries(languages).map(entry => {
    found = (if is_saved { read_saved_word(entry) } else { spelling.read_word(entry) }) catch e {
      fail line.invalid(match e {
        NotASound(bad) => "'{bad.char}' in '{entry}' isn't a sound. {one_word_advice}"
        Refusal(_) => "an affix in '{entry}' has to leave a stem, and end in a sound on its side"
      })
    }

    // Saved work has to open, however its words were split.
    if not is_saved
        and found is some(word)
        and word.sounds().any(sound => spelling.is_like_word(sound)) {
      fail line.invalid("'{entry}' looks like several words. {one_word_advice}")
    }

    found
  })

  Row { meaning, words }
}

// Saved work has affixes as in "( t a ) t a l ( i )", and a word that's wholly set aside as in
// "k u m [loan]". No sound has a bracket in it, so any that's left over is refused.
fn read_saved_word(entry: Str) -> Word? {
  for reason in [Reason.loan, Reason.unrelated] {
    rest = entry.strip_suffix(whole_mark(reason)) else continue
    var found = try read_with_affixes(rest)
    found.set_aside(reason, 0)
    return found
  }

  read_with_affixes(entry)
}

fn whole_mark(reason: Reason) -> Text { " [{reason.name}]" }

fn read_with_affixes(entry: Str) -> Word? {
  if not entry.has('(') { return spelling.read_word(entry) }
  var pieces = entry.words().list(), affixes = List<(Reason, Size)>()
  if pieces[0] == "(" and pieces.find(")") is some(end) and end > 1 {
    _ = pieces.remove(end)
    _ = pieces.remove(0)
    affixes.push((:prefix, end - 2))
  }

  if pieces.last() == ")" and pieces.find("(") is some(start) {
    _ = pieces.pop()
    _ = pieces.remove(start)
    affixes.push((:suffix, start))
  }

  // The gap at the end keeps a lone piece from being split, so that each piece is a column.
  var found = try spelling.read_word("{pieces.join(" ")} -")
  for (reason, column) in affixes { found.set_aside(reason, column) }
  found
}

fn read_proposal(line: Line, edit list: Study) {
  invalid = line.invalid("a proposal needs an ancestor such as *p, and one sound for each language")
  starred = line.cells[0].strip_prefix("*") else fail invalid
  written = ["{starred}"] + line.entries(list.languages)
  cells = written.map(entry => spelling.read_cell(entry) catch _ { fail invalid })
  ancestor = cells[0] else fail invalid
  list.propose(copy cells[1..], ancestor)
}

pub fn write(list: Study) -> Text {
  claim is_saved_work(result)

  // A file's name can have any character, even a line break.
  var text = "{name_heading} {list.name.percent_encode()}\n"
  if list.family is some(number) { text.add("{family_heading}{number}\n") }
  add_line(edit text, "meaning", list.languages)
  for row in list.rows {
    add_line(edit text, row.meaning, row.words.map(entry => word_text(entry)))
  }

  if not list.proposals.is_empty() { add_line(edit text, proposals_heading, []) }
  for reflexes, ancestor in list.proposals {
    add_line(edit text, "*{cell_text(ancestor)}", reflexes.map(reflex => cell_text(reflex)))
  }

  "{work_heading}\n{text}"
}

fn add_line(edit text: Text, first: Text, rest: [Text]) {
  csv.add_exact_row(edit text, [first] + rest, '\t', line_ending: :lf)
}

fn word_text(entry: Word?) -> Text {
  found = entry else return "?"
  var pieces = found.cells.map(cell => cell_text(cell))
  if found.suffix_start() is some(start) {
    pieces.insert(start, "(")
    pieces.push(")")
  }

  if found.prefix_end() is some(end) {
    pieces.insert(end, ")")
    pieces.insert(0, "(")
  }

  // With no space in it, a lone sound such as ng would be read back as two.
  if pieces.size == 1 { pieces.push("-") }
  var text = pieces.join(" ")
  if found.asides.whole is some(reason) { text.add(whole_mark(reason)) }
  text
}
