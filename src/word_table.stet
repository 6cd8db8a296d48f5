// The layout that a word list and saved work share: comments, a header with the languages, a row
// for each meaning, and then any proposals. How a word is written is up to each format.
import csv
import system
import unicode
import ./spelling { NotASound }
import ./study { Row, Study }
import ./word { Word }

pub const byte_order_mark = "\u{feff}"
pub const family_heading = "# Invented family "
pub const proposals_heading = "# Ancestral sounds"

pub data Invalid { line: Int, problem: Text }

pub Invalid is Shown {
  fn text(self) -> LogLine { "line {@line}: {system.unquoted_line(@problem)}" }
}

// Why an entry can't be read as a word.
pub data BadEntry { problem: Text }

pub const one_word_advice = "Give one word, in its sounds alone"

pub fn not_a_sound(entry: Str, bad: NotASound) -> BadEntry {
  BadEntry { problem: "'{bad.char}' in '{entry}' isn't a sound. {one_word_advice}" }
}

// `number` is where it begins in the file.
type Line { number: Int, cells: List<Text> }

// `comments` has all the lines above the header, and `lines` the others that aren't blank.
pub type WordTable { pub readonly comments: List<Text>, lines: List<Line> }

pub fn WordTable.split(text: Str) -> WordTable {
  var body = text.trim_prefix(byte_order_mark), comments = List<Text>()
  while not body.is_empty() and is_comment(body.cut('\n').0) {
    (comment, rest) = body.cut('\n')
    comments.push(comment.trim())
    body = rest else ""
  }

  separator: csv.Separator = if body.cut('\n').0.has('\t') {
    '\t'
  } else {
    csv.guess_separator(body)
  }

  var reader = csv.reader(body, separator), lines = List<Line>()
  loop {
    has_line = reader.next() catch e {
      fail Invalid { line: comments.size + e.line, problem: "{e.kind.message()}" }
    }

    if not has_line { return WordTable { comments, lines } }
    var cells = reader.row.map(cell => "{unicode.trim(cell)}")
    while cells.last() == "" { _ = cells.pop() }
    if not cells.is_empty() {
      lines.push(Line { number: comments.size + reader.line, cells })
    }
  }
}

// A blank line or a lone # may come between comments, and a spreadsheet pads those with separators.
fn is_comment(line: Str) -> Bool {
  line.starts_with("# ")
    or line.trim_prefix("#").chars.all(char => char.is_space() or char is ',' | ';')
}

pub fn WordTable.family(self) -> u32? {
  @comments
    .filter_map(comment => u32.of(try (try comment.strip_prefix(family_heading)).to_int()))
    .first()
}

// `read_word` returns none for a missing word.
pub fn WordTable.study(self, name: Str, read_word: fn(Str) -> Word? fails BadEntry) -> Study {
  header = @lines.first() else fail Invalid { line: 1, problem: "the list is empty" }
  languages = read_languages(header)
  body = @lines[1..]
  row_count =
    body.find_where(line => line.cells is [only] and only == proposals_heading) else body.size
  rows = body[..row_count].map(line => read_row(line, languages, read_word))
  if rows.is_empty() { fail header.invalid("no words follow the header") }

  var study = Study.new(languages, rows, @family(), name)
  for line in body[min(row_count + 1, body.size)..] { read_proposal(line, edit study) }
  study
}

fn Line.invalid(self, problem: Str) -> Invalid { Invalid { line: @number, problem } }

fn read_languages(header: Line) -> List<Text> {
  names = header.cells[1..]
  if names.size < 2 {
    fail header.invalid("the header needs a meaning and at least two languages")
  }

  for index, name in names {
    if name.is_empty() {
      fail header.invalid("column {index + 2} has no language's name")
    }

    if names[..index].has(name) { fail header.invalid("{name} is named twice") }
  }

  names
}

// Returns a cell for each language. A spreadsheet may leave off the empty ones at the end.
fn Line.entries(self, languages: [Text]) -> List<Text> {
  var entries = copy @cells[1..]
  if entries.size > languages.size { fail @invalid("there are more words than languages") }
  entries.grow_to(languages.size, "")
  entries
}

fn read_row(line: Line, languages: [Text], read_word: fn(Str) -> Word? fails BadEntry) -> Row {
  meaning = line.cells[0]
  if meaning.is_empty() { fail line.invalid("the first column needs a meaning") }
  words = line.entries(languages).map(entry => {
    read_word(entry) catch bad { fail line.invalid(bad.problem) }
  })

  Row { meaning, words }
}

fn read_proposal(line: Line, edit study: Study) {
  invalid = line.invalid("a proposal needs an ancestor such as *p, and one sound for each language")
  starred = line.cells[0].strip_prefix("*") else fail invalid
  written = ["{starred}"] + line.entries(study.languages)
  cells = written.map(entry => spelling.read_cell(entry) catch _ { fail invalid })
  ancestor = cells[0] else fail invalid
  study.propose(copy cells[1..], ancestor)
}
