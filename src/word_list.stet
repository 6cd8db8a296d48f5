// Reads a word list: a CSV or TSV file with a column of meanings, and a column for each language.
import csv
import system
import unicode
import ./spelling
import ./study { Row, Study }

pub data Invalid { line: Int, problem: Text }

pub Invalid is Shown {
  fn text(self) -> LogLine { "line {@line}: {system.unquoted_line(@problem)}" }
}

// `number` is where it begins in the file.
type Line { number: Int, cells: List<Text> }

pub fn read(text: Str) -> Study {
  lines = split_lines(text)
  header = lines.first() else fail Invalid { line: 1, problem: "the list is empty" }
  languages = read_languages(header)
  rows = lines[1..].map(line => read_row(line, languages))
  if rows.is_empty() {
    fail Invalid { line: header.number, problem: "no words follow the header" }
  }

  Study.new(languages, rows)
}

// Leaves out blank lines, and the comments at the top.
fn split_lines(text: Str) -> List<Line> {
  var body = text.trim_prefix("\u{feff}"), comment_count = 0
  while body.starts_with("# ") {
    body = body.cut('\n').1 else ""
    comment_count += 1
  }

  separator: csv.Separator = if body.cut('\n').0.has('\t') {
    '\t'
  } else {
    csv.guess_separator(body)
  }

  var reader = csv.reader(body, separator), lines = List<Line>()
  loop {
    has_line = reader.next() catch e {
      fail Invalid { line: comment_count + e.line, problem: "{e.kind.message()}" }
    }

    if not has_line { return lines }
    var cells = reader.row.map(cell => "{unicode.trim(cell)}")
    while cells.last() == "" { _ = cells.pop() }
    if not cells.is_empty() {
      lines.push(Line { number: comment_count + reader.line, cells })
    }
  }
}

fn Line.invalid(self, problem: Str) -> Invalid { Invalid { line: @number, problem } }

fn read_languages(header: Line) -> List<Text> {
  names = header.cells[1..]
  if names.size < 2 {
    fail header.invalid("the header needs a meaning and at least two languages")
  }

  for index, name in names {
    if name.is_empty() {
      fail header.invalid("column {index + 2} has no language's name")
    }

    if names[..index].has(name) { fail header.invalid("{name} is named twice") }
  }

  names
}

// Returns a cell for each language. A spreadsheet may leave off the empty ones at the end.
fn Line.entries(self, languages: [Text]) -> List<Text> {
  var entries = copy @cells[1..]
  if entries.size > languages.size { fail @invalid("there are more words than languages") }
  entries.grow_to(languages.size, "")
  entries
}

fn read_row(line: Line, languages: [Text]) -> Row {
  meaning = line.cells[0]
  if meaning.is_empty() { fail line.invalid("the first column needs a meaning") }
  words = line.entries(languages).map(entry => {
    spelling.read_word(entry) catch e {
      fail line.invalid("'{e.char}' in '{entry}' isn't a sound. Give one word, in its sounds alone")
    }
  })

  Row { meaning, words }
}
