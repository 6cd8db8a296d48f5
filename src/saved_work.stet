// Reads and writes saved work. It's laid out as a word list is, with gaps and what's set aside
// marked in its words, and the proposals below them.
import csv
import ./file_format { Format }
import ./spelling { NotASound }
import ./study { Study, family_name }
import ./word { Reason, Refusal, Word, cell_text }
import ./word_table { BadEntry, WordTable, family_heading, not_a_sound, proposals_heading }

pub const work_heading = "# Work saved by sisters, which rewrites this file as you go on."
const name_heading = "# Begun from:"

// `own_name` is what the file is called, without its extension.
pub fn read(text: Str, own_name: Str) -> Study {
  found = WordTable.split(text)
  saved_name = read_name(found.comments) else found.family().map(number => family_name(number))
  found.study(saved_name else own_name, read_entry)
}

// Older saved work has no name. One that was edited into a path is passed over, so that the sheet
// stays in the current folder.
fn read_name(comments: [Text]) -> Text? {
  comments
    .filter_map(comment => (try comment.strip_prefix(name_heading)).trim().percent_decode())
    .first_where(name => not name.has('/'))
}

// Saved work has to open however its words were split, so none is refused for being like several.
fn read_entry(entry: Str) -> Word? {
  read_word(entry) catch e {
    fail match e {
      NotASound(bad) => not_a_sound(entry, bad)
      Refusal(_) => BadEntry {
        problem: "an affix in '{entry}' has to leave a stem, and end in a sound on its side",
      }
    }
  }
}

// Saved work has affixes as in "( t a ) t a l ( i )", and a word that's wholly set aside as in
// "k u m [loan]". No sound has a bracket in it, so any that's left over is refused.
fn read_word(entry: Str) -> Word? {
  for reason in [Reason.loan, Reason.unrelated] {
    rest = entry.strip_suffix(whole_mark(reason)) else continue
    var found = try read_with_affixes(rest)
    found.set_aside(reason, 0)
    return found
  }

  read_with_affixes(entry)
}

fn whole_mark(reason: Reason) -> Text { " [{reason.name}]" }

fn read_with_affixes(entry: Str) -> Word? {
  if not entry.has('(') { return spelling.read_word(entry) }
  var pieces = entry.words().list(), affixes = List<(Reason, Size)>()
  if pieces[0] == "(" and pieces.find(")") is some(end) and end > 1 {
    _ = pieces.remove(end)
    _ = pieces.remove(0)
    affixes.push((:prefix, end - 2))
  }

  if pieces.last() == ")" and pieces.find("(") is some(start) {
    _ = pieces.pop()
    _ = pieces.remove(start)
    affixes.push((:suffix, start))
  }

  // The gap at the end keeps a lone piece from being split, so that each piece is a column.
  var found = try spelling.read_word("{pieces.join(" ")} -")
  for (reason, column) in affixes { found.set_aside(reason, column) }
  found
}

pub fn write(study: Study) -> Text {
  claim Format.of(result) is :saved_work

  // A file's name can have any character, even a line break.
  var text = "{name_heading} {study.name.percent_encode()}\n"
  if study.family is some(number) { text.add("{family_heading}{number}\n") }
  add_line(edit text, "meaning", study.languages)
  for row in study.rows {
    add_line(edit text, row.meaning, row.words.map(entry => word_text(entry)))
  }

  if not study.proposals.is_empty() { add_line(edit text, proposals_heading, []) }
  for reflexes, ancestor in study.proposals {
    add_line(edit text, "*{cell_text(ancestor)}", reflexes.map(reflex => cell_text(reflex)))
  }

  "{work_heading}\n{text}"
}

fn add_line(edit text: Text, first: Text, rest: [Text]) {
  csv.add_exact_row(edit text, [first] + rest, '\t', line_ending: :lf)
}

fn word_text(entry: Word?) -> Text {
  found = entry else return "?"
  var pieces = found.cells.map(cell => cell_text(cell))
  if found.suffix_start() is some(start) {
    pieces.insert(start, "(")
    pieces.push(")")
  }

  if found.prefix_end() is some(end) {
    pieces.insert(end, ")")
    pieces.insert(0, "(")
  }

  // With no space in it, a lone sound such as ng would be read back as two.
  if pieces.size == 1 { pieces.push("-") }
  var text = pieces.join(" ")
  if found.asides.whole is some(reason) { text.add(whole_mark(reason)) }
  text
}
