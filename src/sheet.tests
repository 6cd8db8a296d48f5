import ./helpers { changed_study, stops, study_of, with_asides }
import ./saved_work
import ./screen_reader { Student, down }
import ./word_list

fn sheet_after(keys: Str, list: Str = stops) -> Text {
  var student = Student.open(list)
  _ = student.press(keys)
  text(student.state)
}

// All but the checksum, which is just what a sheet had before there was one.
fn body_of(sheet: Str) -> Text {
  (body, last) = sheet.trim_suffix("\n").cut_last('\n')
  expect last is some(line) and line.starts_with("Checksum ")
  "{body}\n"
}

// The lines above the checksum that aren't blank, with one space between words.
pub fn squeezed(sheet: Str) -> List<Text> {
  body_of(sheet)
    .lines()
    .map(line => line.words().list().join(" "))
    .filter(line => not line.is_empty())
}

test "the sheet has each report without its tables, and then the rows" {
  expect sheet_after("*1]]]*1") == """
    *p is unexplained: 2 patterns, 4 examples
    ✓ A: *p > p
    ✗ B: *p > f or p, and no condition was found to separate them
      Exceptions to f:
      pa ‘four’ #_a has p, not f

    0 of 4 rows reconstructed, with 1 exception
      Meaning  Ancestor  A   B
      one      *p?       pa  fa
    ~ two      *p?       pi  fi
    ~ three    *p?       pu  fu
    ✗ four     *p?       pa  pa
        *p in B: pa ‘four’ #_a has p, not f
    Checksum of the lines above: 2e2ad9ecd5583d24

    """
}

test "what's set aside is in its sound's report, and below its row" {
  expect squeezed(sheet_after("*1]]]*1jb")) == [
    "*p is regular: 1 pattern, 4 examples",
    "✓ A: *p > p",
    "✓ B: *p > f",
    "Set aside:",
    "B: (pa) ‘four’ loan",
    "0 of 4 rows reconstructed, with 0 exceptions, and 1 set aside",
    "Meaning Ancestor A B",
    "~ one *p? pa fa",
    "~ two *p? pi fi",
    "~ three *p? pu fu",
    "~ four *p? pa (pa)",
    "B: (pa) ‘four’ loan",
  ]
}

test "with nothing proposed, there are only the rows" {
  expect squeezed(sheet_after("")) == [
    "0 of 4 rows reconstructed, with 0 exceptions",
    "Meaning Ancestor A B",
    "one *?? pa fa",
    "~ two *?? pi fi",
    "~ three *?? pu fu",
    "~ four *?? pa pa",
  ]
}

// The lines of the report on *k below B's headline.
fn exceptions_to_k(rows: [Str]) -> List<Text> {
  var student = Student.new(study_of(rows), (120, 30))
  _ = student.press("*1]]]*1")
  lines = squeezed(text(student.state))
  copy lines[3..lines.find_where(line => line.contains(" reconstructed, ")) else lines.size]
}

test "a near miss has to get right twice as many words as it leaves out of its outcome" {
  changed: List<Str> = ["ki si", "kim sim", "kit sit"]
  rows = changed + ["kam kam", "kat kat", "kap kap", "kum kum", "kut kut", "kup kup", "ka sa"]
  expect exceptions_to_k(rows)
    == ["A near miss is “s before [i]; k elsewhere”. It fails for:", "sa ‘10’ #_a has s, not k"]

  lines = exceptions_to_k(rows + ["ku su"])
  expect lines[0] == "Exceptions to k:"
  expect lines[1..].map(line => line.cut(' ').0) == ["si", "sim", "sit", "sa", "su"]
}

test "the affixes of a word that's wholly set aside stay listed" {
  expect squeezed(sheet_after("jl)b", "meaning,A,B\none,tali,tatali\n")).last_items(2)
    == ["B: (tatali) ‘one’ loan", "B: (ta)tali ‘one’ prefix"]
}

expect squeezed(sheet_after("*w\r")).has("No language keeps this sound as it was.")

test "long names, meanings and words are whole, however the table is scrolled" {
  (meaning, word) = ("mother's elder brother ".repeat(9).trim(), "pata".repeat(30))
  list = "m,Old High German,Middle Low German\n{meaning},{word},pa\n"
  expect squeezed(sheet_after("4\x1b[C", list))[1..] == [
    "Meaning Ancestor Old High German Middle Low German",
    "~ {meaning} *{"?".repeat(120)} {word} pa",
  ]
}

test "a control character in a name or a meaning breaks no line and adds no color" {
  list = "m,\"Old\nNorse\",B\n\"to\tgo\r\nup\u{2028}\x1b[31mx\u{202e}y\",pa,fa\n"
  expect squeezed(sheet_after("b", list))[1..] == [
    "Meaning Ancestor Old Norse B",
    "~ to go up ?[31mxy *?? (pa) fa",
    "Old Norse: (pa) ‘to go up ?[31mxy’ loan",
  ]
}

// What a student would copy from the panel that's in view: its title, and the lines in it.
fn copied_panel(screen: [Text]) -> List<Text> {
  title = (screen[1].cut_text("╮╭").1 else screen[1]).replace("╭", "").cut_text("─").0.trim()
  ["{title}"] + screen[2..screen.size - 3].filter(line => not line.is_empty())
}

// Copies each report and the rows by hand, on a screen where nothing wraps or scrolls.
fn copied_by_hand(edit student: Student) -> List<Text> {
  var copied = List<Text>()
  for index in 0..student.state.findings.hypotheses.size {
    panel = copied_panel(student.press(if index == 0 { "3" } else { down }))
    tables = panel.find_where(line => line.contains(" : ")) else panic("a sound has a pattern")
    copied.extend(panel[..tables])
    copied.extend(panel[panel.find("Set aside:") else panel.size..])
  }

  copied + copied_panel(student.press("4"))
}

test "the sheet says just what the screens say" (seed: u32) {
  set_time_limit(120s)
  study = if seed % 3 == 0 { changed_study(seed) } else { with_asides(changed_study(seed), seed) }
  var student = Student.new(study, (220, 140))
  expect squeezed(text(student.state)) == copied_by_hand(edit student)
}

test "after any keys, the sheet is whole though the screen is small, scrolled or on the solution" (
  choices: List<u8>,
) {
  set_time_limit(120s)
  keys = "1 2 3 4 j l ] [ < > x A b o ( ) e u r S *1 *2 *-\r *\r".split(' ').list()
    + ["\r", "\t", down, "\x1b[C"]
  var student = Student.open("# Invented family 3\n{stops}none,,\n", (40, 12))
  for choice in choices.first_items(30) { _ = student.press(keys[choice % keys.size]) }
  var reader = Student.new(student.state.study.value)
  expect squeezed(text(student.state)) == copied_by_hand(edit reader)
}

test "every sheet is known for one, so that it can be replaced" (seed: u32) {
  expect is_unedited(text(App.new(with_asides(changed_study(seed), seed))))
}

test "a sheet with no report, a single row or odd names is known to be unedited" {
  name = each("A", "\u{200f}", "\"x\ny\"", "1 of 1 row reconstructed")
  keys = each("", "*1", "*-\r", "bjb")
  expect is_unedited(sheet_after(keys, "m,{name},B\none,p,f\n"))
}

test "a sheet is edited if any one byte is added, changed or lost, or if it's cut anywhere" {
  written = sheet_after("*1]]]*1").into_bytes()
  for at, byte in written {
    (before, after) = (written[..at], written[at + 1..])
    expect not is_unedited(before) and not is_unedited(concat([before, after]))
    expect not is_unedited(concat([before, [byte ^ 1], after]))
    expect not is_unedited(concat([before, [byte, byte], after]))
  }
}

test "an edited sheet still looks like one, and so does an old one with no checksum" {
  sheet = sheet_after(each("", "*1"))
  changed = each(
    sheet + "See me.\n",
    "My essay\n\n{sheet}",
    sheet.replace("\n", "\r\n"),
    sheet.replace("Meaning", "Gloss"),
    body_of(sheet),
    "My name\n{body_of(sheet)}",
  )

  expect looks_like_sheet(changed) and not is_unedited(changed)
}

test "a list, saved work and notes aren't sheets" {
  sheet = sheet_after(each("", "*1"))
  other = each(
    "",
    stops,
    saved_work.write(word_list.read(stops)),
    sheet.cut_text("  Meaning").0,
    "*p is regular: 1 pattern, 3 examples\nAsk about four.\n",
  )

  expect not looks_like_sheet(other) and not is_unedited(other)
}
