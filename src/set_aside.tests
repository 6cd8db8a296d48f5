// These tests set words and affixes aside by their keys, and read the screens as a student would.
import random
import ./helpers { changed_study, stops }
import ./look
import ./screen_reader { Student, down }
import ./study { Place }

// The rows are as a word list has them, with spaces between.
fn student_of(rows: Str, size: (Int, Int) = (80, 24)) -> Student {
  header = if rows.cut(' ').0.count(",") == 2 { "meaning,A,B" } else { "meaning,A,B,C" }
  Student.open("{header}\n{rows.replace(" ", "\n")}", size)
}

fn Student.patterns(self) -> List<Text> {
  @state.patterns.all
    .map(each => "{look.pattern_text(each.reflexes)} {each.kind.name} {each.spots.size}")
    .sorted()
}

fn Student.message(edit self, keys: Str) -> Text {
  lines = @press(keys)
  lines[lines.size - 2]
}

fn Student.expect_refusal(edit self, keys: Str, reason: Str) {
  before = copy @state
  expect @message(keys).contains(reason)
  expect @state.study == before.study and @state.revision == before.revision
  expect @state.past == before.past
}

const with_unrelated = "one,pa,fa,ha two,pi,fi,hi three,pa,fa,kum"

test "an unrelated word makes no patterns until it's taken back" {
  var student = student_of(with_unrelated)
  before = student.patterns()
  expect before.size == 6
  expect student.press("]]jjo").has("C (k u m) unrelated")
  expect student.patterns() == ["a : a : a regular 2", "i : i : i one_off 1", "p : f : h regular 3"]
  expect student.press("ll").has("Every sound here is set aside.")
  expect student.press("b").has("C (k u m) loan")
  expect student.press("b").has("C k u m") and student.patterns() == before
}

test "the Rows screen lists and counts what's set aside" {
  var student = student_of(with_unrelated)
  lines = student.press("]]jjo4")
  expect lines[1].contains(" 0 of 3 rows reconstructed, with 0 exceptions, and 1 set aside ─")
  expect lines[5..7] == ["three *?? pa fa (kum)", "C: (kum) ‘three’ unrelated"]
  expect student.press("1b4")[6] == "C: (kum) ‘three’ loan"
  expect student.press("1b4")[1].contains(" with 0 exceptions ─")
}

test "a row with all its words set aside is like one with none, and isn't finished" {
  var student = student_of("one,pa,fa two,pi,fi")
  lines = student.press("bjo4")
  expect lines[1].contains(" 0 of 1 row reconstructed, with 0 exceptions, and 2 set aside ")
  expect lines[3] == "one (pa) (fa)"
}

test "on a small screen, the arrows reach all that's set aside" {
  var student = student_of("one,tatali,tatali,tatali", (80, 7))
  var seen = student.press(")lllll(hhhhhbj".repeat(3) + "4")
  for _ in 0..9 { seen.extend(student.press(down)) }
  for name in ["A", "B", "C"] {
    for line in ["(tatali) ‘one’ loan", "(t)atal(i) ‘one’ prefix", "(t)atal(i) ‘one’ suffix"] {
      expect seen.any(shown => shown.starts_with("{name}: {line}"))
    }
  }
}

// The lines of the report that's in view, down to the last that has anything on it.
fn Student.report(edit self, keys: Str) -> List<Text> {
  lines = @press(keys)
  lines[1..lines.size - 3].filter(line => not line.is_empty())
}

test "a loan is no exception, but its sound's report still ends with it" {
  var student = Student.open(stops)
  before = student.report("*1]]]*13")
  expect before[0].contains("*p is unexplained") and before.has("pa ‘four’ #_a has p, not f")

  report = student.report("1jb3")
  expect report[0].contains(" *p is regular: 1 pattern, 4 examples ") and report.has("✓ B: *p > f")
  expect report.last_items(2) == ["Set aside:", "B: (pa) ‘four’ loan"]
  expect student.message("1e") == "There are no exceptions."
  expect student.report("u3") == before
}

test "Enter on a word that a report lists as set aside goes to that word" {
  var student = student_of("one,pa,fa two,pi,fi three,pa,pa")
  _ = student.press("*1]]jb[[k3\t\x1b[F\r")
  expect student.state.screen is :align and student.state.cursor == Place { row: 2, language: 1 }
}

const with_suffix = "one,pat,fat two,pit,fit three,patelo,fat"

test "a suffix makes no losses, and can be moved and taken back" {
  var student = student_of(with_suffix)
  before = student.patterns()
  expect student.press("]]lll(").has("A p a t (e l o) suffix")
  stems: List<Text> = ["a : a regular 2", "i : i one_off 1", "p : f regular 3", "t : t regular 3"]
  expect student.patterns() == stems
  expect student.press("l(").has("A p a t e (l o) suffix")
  expect student.patterns() == (stems + ["e : - one_off 1"]).sorted()
  expect student.press("(").has("A p a t e l o") and student.patterns() == before
}

test "a suffix with columns to itself adds nothing to the ancestor, and is in no report" {
  var student = student_of(with_suffix)
  expect student.press("]]lll([[*1l*1l*1]l*14")[5..7]
    == ["✓ three *pat pat(elo) fat", "A: pat(elo) ‘three’ suffix"]
  expect student.state.findings.hypotheses.size == 4
  for key in ["3", down, down, down] { expect not student.report(key).has("Set aside:") }
}

test "a report lists a suffix that shares a column with its sound" {
  var student = student_of("{with_suffix}u")
  expect student.report("]]lll(*13").last_items(2) == ["Set aside:", "A: pat(elo) ‘three’ suffix"]
}

test "a word is missing in its suffix's columns, but a gap before the suffix is a gap" {
  var student = student_of("{with_suffix}u")
  _ = student.press("]]lll(")
  expect student.patterns().filter(line => line.contains(" : u")) == ["? : u one_off 1"]
  expect student.press("").has("three pat(elo) fatu")
  expect student.press(" ").has("A p a t - (e l o) suffix")
  expect student.press("").has("three pat-(elo) fatu")
  expect student.patterns().filter(line => line.contains(" : u")) == ["- : u one_off 1"]
}

test "a suffix can cause a change" {
  var student = student_of("one,ka,ka two,ak,ak three,ak,asi four,ok,osi")
  expect student.patterns().has("- : i regular 2")
  _ = student.press("]]jll(]ll(")
  expect not student.patterns().any(line => line.contains(" : i"))
  expect student.press("h*1[[[*13").has("✓ B: *k > s before [i]; k elsewhere")
}

test "a prefix goes before the stems, and outlasts the word's being set aside" {
  var student = student_of("one,tali,tatali")
  expect student.press("jl)a")[2..4] == ["A - - t a l i", "B (t a) t a l i prefix"]
  expect student.patterns() == ["a", "i", "l", "t"].map(sound => "{sound} : {sound} one_off 1")
  student.expect_refusal("l(", "no sound as the stem")
  student.expect_refusal("lll)", "no sound as the stem")
  student.expect_refusal("khhhhh(", "This is a gap")
  expect student.press("jb").has("B (t a t a l i) loan")
  student.expect_refusal("llll(", "wholly set aside")
  expect student.press("b").has("B (t a) t a l i prefix")
  expect student.press("").has("one tali (ta)tali")
  expect student.press("4").has("~ one *???? tali (ta)tali")
}

test "setting aside is refused on a missing word, and says when other rows lose an ancestor" {
  var student = student_of("one,pa,fa, two,pi,fi, three,pu,fu,hu")
  _ = student.press("*1jj")
  for key in "b o ( )".words() { student.expect_refusal(key, "This word is missing") }
  expect student.message("]]b") == "2 other rows lost an ancestor. Press u to undo."
  expect student.patterns().has("p : f : ? regular 3")
  expect student.state.findings.forms.all(form => form[0] is none)
  expect not student.message("b").contains("lost")
  expect student.state.findings.forms.all(form => form[0] == :sound("p"))
}

test "each change can be undone and redone" {
  var student = student_of(with_suffix)
  before = student.press("]]l")
  after = student.press(each("b", "o", "(", ")"))
  expect after != before and student.press("u") == before and student.press("r") == after
}

test "the gaps of a word that's wholly set aside don't keep A from its row" {
  var student = student_of("one,hapi,afi,k-um")
  expect student.press("jjbA")[2..5] == ["A h a p i", "B - a f i", "C (k - u m) loan"]
}

test "however the grid is scrolled, it shows what's set aside and why" {
  var student = student_of("long,abcdefghijklmnopqrstuvwxyz,a")
  expect student.press("l)lll(").has("A (a b) c d (e f g h i) prefix, suffix ›")
  expect student.press("l".repeat(15)).has("A ‹(l m n o p q r s t) prefix, suffix ›")
}

test "b and o can still be typed as ancestors" {
  var student = student_of(with_suffix)
  sound = each("b", "o")
  lines = student.press("*{sound}\r")
  expect lines.has("A p a t") and lines.has("*ancestor {sound} ? ?")
}

// Takes back all that's set aside in the word under the cursor, each by the key that set it aside.
fn Student.take_back(edit self) {
  Place { row, language, .. } = @state.cursor
  found = copy @state.study.rows[row].words[language] else return
  if found.asides.whole is some(reason) {
    _ = @press(if reason is :loan { "b" } else { "o" })
  }

  home = "h".repeat(@state.row().width())
  if found.prefix_end() is some(end) { _ = @press("{home}{"l".repeat(end - 1)})") }
  if found.suffix_start() is some(start) { _ = @press("{home}{"l".repeat(start)}(") }
}

test "setting aside moves no sound or gap, and taking it all back restores every finding" (
  seed: u32,
) {
  set_time_limit(120s)
  var rng = random.new(seed), student = Student.new(changed_study(seed), (80, 12))
  before = copy student.state
  keys = ["j", "j", "]", "h", "l", "l", "b", "o", "(", "(", ")", ")"]
  _ = student.press(List.filled_by(30, _ => keys[rng.below(keys.size)]).join(""))
  for index, row in student.state.study.rows {
    expect row.words.map(entry => entry?.cells)
      == before.study.rows[index].words.map(entry => entry?.cells)
  }

  cursor = student.state.cursor
  for _ in 0..=cursor.row * 3 + cursor.language {
    student.take_back()
    _ = student.press("k")
  }

  expect student.state.study == before.study
  expect student.state.patterns == before.patterns and student.state.findings == before.findings
}
