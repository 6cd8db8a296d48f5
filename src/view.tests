// A Session runs the view with no terminal.
import ./analysis { analyze }
import ./invent
import ./screen_reader { Student }
import ./word_list

const words = "meaning,Old,New,Far\nfire,hapi,afi,api\nfish,pisk,fisk,\n"

fn screen_after(keys: Str, list: Str = words) -> Text {
  var student = Student.open(list)
  student.whole_screen(keys)
}

test "keys shift sounds and gaps" {
  expect screen_after("").contains("New a f i -")
  expect screen_after(each("j ", "j>", "\x1b[B\x1b[1;2C")).contains("New - a f i")
  expect screen_after("j x").contains("New a f i -")
  expect screen_after("j><").contains("New a - f i")
}

test "a missing word has no gaps, and can't be given any" {
  expect screen_after("]").contains("Far (no word)")
  expect screen_after("]jj ").contains("This word is missing")
  expect not screen_after("]jj k").contains("This word is missing")
}

test "a placeholder is shown as no word, and makes no pattern of lost sounds" {
  list = "meaning,A,B,C\nfire,afi,afi,ahi\nsky,lani,lani,{each("NA", "0", "_", "…")}\n"
  expect screen_after("]", list).contains("C (no word)")
  patterns = Student.open(list).state.patterns.all.map(pattern => {
    "{look.pattern_text(pattern.reflexes)} {pattern.kind.name} {pattern.spots.size}"
  })

  expect patterns.sorted() == [
    "a : a : a regular 2",
    "f : f : h one_off 1",
    "i : i : i regular 2",
    "l : l : ? one_off 1",
    "n : n : ? one_off 1",
  ]
}

expect screen_after("", "meaning,A,B,C\nsky,lani,lani,na\n").contains("C n a - -")

test "a suggests an alignment, and A leaves alone the rows that have been aligned" {
  expect screen_after(each("a", "A")).contains("New - a f i")
  expect screen_after("Au").contains("New a f i -")
  expect screen_after("jl A").contains("New a - f i")
}

test "undo goes back to the change, and redo makes it again" {
  expect screen_after("j ]u").contains("New a f i -")
  expect screen_after("j ur").contains("New - a f i")
  expect screen_after("j uj r").contains("nothing to redo")
}

const lenition = "meaning,Old,New\nfather,pata,fada\nfoot,pita,fida\nstone,tapi,tafi\nout,uta,ta\n"

test "n goes to the next column that matches no other row" {
  expect screen_after("n", lenition).contains("t : t one-off, in 1 column")
  expect screen_after("nn", lenition).contains("u : t one-off")
  expect screen_after("nnj l", lenition).contains("t : t regular, in 2 columns")
  expect screen_after("n", "m,A,B\nx,p,f\ny,p,f").contains("Every column belongs")
}

test "a pattern is shown with its surroundings and its words" {
  screen = screen_after("\r", lenition)
  expect screen.contains("3 regular p f")
  expect screen.contains("Old p after # a before i a") and screen.contains("stone tapi tafi")
}

test "Enter on one of a pattern's words goes to it" {
  expect screen_after("\r\t\x1b[F\r", lenition).contains("Old t a p i")
}

expect screen_after("2", "m,A,B\nx,,").contains("This list has no words")

const palatals = "m,Old,New\nwho,ki,si\nwhat,ke,se\ndog,ka,ka\ncow,ko,ko\n"

// Gives *k to the patterns k : s and k : k.
const both_k = "*1]]*k\r"

test "two patterns with one ancestor get an explanation" {
  expect screen_after(both_k, palatals).contains("*ancestor k ?")
  expect screen_after(both_k + each("\r", "3"), palatals)
    .contains("New: *k > s before a front vowel; k elsewhere")
}

test "an exception is marked, listed with its word, and leads back to it" {
  list = palatals + "when,ki,si\nkilo,ki,ki\n"
  screen = screen_after(both_k + "3", list)
  expect screen.contains("✗ New: *k > k or s, and no condition was found")
  expect screen.contains("ki ‘kilo’ #_i has k, not s")
  expect screen_after(both_k + "3\t\x1b[B\x1b[B\x1b[B\r", list).contains("New k! i")
}

test "a near miss may fail on a word that has the commonest outcome" {
  list = "meaning,A,B\none,kpa,spa\ntwo,kla,sla\nthree,ka,ka\nfour,ki,ki\nfive,kwa,kwa\n"
  var student = Student.open(list, (120, 24))
  screen = student.whole_screen("*1]]*13")
  expect screen.contains("✗ B: *k > k or s")
  expect screen.contains("A near miss is “k before a vowel; s elsewhere”")
  expect screen.contains("kwa ‘five’ #_w has k, not s") and screen.count(" has ") == 1
}

test "every row is shown with its reconstruction and its exceptions" {
  list = palatals + "when,ki,si\nkilo,ki,ki\n"
  screen = screen_after(both_k + "[[l*14", list)
  expect screen.contains("3 of 6 rows reconstructed, with 1 exception")
  expect screen.contains("✓ who *ki ki si") and screen.contains("~ dog *k? ka ka")
  expect screen.contains("✗ kilo *ki ki ki │ │ *k in New: ki ‘kilo’ #_i has k, not s")
  expect screen_after(both_k + "4ee\r", list).contains("New k! i")
  expect screen_after("e", list).contains("There are no exceptions")
}

test "a sound is marked by the language that fares worst, in the lists of sounds and patterns" {
  list = palatals + "when,ki,si\nkilo,ki,ki\n"
  expect screen_after(both_k + "3", list).contains("│✗ *k │")
  expect screen_after(both_k + "2", list).contains("✗ *k 3 regular k s")
  expect screen_after(both_k + "3", palatals).contains("│✓ *k │")
}

test "the solution gives away only the ancestral words that are finished" {
  invented = invent.family(7)
  var student = Student.open(word_list.write(invented.puzzle()), (80, 100))
  expect not student.whole_screen("S").contains("’ was *")

  _ = student.whole_screen("S" + "*x\rl".repeat(student.state.row().width()))
  screen = student.whole_screen("S")
  expect screen.contains("‘water’ was *{invented.ancestors[0].join("")}")
  expect screen.count("’ was *") == student.state.findings.forms.count(form => not form.has(none))
}

expect screen_after("S").contains("Only an invented family")

test "the help opens and closes" {
  expect screen_after("?").contains("Open a gap") and not screen_after("??").contains("Open a gap")
}

test "a tentative explanation says what it rests on" {
  screen = screen_after("*1]*13", "m,Old,New\nwho,ki,si\ndog,ka,ka\ncow,ko,ko")
  expect screen.contains("It may be chance") and screen.contains("si ‘who’")
}

// The last word has this symbol before its k. All six rows are given *k.
fn report_beside(symbol: Str) -> Text {
  rows = "one,ak,ax\ntwo,ok,ox\nthree,uk,ux\nfour,rk,rk\nfive,sk,sk\nsix,{symbol} k,{symbol} k\n"
  var student = Student.open("meaning,A,B\n{rows}", (120, 30))
  student.whole_screen("l*1]]]l*13")
}

test "an explanation by a class is tentative beside a symbol that's in no class" {
  screen = report_beside("I")
  expect screen.contains("~ B: *k > x after a vowel; k elsewhere") and screen.contains("│~ *k │")
  expect screen.contains("[I] in Ik ‘six’")
  expect not screen.contains("Also fits") and not screen.contains("✗")
}

test "beside a known sound, it has a tick and two other conditions" {
  screen = report_beside("n")
  expect screen.contains("✓ B: *k > x after a vowel; k elsewhere")
    and screen.count("Also fits") == 2
}

test "any symbol in no class raises that doubt, unless it's a tone letter or a digit" {
  for symbol in "ł ß ’ ж H2 ⁿ _ + ½ 7a".words() {
    screen = report_beside(symbol)
    expect screen.contains("~ B: *k > x after a vowel") and screen.contains("[{symbol}] in ")
  }

  // The dash leaves the edge of the word before the k.
  for symbol in "- ˥ ˦ ˧ ˨ ˩ ˧˥ ˪ ˫ ꜀ ꜒ ꜜ 0 7 55 ¹ ²¹⁴ ₂ ٣".words() {
    screen = report_beside(symbol)
    expect screen.contains("✓ B: *k > x after a vowel") and screen.count("Also fits") == 2
  }
}

test "an added sound's explanation says that it leaves out the words where none is added" {
  // A adds no e before the s of ska.
  list = "m,A,B\na,espa,-spa\nb,esta,-sta\nc,ska,ska\nd,ap,api\ne,at,ati\n"
  var student = Student.open(list, (120, 24))
  expect student.whole_screen("*-\r]]]ll*-\r3")
    .contains("A: *∅ > e before [s]; ∅ elsewhere (tested only where")
}

test "a language that adds a sound is tentative, and so is the sound" {
  var student = Student.open("meaning,A,B\none,spa,espa\ntwo,sta,esta\nthree,ska,ska\n", (120, 24))
  screen = student.whole_screen("A*-\r3")
  expect screen.contains("│~ *∅ │") and screen.contains("*∅ is tentative")
  expect screen.contains("✓ A: *∅ > ∅ (tested only where some language adds a sound)")
  expect screen.contains("~ B: *∅ > e (tested only where some language adds a sound)")
  expect not screen.contains("It may be chance")
  expect student.whole_screen("2").contains("~ *∅ 2 regular - e")
  expect student.whole_screen("4").contains("with 0 exceptions")
}

test "a finished row keeps its tick though it has an added sound" {
  expect screen_after("*-\rl*14", "m,A,B\none,-s,es\ntwo,-s,es\n").contains("✓ one *s s es")
}

test "a proposal can be withdrawn, undone, refused or picked from the list's sounds" {
  expect screen_after(each("*1*\r", "*1u"), palatals).contains("*ancestor ? ?")
  expect screen_after("*k w\r", palatals).contains("Give one sound")
  expect screen_after("*\x1b[A\r", palatals).contains("*ancestor a ?")
  expect screen_after("*q1\r3", palatals).contains("No language keeps")
}

test "the grid scrolls to the cursor" {
  var student = Student.open("m,A,B,C,D\nlong,a,a,a,abcdefghijklmnopqrstuvwxyz", (50, 12))
  expect ui.highlighted_text(student.frame("jjj" + "l".repeat(30))).words().last() == "z"
}

test "no keys or clicks change a word, on a screen of any size" (
  columns: u8,
  rows: u8,
  choices: List<u8>,
) {
  var student = Student.open(words, (Int(columns), Int(rows % 40)))
  _ = student.frame("")
  for choice in choices.first_items(60) {
    events = student.session.active_events()
    student.session.send_event(events[choice % events.size])
    _ = student.frame("")
  }

  spelled = student.state.study.rows.flat_map(
    row => row.words.map(entry => entry.map(w => w.text()) else "?")
  )
  expect spelled == ["hapi", "afi", "api", "pisk", "fisk", "?"]
}

test "Esc cancels a proposal" {
  var student = Student.open(palatals)
  _ = student.whole_screen("*k")
  student.session.send_event(:key(:escape, :plain))
  expect not student.whole_screen("").contains("Ancestor of")
    and student.state.study.proposals.is_empty()
}

test "after any keys, undoing everything gives back the list as it was" (choices: List<u8>) {
  keys = "1 2 3 4 h j k l [ ] < > - x a A b o ( ) n e u r S *1 *2 *-\r *\r".split(' ').list()
    + ["\r", "\t", "\x1b[B", "\x1b[C", "\x1b[F"]
  list = palatals + "none,,\nalone,aki,\nkilo,ki,ki\n"
  var student = Student.open(list)
  for choice in choices.first_items(40) { _ = student.frame(keys[choice % keys.size]) }
  student.session.send_event(:key(:escape, :plain))
  _ = student.frame("")
  _ = student.frame("u".repeat(student.state.past.size))
  expect word_list.write(student.state.study.value) == word_list.write(word_list.read(list))
}

test "after each key, the screens show the work as it now is, and it's marked for saving" (
  choices: List<u8>,
) {
  keys = "j l ] [ < > - x a A b o ( ) u r *1 *2 *-\r *\r".split(' ').list()
  var student = Student.open(palatals + "none,,\nalone,aki,\nkilo,ki,ki\n")
  for choice in choices.first_items(30) {
    (before, revision) = (word_list.write(student.state.study.value), student.state.revision)
    _ = student.frame(keys[choice % keys.size])
    saved = word_list.write(student.state.study.value)
    expect saved == before or student.state.revision > revision

    // They're what a later run would show, from the saved work alone.
    reopened = analyze(word_list.read(saved))
    expect student.state.patterns == reopened.patterns
      and student.state.findings == reopened.findings
  }
}

test "a proposal is out of sight while its pattern is gone, and returns with it" {
  list = "m,Old,New\nwho,ki,si\n"
  expect screen_after("*1 3", list).contains("Nothing is proposed yet")
  expect screen_after("*1 x", list).contains("*ancestor k ?")
}

// Only the last row has a word in C, so that word decides the pattern of all three.
const one_witness = "meaning,A,B,C\none,pa,fa,\ntwo,pi,fi,\nthree,pu,fu,hu\n"

test "a move says that other rows lost an ancestor, and moving back restores it" {
  var student = Student.open(one_witness)
  expect student.whole_screen("*1]]jj ")
    .contains("╯ 2 other rows lost an ancestor. Press u to undo. 1-4")
  expect not student.whole_screen("x").contains("lost")
  expect student.state.findings.forms.all(form => form[0] == :sound("p"))
  expect screen_after("*1]jj ", one_witness.replace("two,pi,fi,\n", ""))
    .contains("╯ 1 other row lost an ancestor. Press u to undo. 1-4")
}

test "a suggestion says so too, in place of its usual message" {
  (list, keys) = (one_witness.replace("hu", "ahu"), each("A", "]]a"))
  expect screen_after("*1{keys}", list)
    .contains("╯ Realigned 1 row. 2 other rows lost an ancestor. Press u to undo. 1-4")
  expect screen_after(keys, list)
    .contains("╯ Realigned 1 row by likeness of sounds. Check it, or press u to undo. 1-4")
}

// Gives every pattern A's sound as its ancestor, and returns all the reports.
fn reports_from_a(list: Str) -> Text {
  var student = Student.open(list, (120, 24))
  _ = student.whole_screen("2" + "*1\x1b[B".repeat(student.state.patterns.all.size))
  count = student.state.findings.hypotheses.size
  List.filled_by(count, index => student.whole_screen("3\x1b[H" + "\x1b[B".repeat(index))).join(" ")
}

test "the ancestor's condition is shown, though it says where the sound stayed the same" {
  list =
    "meaning,A,B,C\n1,sta,sta,sta\n2,sti,sti,sti\n3,ata,aθa,ata\n4,nti,nθi,ati\n5,rta,rθa,ata\n"
  expect reports_from_a(list).contains("✓ B: *t > t after [s] in the ancestor; θ elsewhere")
}

test "the ancestor's condition is shown, though it needs both sides" {
  list = "meaning,A,B\n1,ata,ida\n2,ota,uda\n3,at,at\n4,ta,ta\n5,ot,ot\n"
  expect reports_from_a(list).contains("✓ B: *t > d between vowels in the ancestor; t elsewhere")
}
