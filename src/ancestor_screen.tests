// These tests read the reports on small lists. report.tests does that on drawn ones.
import ./helpers { both_k, palatals, reconstructed_from_a, study_of }
import ./screen_reader { Student, down, screen_after }
import ./study { Place }

test "two patterns with one ancestor get an explanation" {
  expect screen_after(both_k, palatals).contains("*ancestor k ?")
  expect screen_after(both_k + each("\r", "3"), palatals)
    .contains("New: *k > s before a front vowel; k elsewhere")
}

// Gives every pattern A's sound as its ancestor, and returns all the reports.
fn reports_from_a(list: Str) -> Text {
  var student = Student.open(list, (120, 24))
  _ = student.whole_screen("2" + "*1\x1b[B".repeat(student.state.patterns.all.size))
  count = student.state.findings.hypotheses.size
  List.filled_by(count, index => student.whole_screen("3\x1b[H" + "\x1b[B".repeat(index))).join(" ")
}

test "the ancestor's condition is shown, though it says where the sound stayed the same" {
  list =
    "meaning,A,B,C\n1,sta,sta,sta\n2,sti,sti,sti\n3,ata,aθa,ata\n4,nti,nθi,ati\n5,rta,rθa,ata\n"
  expect reports_from_a(list).contains("✓ B: *t > t after [s] in the ancestor; θ elsewhere")
}

test "the ancestor's condition is shown, though it needs both sides" {
  list = "meaning,A,B\n1,ata,ida\n2,ota,uda\n3,at,at\n4,ta,ta\n5,ot,ot\n"
  expect reports_from_a(list).contains("✓ B: *t > d between vowels in the ancestor; t elsewhere")
}

test "only the best condition in the ancestor goes ahead of simpler ones in other words" {
  rows = ["ata ida", "ota uda", "at at", "ta ta", "ot ot"]
  var student = Student.new(reconstructed_from_a(rows), (120, 30))
  expect student.press("3\x1b[F")[3..6] == [
    "✓ B: *t > d between vowels in the ancestor; t elsewhere",
    "Also fits: d after a high vowel; t elsewhere",
    "Also fits: d after a vowel and before a low vowel in the ancestor; t elsewhere",
  ]
}

test "an exception is marked, listed with its word, and leads back to it" {
  list = palatals + "when,ki,si\nkilo,ki,ki\n"
  screen = screen_after(both_k + "3", list)
  expect screen.contains("✗ New: *k > k or s, and no condition was found")
  expect screen.contains("ki ‘kilo’ #_i has k, not s")
  expect screen_after(both_k + "3\t\x1b[B\x1b[B\x1b[B\r", list).contains("New k! i")
}

test "a near miss may fail on a word that has the commonest outcome" {
  list = "meaning,A,B\none,kpa,spa\ntwo,kla,sla\nthree,ka,ka\nfour,ki,ki\nfive,kwa,kwa\n"
  var student = Student.open(list, (120, 24))
  screen = student.whole_screen("*1]]*13")
  expect screen.contains("✗ B: *k > k or s")
  expect screen.contains("A near miss is “k before a vowel; s elsewhere”")
  expect screen.contains("kwa ‘five’ #_w has k, not s") and screen.count(" has ") == 1
}

test "a sound is marked by the language that fares worst, in the lists of sounds and patterns" {
  list = palatals + "when,ki,si\nkilo,ki,ki\n"
  expect screen_after(both_k + "3", list).contains("│✗ *k │")
  expect screen_after(both_k + "2", list).contains("✗ *k 3 regular k s")
  expect screen_after(both_k + "3", palatals).contains("│✓ *k │")
}

test "a tentative explanation says what it rests on" {
  screen = screen_after("*1]*13", "m,Old,New\nwho,ki,si\ndog,ka,ka\ncow,ko,ko")
  expect screen.contains("It may be chance") and screen.contains("si ‘who’")
}

test "an explanation with two doubts gives both, and Enter goes to the word that one names" {
  rows = ["ak ax", "ok ox", "uk ux", "Ik Ik", "rk rk", "sk sg"]
  var student = Student.new(study_of(rows), (120, 30))
  expect student.press("l*1]]]l*1]]l*1[[[[[3")[3..8] == [
    "~ B: *k > g after [s]; otherwise x after a vowel; k elsewhere",
    "It may be chance, since an outcome rests on one word:",
    "sg ‘6’ s_#",
    "It may not hold, since a symbol's class isn't known:",
    "[I] in Ik ‘4’",
  ]

  _ = student.press("\t{down.repeat(3)}\r")
  expect student.state.screen is :align
  expect student.state.cursor == Place { row: 5, language: 1, column: 1 }
}

// The last word has this symbol before its k. All six rows are given *k.
fn report_beside(symbol: Str) -> Text {
  rows = "one,ak,ax\ntwo,ok,ox\nthree,uk,ux\nfour,rk,rk\nfive,sk,sk\nsix,{symbol} k,{symbol} k\n"
  var student = Student.open("meaning,A,B\n{rows}", (120, 30))
  student.whole_screen("l*1]]]l*13")
}

test "an explanation by a class is tentative beside a symbol that's in no class" {
  screen = report_beside("I")
  expect screen.contains("~ B: *k > x after a vowel; k elsewhere") and screen.contains("│~ *k │")
  expect screen.contains("[I] in Ik ‘six’")
  expect not screen.contains("Also fits") and not screen.contains("✗")
}

test "an explanation by a class has a tick and two other conditions beside a known sound" {
  screen = report_beside("n")
  expect screen.contains("✓ B: *k > x after a vowel; k elsewhere")
    and screen.count("Also fits") == 2
}

test "any symbol in no class makes a class tentative, unless it's a tone letter or a digit" {
  for symbol in "ł ß ’ ж H2 ⁿ _ + ½ 7a".words() {
    screen = report_beside(symbol)
    expect screen.contains("~ B: *k > x after a vowel") and screen.contains("[{symbol}] in ")
  }

  // The dash leaves the edge of the word before the k.
  for symbol in "- ˥ ˦ ˧ ˨ ˩ ˧˥ ˪ ˫ ꜀ ꜒ ꜜ 0 7 55 ¹ ²¹⁴ ₂ ٣".words() {
    screen = report_beside(symbol)
    expect screen.contains("✓ B: *k > x after a vowel") and screen.count("Also fits") == 2
  }
}

test "an added sound's explanation says that it leaves out the words where none is added" {
  // A adds no e before the s of ska.
  list = "m,A,B\na,espa,-spa\nb,esta,-sta\nc,ska,ska\nd,ap,api\ne,at,ati\n"
  var student = Student.open(list, (120, 24))
  expect student.whole_screen("*-\r]]]ll*-\r3")
    .contains("A: *∅ > e before [s]; ∅ elsewhere (tested only where")
}

test "a language that adds a sound is tentative, and so is the sound" {
  var student = Student.open("meaning,A,B\none,spa,espa\ntwo,sta,esta\nthree,ska,ska\n", (120, 24))
  screen = student.whole_screen("A*-\r3")
  expect screen.contains("│~ *∅ │") and screen.contains("*∅ is tentative")
  expect screen.contains("✓ A: *∅ > ∅ (tested only where some language adds a sound)")
  expect screen.contains("~ B: *∅ > e (tested only where some language adds a sound)")
  expect not screen.contains("It may be chance")
  expect student.whole_screen("2").contains("~ *∅ 2 regular - e")
  expect student.whole_screen("4").contains("with 0 exceptions")
}
