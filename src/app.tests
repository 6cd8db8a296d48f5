// These tests make moves, and hold each message against what happened to the other rows.
import random
import ./screen_reader { Student, screen_after }
import ./word { Cell }
import ./helpers { study_of }

test "a proposal is out of sight while its pattern is gone, and returns with it" {
  list = "m,Old,New\nwho,ki,si\n"
  expect screen_after("*1 3", list).contains("Nothing is proposed yet")
  expect screen_after("*1 x", list).contains("*ancestor k ?")
}

// Only the last row has a word in C, so that word decides the pattern of all three.
const one_witness = "meaning,A,B,C\none,pa,fa,\ntwo,pi,fi,\nthree,pu,fu,hu\n"

test "a move says that other rows lost an ancestor, and moving back restores it" {
  var student = Student.open(one_witness)
  expect student.whole_screen("*1]]jj ")
    .contains("╯ 2 other rows lost an ancestor. Press u to undo. 1-4")
  expect not student.whole_screen("x").contains("lost")
  expect student.state.findings.forms.all(form => form[0] == :sound("p"))
  expect screen_after("*1]jj ", one_witness.replace("two,pi,fi,\n", ""))
    .contains("╯ 1 other row lost an ancestor. Press u to undo. 1-4")
}

test "a suggestion says that other rows lost an ancestor, in place of its usual message" {
  (list, keys) = (one_witness.replace("hu", "ahu"), each("A", "]]a"))
  expect screen_after("*1{keys}", list)
    .contains("╯ Realigned 1 row. 2 other rows lost an ancestor. Press u to undo. 1-4")
  expect screen_after(keys, list)
    .contains("╯ Realigned 1 row by likeness of sounds. Check it, or press u to undo. 1-4")
}

// So many words are missing that one word often decides a pattern. Most patterns have an ancestor.
fn drawn_study(edit rng: random.Rng) -> Study {
  words = ["pa", "pa", "fa", "apa", "a", "p-a", "?", "?", "?", "?", "?"]
  rows = List.filled_by(3 + rng.below(5), _ => {
    List.filled_by(3, _ => words[rng.below(words.size)]).join(" ")
  })

  var study = study_of(rows.map(row => row[..]))
  ancestors: List<Cell?> = [:sound("p"), :sound("a"), :gap, none]
  for pattern in patterns.gather(study).all {
    study.propose(pattern.reflexes, ancestors[rng.below(ancestors.size)])
  }

  study
}

// Checks the message after a move, and returns the kinds of loss that it had to report.
fn check_move(edit student: Student, key: Str) -> List<Text> {
  before = copy student.state
  lines = student.press(key)
  (after, message) = (student.state, lines[lines.size - 2])
  var realigned = 0, losers = Set<Size>(), kinds = List<Text>()
  for row, form in before.findings.forms {
    if before.study.rows[row] != after.study.rows[row] {
      realigned += 1
      continue
    }

    for column, ancestor in form {
      now = after.findings.forms[row][column]
      if ancestor is none or now == ancestor { continue }
      losers.add(row)
      kinds.extend([key, if now is none { "to none" } else { "to another" }])
    }
  }

  opening = "Realigned {realigned} row{if realigned == 1 { "" } else { "s" }}"
  is_suggestion = key is "a" | "A"
  if losers.is_empty() {
    expect not message.contains("lost")
    expect message.starts_with("{opening} by likeness") == (is_suggestion and realigned > 0)
  } else {
    loss = "{losers.size} other row{if losers.size == 1 { "" } else { "s" }} lost an ancestor."
    expect message == "{if is_suggestion { "{opening}. " } else { "" }}{loss} Press u to undo."
  }

  kinds
}

const moves: List<Text> = ["<", ">", " ", "x", "a", "A", "b", "o", "(", ")"]

fn check_moves(seed: u32) -> List<Text> {
  var rng = random.new(seed), kinds = List<Text>()
  var student = Student.new(drawn_study(edit rng), (80, 12))
  others = ["j", "j", "jjj", "kk", "h", "l", "u", "*f\r", "*-\r"]
  for _ in 0..20 {
    key = others[rng.below(others.size)]
    if not key.starts_with("*") or student.state.pattern_at_cursor() is not none {
      expect not student.press(key).any(line => line.contains("lost"))
    }

    kinds.extend(check_move(edit student, moves[rng.below(moves.size)]))
  }

  kinds
}

test "a move says just how many other rows lost an ancestor" (seed: u32) {
  set_time_limit(120s)
  _ = check_moves(seed)
}

test "every kind of move reports lost ancestors, and counts one that's replaced" {
  set_time_limit(120s)
  var kinds = List<Text>()
  for seed in 0..100 { kinds.extend(check_moves(u32(seed))) }
  expect (moves + ["to none", "to another"]).filter(kind => not kinds.has(kind)) == []
}
