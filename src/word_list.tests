import random
import ./helpers { Letter, Sketch, sketched_study, with_asides }
import ./invent

fn summary(text: Str) -> Text {
  list = read(text)
  rows = list.rows.map(row => {
    "{row.meaning}: {row.words.map(entry => entry.map(found => found.text()) else "?").join(" ")}"
  })

  "{list.languages.join(" ")}; {rows.join("; ")}"
}

fn problem(text: Str) -> Text {
  _ = read(text) catch e { return "{e.line}: {e.problem}" }
  "none"
}

test "commas, semicolons and tabs all separate columns" {
  text = "meaning,A,B\nfish,pisk,fisk\n".replace(",", each(",", ";", "\t"))
  expect summary(text) == "A B; fish: pisk fisk"
}

test "a spreadsheet's habits are accepted" {
  expect summary("\u{feff}# By me, today\r\n,A,B,\r\n\"go, walk\", ala ,ara,\r\n,,,\r\n")
    == "A B; go, walk: ala ara"
}

test "a comment after a blank line isn't taken for the header" {
  expect summary("# A list\n\n# From Smith, Jones, Brown\nm,A,B\nfish,pisk,fisk")
    == "A B; fish: pisk fisk"
}

test "comments and blank lines above the header change nothing but the lines' numbers" (
  choices: List<u8>,
) {
  (separator, ending) = (each(",", ";", "\t"), each("\n", "\r\n"))

  // A spreadsheet fills out its short lines with separators.
  kinds = ["", " ", ",,", "#", "#,,", "# Note", "# Note,,", "# Smith, Jones, Brown", "# Say \"a"]
  top = choices.map(choice => "{kinds[choice % kinds.size]}\n").join("")
  list = "{top}m,A,B\nfish,pisk,fisk\n".replace(",", separator).replace("\n", ending)
  expect summary(list) == "A B; fish: pisk fisk"
  expect problem("{list}x{separator}a/e").starts_with("{choices.size + 3}: '/'")
}

// A column of numbers is often headed by # alone.
expect summary("#,A,B\n1,pisk,fisk") == "A B; 1: pisk fisk"

test "empty and absent cells are missing words" {
  expect summary("m,A,B,C\none,,ta\ntwo,lu,-,?\nsix")
    == "A B C; one: ? ta ?; two: lu ? ?; six: ? ? ?"
}

test "a minus sign, a typeset hyphen or a cell that only looks empty is a missing word" {
  cell = each("−", "‐", "\u{200b}")
  expect summary("m,A,B,C\nfish,pisk,{cell},fisk") == "A B C; fish: pisk ? fisk"
}

test "a placeholder in saved work is a missing word, and the work still opens" {
  saved = "{work_heading}\nmeaning\tA\tB\tC\nsky\tl a n i\tl a n i\t"
  expect summary("{saved}0 -\n# Ancestral sounds\n*l\tl\tl\t0\n") == "A B C; sky: lani lani ?"
  expect read("{saved}N A\n").rows[0].words[2]?.sounds() == ["N", "A"]
}

test "a mistake is reported with its line" {
  expect problem("") == "1: the list is empty"
  expect problem("m,A,B") == "1: no words follow the header"
  expect problem("m,A\nx,a") == "1: the header needs a meaning and at least two languages"
  expect problem("m,A,A\nx,a,a") == "1: A is named twice"
  expect problem("m,,B\nx,a,a") == "1: column 2 has no language's name"
  expect problem("# Note\nm,A,B\n\nx,a,b,c") == "4: there are more words than languages"
  expect problem("m,A,B\n,a,b") == "2: the first column needs a meaning"
  expect problem("m,A,B\nx,a/e,b").starts_with("2: '/' in 'a/e' isn't a sound")
  expect problem("m,A,B\nx,\"a,b").starts_with("2: ")
}

test "an entry of two words is refused with its line" {
  entry = each("te ika", "pomme de terre")
  expect problem("meaning,A,B\nfish,ika,{entry}")
    == "2: '{entry}' looks like several words. Give one word, in its sounds alone"
}

test "sounds with spaces between them are still read, and so is saved work with two words" {
  (entry, count) = each(("r a ng i", 4), ("k ai", 2), ("tʃʰ a", 2), ("ka li", 2))
  expect read("meaning,A,B\nfish,ika,{entry}").rows[0].words[1]?.sounds().size == count

  saved = read("{work_heading}\nmeaning\tA\tB\nfish\ti k a\tte ika\n")
  expect saved.rows[0].words[1]?.sounds() == ["te", "ika"]
  expect_round_trip(saved)
}

table Part     | spellings: Str {
  vowel        | "a i uː ɛ̃"
  consonant    | "k n tʃ pʰ t͡s"
  other_symbol | "X ˥"
  gap          | "-"
}

test "a list is refused just if a spaced piece is like a word, and saved work never is" (
  seed: u32,
) {
  var rng = random.new(seed)
  for _ in 0..20 {
    pieces = List.filled_by(1 + rng.below(3), _ => {
      List.filled_by(1 + rng.below(4), _ => Part.all[rng.below(Part.all.size)])
    })

    spelled = pieces.map(
      parts => parts
        .map(part => {
          spellings = part.spellings.words().list()
          "{spellings[rng.below(spellings.size)]}"
        })
        .join("")
    )

    entry = spelled.join([" ", "  ", "\u{a0}"][rng.below(3)])
    is_several = pieces.size > 1 and pieces.any(parts => {
      parts.count(part => part is not :gap) >= 3 and parts.has(:vowel) and parts.has(:consonant)
    })

    list = "m,A,B\nx,a,a\ny,a,{entry}\n"
    expect if is_several {
      problem(list).starts_with("3: '{entry}' ")
    } else {
      problem(list) == "none"
    }

    // An editor may have put a byte-order mark on it.
    for top in ["", "\u{feff}"] { expect_round_trip(read("{top}{work_heading}\n{list}")) }
  }
}

test "any text is read or refused" (text: Text) {
  _ = problem(text)
  _ = problem("m,A,B\nx,{text}")
}

fn expect_round_trip(list: Study) {
  text = write(list)
  again = read(text)
  expect is_saved_work(text) and again.family == list.family and again.proposals == list.proposals
  expect again.languages == list.languages and again.rows == list.rows and again.name == list.name
}

test "saved work is a word list that a person can read" {
  var list = read("m,A,B\nfire,hapi,-afi\nof,ng -,", "words")
  list.propose([:sound("h"), :gap], :sound("h"))
  list.propose([:sound("ng"), none], :gap)
  expect write(list).lines()[1..] == [
    "# Begun from: words",
    "meaning\tA\tB",
    "fire\th a p i\t- a f i",
    "of\tng -\t?",
    "# Ancestral sounds",
    "*h\th\t-",
    "*-\tng\t?",
  ]

  expect_round_trip(list)
  expect_round_trip(invent.family(7).puzzle())
}

test "saved work keeps the name of its list, whatever either file is called" (name: Text) {
  // A file's name has no slash.
  first = name.replace("/", "")
  expect read(write(read("m,A,B\nx,p,f", first)), "other").name == first
}

test "older saved work goes by its family or its own name, and a list always by its own" {
  (comments, expected) = each(
    ("{work_heading}\n", "own"),
    ("{work_heading}\n# Invented family 3\n", "family-3"),
    ("\u{feff}{work_heading}\n# Begun from: a%20b\n# Invented family 3\n", "a b"),
    ("{work_heading}\n# Begun from: ../notes\n", "own"),
    ("{work_heading}\n# Begun from: 100%\n", "own"),
    ("# Begun from: notes\n# Invented family 3\n", "own"),
  )

  expect read("{comments}m,A,B\nx,p,f", "own").name == expected
}

test "alignments, missing words and proposals come back as they were" (
  first: Sketch,
  rest: List<Sketch>,
  proposed: List<Letter>,
) {
  var list = sketched_study(first, rest)
  for column, letter in proposed {
    list.propose(
      list.rows[0].reflexes(column),
      if letter is :gap { :gap } else { :sound(letter.name) },
    )
  }

  expect_round_trip(list)
}

test "saved work marks what's set aside in its words" {
  var list = read("m,A,B,C\none,-ta-tali-ko,kum,ng -")
  list.set_aside(:prefix, study.Place { column: 2 })
  list.set_aside(:suffix, study.Place { column: 9 })
  list.set_aside(:suffix, study.Place { language: 1, column: 2 })
  list.set_aside(:loan, study.Place { language: 1 })
  list.set_aside(:unrelated, study.Place { language: 2 })
  expect write(list).lines()[3]
    == "one\t( - t a ) - t a l i - ( k o )\tk u ( m ) [loan]\tng - [unrelated]"
  expect_round_trip(list)
}

test "what's set aside comes back as it was" (first: Sketch, rest: List<Sketch>, seed: u32) {
  expect_round_trip(with_asides(sketched_study(first, rest), seed))
}

test "a word list still can't have brackets, even as saved work writes them" {
  entry = each("pat(elo)", "(pero)", "p a t ( e l o )", "( t a ) t a", "k u m [loan]")
  expect problem("m,A,B\nx,fat,{entry}").contains(" in '{entry}' isn't a sound")
}

test "saved work with damaged brackets is refused with its line" {
  entries = """
    pat(elo), ( pero ), ( p e r o ), ( ) p a, p a ( ), p ( a ) t, p a ( - t ), ( p ) ( a ), ( p a,
    p a ), ) p ( a, ( p ( a ) t ), p a [suffix], p a [loan] [loan], [loan]
    """
  for entry in entries.split(',') {
    expect problem("{work_heading}\nm,A,B\nx,fat,{entry.trim()}").starts_with("3: ")
  }
}

test "any mix of brackets in saved work is refused, or comes back as it was" (choices: List<u8>) {
  pieces = ["(", ")", "p", "ng", "-", "ˈ", "[loan]"]
  entry = choices.first_items(8).map(choice => pieces[choice % pieces.size]).join(" ")
  expect_round_trip(read("{work_heading}\nm,A,B\nx,fat,{entry}") catch _ { return })
}

test "whatever can be read comes back as it was" (meaning: Text, name: Text, written: Text) {
  var text = ""
  add_line(edit text, "m", ["A", name])
  add_line(edit text, meaning, [written, "a{written}ʰ-"])
  expect_round_trip(read(text) catch _ { return })
}

test "work opens again with any character that normalizing changes, in a word or an ancestor" {
  // Past this there are only ideographs and musical notes.
  for code in 0..0x10000 {
    char = "{Char.of(u32(code)) else continue}"
    if unicode.nfc(char) == char { continue }
    for (written, ancestor) in [("t{char}a", "t"), (char, "t"), ("ta", char)] {
      expect_round_trip(read("m,A,B\nx,{written},ta\n# Ancestral sounds\n*{ancestor},t,t") catch _ {
        continue
      })
    }
  }
}

test "a Greek question mark is refused like the semicolon that it would be saved as" {
  expect problem("m,A,B\nwhat,ti\u{37e},ti").starts_with("2: ';' in")
}

test "a damaged proposal is reported" {
  line = each("p,p,f", "*,p,f", "*p,p f,f")
  expect problem("m,A,B\nx,p,f\n# Ancestral sounds\n{line}").starts_with("4: a proposal needs")
}
