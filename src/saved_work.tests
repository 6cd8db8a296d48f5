import unicode
import ./file_format { problem, summary }
import ./helpers { Letter, Sketch, sketched_study, with_asides }
import ./invent
import ./study { Place }

pub fn expect_round_trip(study: Study) {
  text = write(study)
  again = file_format.read(text)
  expect Format.of(text) is :saved_work
  expect again.family == study.family and again.proposals == study.proposals
  expect again.languages == study.languages
    and again.rows == study.rows
    and again.name == study.name
}

test "saved work is a word list that a person can read" {
  var study = file_format.read("m,A,B\nfire,hapi,-afi\nof,ng -,", "words")
  study.propose([:sound("h"), :gap], :sound("h"))
  study.propose([:sound("ng"), none], :gap)
  expect write(study).lines()[1..] == [
    "# Begun from: words",
    "meaning\tA\tB",
    "fire\th a p i\t- a f i",
    "of\tng -\t?",
    "# Ancestral sounds",
    "*h\th\t-",
    "*-\tng\t?",
  ]

  expect_round_trip(study)
  expect_round_trip(invent.family(7).puzzle())
}

test "saved work keeps the name of its list, whatever either file is called" (name: Text) {
  // A file's name has no slash.
  first = name.replace("/", "")
  expect file_format.read(write(file_format.read("m,A,B\nx,p,f", first)), "other").name == first
}

test "alignments, missing words and proposals come back as they were" (
  first: Sketch,
  rest: List<Sketch>,
  proposed: List<Letter>,
) {
  var study = sketched_study(first, rest)
  for column, letter in proposed {
    study.propose(
      study.rows[0].reflexes(column),
      if letter is :gap { :gap } else { :sound(letter.name) },
    )
  }

  expect_round_trip(study)
}

test "saved work marks what's set aside in its words" {
  var study = file_format.read("m,A,B,C\none,-ta-tali-ko,kum,ng -")
  study.set_aside(:prefix, Place { column: 2 })
  study.set_aside(:suffix, Place { column: 9 })
  study.set_aside(:suffix, Place { language: 1, column: 2 })
  study.set_aside(:loan, Place { language: 1 })
  study.set_aside(:unrelated, Place { language: 2 })
  expect write(study).lines()[3]
    == "one\t( - t a ) - t a l i - ( k o )\tk u ( m ) [loan]\tng - [unrelated]"
  expect_round_trip(study)
}

test "what's set aside comes back as it was" (first: Sketch, rest: List<Sketch>, seed: u32) {
  expect_round_trip(with_asides(sketched_study(first, rest), seed))
}

test "a placeholder in saved work is a missing word, and the work still opens" {
  saved = "{work_heading}\nmeaning\tA\tB\tC\nsky\tl a n i\tl a n i\t"
  expect summary("{saved}0 -\n# Ancestral sounds\n*l\tl\tl\t0\n") == "A B C; sky: lani lani ?"
  expect file_format.read("{saved}N A\n").rows[0].words[2]?.sounds() == ["N", "A"]
}

test "saved work with damaged brackets is refused with its line" {
  entries = """
    pat(elo), ( pero ), ( p e r o ), ( ) p a, p a ( ), p ( a ) t, p a ( - t ), ( p ) ( a ), ( p a,
    p a ), ) p ( a, ( p ( a ) t ), p a [suffix], p a [loan] [loan], [loan]
    """
  for entry in entries.split(',') {
    expect problem("{work_heading}\nm,A,B\nx,fat,{entry.trim()}").starts_with("3: ")
  }
}

test "any mix of brackets in saved work is refused, or comes back as it was" (choices: List<u8>) {
  pieces = ["(", ")", "p", "ng", "-", "ˈ", "[loan]"]
  entry = choices.first_items(8).map(choice => pieces[choice % pieces.size]).join(" ")
  expect_round_trip(file_format.read("{work_heading}\nm,A,B\nx,fat,{entry}") catch _ { return })
}

test "whatever can be read comes back as it was" (meaning: Text, name: Text, written: Text) {
  var text = ""
  add_line(edit text, "m", ["A", name])
  add_line(edit text, meaning, [written, "a{written}ʰ-"])
  expect_round_trip(file_format.read(text) catch _ { return })
}

test "work opens again with any character that normalizing changes, in a word or an ancestor" {
  // Past this there are only ideographs and musical notes.
  for code in 0..0x10000 {
    char = "{Char.of(u32(code)) else continue}"
    if unicode.nfc(char) == char { continue }
    for (written, ancestor) in [("t{char}a", "t"), (char, "t"), ("ta", char)] {
      expect_round_trip(
        file_format.read("m,A,B\nx,{written},ta\n# Ancestral sounds\n*{ancestor},t,t") catch _ {
          continue
        }
      )
    }
  }
}
