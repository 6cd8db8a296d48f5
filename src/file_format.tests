// These tests hold the two formats against each other.
import random
import ./saved_work { expect_round_trip }

pub fn summary(text: Str) -> Text {
  study = read(text)
  rows = study.rows.map(row => {
    "{row.meaning}: {row.words.map(entry => entry.map(found => found.text()) else "?").join(" ")}"
  })

  "{study.languages.join(" ")}; {rows.join("; ")}"
}

pub fn problem(text: Str) -> Text {
  _ = read(text) catch e { return "{e.line}: {e.problem}" }
  "none"
}

test "saved work is known by its first line, with or without a byte-order mark" {
  (top, format) = each(
    ("", Format.word_list),
    ("\u{feff}", Format.word_list),
    ("\n{work_heading}\n", Format.word_list),
    ("# Note\n{work_heading}\n", Format.word_list),
    ("{work_heading}\n", Format.saved_work),
    ("{work_heading},,\r\n", Format.saved_work),
    ("\u{feff}{work_heading}\n", Format.marked_work),
  )

  text = "{top}m,A,B\nx,p a,f a [loan]\n"
  expect Format.of(text) == format and (problem(text) == "none") == (format is not :word_list)
}

test "sounds with spaces between them are still read, and so is saved work with two words" {
  (entry, count) = each(("r a ng i", 4), ("k ai", 2), ("tʃʰ a", 2), ("ka li", 2))
  expect read("meaning,A,B\nfish,ika,{entry}").rows[0].words[1]?.sounds().size == count

  saved = read("{work_heading}\nmeaning\tA\tB\nfish\ti k a\tte ika\n")
  expect saved.rows[0].words[1]?.sounds() == ["te", "ika"]
  expect_round_trip(saved)
}

table Part     | spellings: Str {
  vowel        | "a i uː ɛ̃"
  consonant    | "k n tʃ pʰ t͡s"
  other_symbol | "X ˥"
  gap          | "-"
}

test "a list is refused just if a spaced piece is like a word, and saved work never is" (
  seed: u32,
) {
  var rng = random.new(seed)
  for _ in 0..20 {
    pieces = List.filled_by(1 + rng.below(3), _ => {
      List.filled_by(1 + rng.below(4), _ => Part.all[rng.below(Part.all.size)])
    })

    spelled = pieces.map(
      parts => parts
        .map(part => {
          spellings = part.spellings.words().list()
          "{spellings[rng.below(spellings.size)]}"
        })
        .join("")
    )

    entry = spelled.join([" ", "  ", "\u{a0}"][rng.below(3)])
    is_several = pieces.size > 1 and pieces.any(parts => {
      parts.count(part => part is not :gap) >= 3 and parts.has(:vowel) and parts.has(:consonant)
    })

    list = "m,A,B\nx,a,a\ny,a,{entry}\n"
    expect if is_several {
      problem(list).starts_with("3: '{entry}' ")
    } else {
      problem(list) == "none"
    }

    // An editor may have put a byte-order mark on it.
    for top in ["", "\u{feff}"] { expect_round_trip(read("{top}{work_heading}\n{list}")) }
  }
}

test "older saved work goes by its family or its own name, and a list always by its own" {
  (comments, expected) = each(
    ("{work_heading}\n", "own"),
    ("{work_heading}\n# Invented family 3\n", "family-3"),
    ("\u{feff}{work_heading}\n# Begun from: a%20b\n# Invented family 3\n", "a b"),
    ("{work_heading}\n# Begun from: ../notes\n", "own"),
    ("{work_heading}\n# Begun from: 100%\n", "own"),
    ("# Begun from: notes\n# Invented family 3\n", "own"),
  )

  expect read("{comments}m,A,B\nx,p,f", "own").name == expected
}
