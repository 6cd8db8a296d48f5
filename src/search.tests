import ./helpers { Sketch, sketched_study, study_of }
import ./columns { Spot }
import ./study { Study }
import ./surroundings { around }
import ./verdict { judge }
import ./wording

// Takes the columns where language A has this sound, with nothing reconstructed around them.
fn examples_of(sound: Str, study: Study) -> List<Example> {
  var examples = List<Example>()
  for index, row in study.rows {
    for column in 0..row.width() {
      if row.reflex(0, column) != :sound(sound) { continue }
      examples.push(Example {
        spot: Spot { row: index, column },
        reflexes: row.reflexes(column),
        ancestral: Surroundings { previous: :unknown, next: :unknown },
        attested: List.filled_by(row.words.size, language => around(row.line(language), column)),
      })
    }
  }

  examples
}

// The best account of language B, followed by the rows that are exceptions to it.
fn best(sound: Str, rows: [Str]) -> Text {
  study = study_of(rows)
  examples = examples_of(sound, study)
  verdicts = accounts(examples, 1, :sound(sound)).map(account => judge(account, examples, 1))
  expect verdicts.size == 1 or verdicts.all(each => each.is_explanation())
  chosen = verdicts[0]
  exceptions = chosen.exceptions.map(exception => " !{exception.spot.row + 1}").join("")
  wording.account_text(chosen.account, 1, study.languages) + exceptions
}

test "a neighboring sound, a class or an edge explains a difference" {
  expect best("k", ["ki si", "ka ka"]) == "s before [i]; k elsewhere"
  expect best("k", ["ki si", "ke se", "ka ka", "ku ku"]) == "s before a front vowel; k elsewhere"
  expect best("k", ["ak a-", "ka ka", "aka aka"]) == "∅ at the end of a word; k elsewhere"
  expect best("k", ["anka anga", "amki amgi", "aka aka", "aski aski"])
    == "g after a nasal; k elsewhere"
  expect best("k", ["aka aga", "iku igu", "ka ka", "ak ak"]) == "g between vowels; k elsewhere"
}

test "a sister's word can show a cause that the language has since lost" {
  expect best("k", ["ki sa", "ke sa", "ka ka", "ko ka"])
    == "s before a front vowel in A; k elsewhere"
}

test "a sister that lacks one of the words can't be the witness" {
  rows = ["ka sa ki", "ka sa ki", "ka ka ka", "ka ka ka"]
  expect best("k", rows) == "s before [i] in C; k elsewhere"
  expect best("k", rows + ["ka ka ?"]) == "k !1 !2"
}

test "three outcomes take two rules, in order" {
  expect best("k", ["aki asi", "ke se", "aka aga", "uku ugu", "ka ka", "ak ak", "ku ku"])
    == "s before a front vowel; otherwise g between vowels; k elsewhere"
}

test "sounds that make no class are listed, if there are enough examples" {
  rows = ["kX sX", "kY sY", "kZ kZ", "kW kW"]
  expect best("k", rows) == "k !1 !2"
  expect best("k", rows + ["kY sY"]) == "s before [X] or [Y]; k elsewhere"
}

test "one odd word spoils a condition, and is the only exception to it" {
  expect best("k", ["ki si", "ke se", "ki si", "ka ka", "ko ko", "ki ki"])
    == "s before a front vowel; k elsewhere !6"
}

test "a near miss isn't built around one odd word" {
  expect best("e", ["te te", "ke ke", "pe pe", "se se", "ete iti"]) == "e !5 !5"
}

test "a condition on both sides, or in a sister's word, needs two examples" {
  both_sides = ["aka aga", "ka ka", "ak ak"]
  expect best("k", both_sides) == "k !1"
  expect best("k", both_sides + ["aka aga"]) == "g between vowels; k elsewhere"

  in_sister = ["ki sa", "ka ka", "ko ka"]
  expect best("k", in_sister) == "k !1"
  expect best("k", in_sister + ["ki sa"]) == "s before [i] in A; k elsewhere"
}

test "a sister is consulted on one side only" {
  expect best("k", ["iki aga", "iki aga", "ika aka", "aki aka", "aka aka"])
    == "k before [a] in A; g elsewhere !4"
}

test "a rare letter counts against a class that it's in" {
  rows = ["kpa spa", "kla sla", "ka ka", "ki ki"]
  expect best("k", rows) == "s before a consonant; k elsewhere"
  expect best("k", rows + [each("kʍa kʍa", "k'a k'a")]) == "k before a vowel; s elsewhere !5"
}

expect best("k", ["ka ga", "ka ka"]) == "k !1"
expect best("k", ["ki si", "ki ?", "ka ka", "ka ?"]) == "s before [i]; k elsewhere"

test "if one neighbor separates two outcomes, an explanation is found" (
  first: Sketch,
  rest: List<Sketch>,
) {
  examples = examples_of("p", sketched_study(first, rest.first_items(6)))
  attested = examples.filter(example => example.reflexes[1] is not none)
  if outcomes(examples, 1, :sound("p")).size != 2 { return }
  is_separable = attested.any(one => attested.all(other => {
    (other.attested[1].next == one.attested[1].next) == (other.reflexes[1] == one.reflexes[1])
  }))

  if is_separable {
    expect judge(accounts(examples, 1, :sound("p"))[0], examples, 1).is_explanation()
  }
}
