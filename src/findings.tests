import random
import ./columns { Spot }
import ./development { Development }
import ./helpers {
  Letter, Sketch, changed_study, reconstructed_from_a, sketched_study, study_of, with_asides,
}
import ./look { spelled }
import ./phonetics { Class }
import ./reader { nearest }
import ./verdict { Condition, Context }
import ./wording

// Each proposal is a pattern and its ancestor, as in "ks k".
fn tested(rows: [Str], proposals: [Str]) -> Findings {
  var study = study_of(rows)
  for proposal in proposals {
    cells: List<Cell?> = proposal.replace(" ", "").chars.map(char => match char {
      '?' => none
      '-' => :gap
      else => :sound("{char}")
    })

    study.propose(copy cells[..cells.size - 1], cells[cells.size - 1])
  }

  test_proposals(study, patterns.gather(study))
}

fn Findings.account(self, ancestor: Str, language: Size) -> Text {
  hypothesis = @hypotheses.first_where(each => each.ancestor == :sound(ancestor)) else return "none"
  development =
    hypothesis.developments.first_where(each => each.language == language) else return "none"
  "{development.standing().name}: {wording.account_text(development.verdict.account, language, ["A", "B", "C"])}"
}

const palatal_rows = ["ki si", "ke se", "ka ka", "ko ko"]

test "two patterns with one ancestor are explained by a neighbor" {
  found = tested(palatal_rows, ["ks k", "kk k"])
  expect found.account("k", 0) == "regular: k"
  expect found.account("k", 1) == "explained: s before a front vowel; k elsewhere"
  expect spelled(found.forms[0]) == "k?"
}

expect tested(palatal_rows, ["ks s", "kk k"]).account("s", 1) == "regular: s"
expect tested(palatal_rows, ["ks k", "ks ?"]).hypotheses.is_empty()

test "the reconstruction can show a cause that no one language does" {
  rows = ["ki sa ?", "ki sa ?", "? sa ki", "ka ka ?", "ka ka ?", "? ka ka"]
  expect tested(rows, ["ksk k", "kkk k"]).account("k", 1) == "unexplained: k"
  expect tested(rows, ["ksk k", "kkk k", "iai i", "aaa a", "?ai i", "ia? i"]).account("k", 1)
    == "explained: s before [i] in the ancestor; k elsewhere"
}

test "a condition that rests on one word is tentative, and names the word" {
  found = tested(["ki si", "ka ka", "ko ko"], ["ks k", "kk k"])
  expect found.account("k", 1) == "tentative: s before [i]; k elsewhere"
  expect found.hypotheses[0].developments[1].doubts
    == [:lone_examples([Spot { row: 0, column: 0 }])]
}

test "a word with a voiceless l isn't explained as coming before a voiced consonant" {
  rows = ["kla gla", "kna gna", "kl̥a gl̥a", "kta kta", "ka ka"]
  expect not tested(rows, ["kg k", "kk k"]).account("k", 1).contains("a voiced consonant")
}

test "an exception is listed with its row" {
  found = tested(palatal_rows + ["ki si", "ki ki"], ["ks k", "kk k"])
  expect found.hypotheses[0].standing() is :unexplained
  expect found.exceptions_by_row.map(row => row.size) == [0, 0, 0, 0, 0, 1]
}

test "a missing word is evidence of nothing" {
  found = tested(["ha ha", "ha ha", "hi ?"], ["hh h"])
  expect found.account("h", 1) == "regular: h"
  expect tested(["ha ?"], ["h? h"]).account("h", 1) == "none"
}

test "an unsure pattern takes the ancestor that all of its possible patterns share" {
  rows = ["k k", "k s", "k ?"]
  expect spelled(tested(rows, ["kk k", "ks k"]).forms[2]) == "k"
  expect spelled(tested(rows, ["kk k", "ks s"]).forms[2]) == "?"
  expect spelled(tested(rows, ["kk k"]).forms[2]) == "?"
  expect spelled(tested(rows, ["kk k", "ks k", "k? g"]).forms[2]) == "g"
}

// A plain model of a condition, which reads the table itself. It walks from the column in one
// direction, and returns none if it can't tell.
fn fits_plainly(context: Context, line: [Cell?], column: Int, step: Int) -> Bool? {
  if context is :anything { return true }
  _ = try line[column]
  var at = column + step
  while 0 <= at < line.size and line[at] == :gap { at += step }
  symbol = if 0 <= at < line.size { try line[at]?.as_sound() } else { "#" }
  match context {
    :class(class) => class.letters.contains(symbol)
    :one_of(choices) => choices.any(choice => choice.symbol() == symbol)
    :anything => true
  }
}

fn predict_plainly(development: Development, study: Study, form: [Cell?], spot: Spot) -> Cell? {
  for rule in development.verdict.account.rules {
    condition: Condition = rule.condition
    line = if condition.witness is :language(witness) {
      study.rows[spot.row].line(witness)
    } else {
      copy form
    }

    after = try fits_plainly(condition.previous, line, spot.column, -1)
    before = try fits_plainly(condition.next, line, spot.column, 1)
    if after and before { return rule.outcome }
  }

  development.verdict.account.otherwise
}

test "a word is listed as an exception exactly if the account gets it wrong" (
  first: Sketch,
  rest: List<Sketch>,
  choices: List<Letter?>,
) {
  var study = sketched_study(first, rest.first_items(8))
  gathered = patterns.gather(study)
  for position, pattern in gathered.all {
    if choices.size > 0 and choices[position % choices.size] is some(letter) {
      study.propose(pattern.reflexes, if letter is :gap { :gap } else { :sound(letter.name) })
    }
  }

  found = test_proposals(study, gathered)
  for index, row in study.rows {
    var wrong = List<(Size, Size)>()
    for column, entry in found.forms[index] {
      spot = Spot { row: index, column }
      if entry is none or gathered.position(spot) is none { continue }
      hypothesis =
        found.hypotheses.first_where(each => each.ancestor == entry) else panic("it's untested")
      for language, word in row.words {
        cell = word.map(each => each.cell(column)) else continue
        development = hypothesis.developments.first_where(each => each.language == language)
          else panic("it's untested")
        if predict_plainly(development, study, found.forms[index], spot) != cell {
          wrong.push((column, language))
          expect development.standing() is :unexplained and hypothesis.standing() is :unexplained
        }
      }
    }

    expect found.exceptions_by_row[index]
        .map(each => (each.exception.spot.column, each.language))
        .sorted()
      == wrong
  }
}

// Draws a list in which B's outcome for *k mostly goes by the next sound. A word may have two.
fn noisy_study(seed: u32) -> Study {
  var rng = random.new(seed)
  (outcomes, neighbors) = (["k", "k", "s", "s", "g", "-"], ["a", "i", "e", "u", "p", "l"])
  usual = neighbors.map(_ => outcomes[rng.below(outcomes.size)])
  rows = List.filled_by(4 + rng.below(12), _ => {
    var older = "", newer = ""
    for _ in 0..if rng.chance(0.2) { 2 } else { 1 } {
      next = rng.below(neighbors.size)
      outcome = if rng.chance(0.2) { outcomes[rng.below(outcomes.size)] } else { usual[next] }
      older.add("k{neighbors[next]}")
      newer.add("{outcome}{neighbors[next]}")
    }

    "{older} {if rng.chance(0.1) { "?" } else { newer[..] }}"
  })

  reconstructed_from_a(rows.map(row => row[..]))
}

// Holds each near miss against the commonest outcome, or against each of them in a tie. A word
// counts once for each place where it has the sound. Returns the kinds of near miss that it saw.
fn check_near_misses(study: Study) -> List<Text> {
  found = test_proposals(study, patterns.gather(study))
  var kinds = List<Text>()
  for hypothesis in found.hypotheses {
    for each in hypothesis.developments {
      account = each.verdict.account
      if each.verdict.is_explanation() or account.rules.is_empty() { continue }
      words = hypothesis.examples.filter_map(example => {
        spot = example.spot
        cell = (try study.rows[spot.row].words[each.language]).cell(spot.column)
        (cell, predict_plainly(each, study, found.forms[spot.row], spot) == cell)
      })

      counts = words.map(((cell, _)) => words.count(((other, _)) => other == cell))
      for index, (commonest, _) in words {
        if counts[index] != counts.max() { continue }
        expect words.count(((cell, is_right)) => cell != commonest and is_right) >= 2
        expect each.verdict.exceptions.size < words.count(((cell, _)) => cell != commonest)
        if words.has((commonest, false)) { kinds.push("fails on the commonest") }
        if account.otherwise != commonest { kinds.push("another elsewhere") }
      }

      kinds.push(account.rules.size.with_noun("rule", "rules"))
    }
  }

  kinds
}

test "a near miss removes two words that differ from the commonest, and leaves fewer exceptions" (
  seed: u32,
) {
  _ = check_near_misses(noisy_study(seed))
  _ = check_near_misses(changed_study(seed))
}

test "every kind of near miss is drawn, and each leaves fewer exceptions" {
  var seen = List<Text>()
  for seed in 0..500 { seen.extend(check_near_misses(noisy_study(u32(seed)))) }
  kinds = ["1 rule", "2 rules", "fails on the commonest", "another elsewhere"]
  expect kinds.filter(kind => not seen.has(kind)) == []
}

test "a word that has the sound twice counts twice toward a near miss" {
  found = tested(["kiki sisi", "ka ka", "ka ka", "ka ka", "ka ga"], ["ks k", "kk k", "kg k"])
  expect found.account("k", 1) == "unexplained: s before [i]; k elsewhere"
}

// A column of a reconstructed word, with what one language has there.
data Descent { form: List<Cell?>, column: Size, outcome: Cell }

// Anything at all, the neighbor on this side, and every class that it's in.
fn plain_contexts(descent: Descent, step: Int) -> List<Context> {
  symbol = nearest(descent.form, descent.column, step) else return [:anything]
  [Context.anything, Context.one_of([if symbol == "#" { :edge } else { :sound(symbol) }])]
    + Class.all.filter(class => class.letters.contains(symbol)).map(class => Context.class(class))
}

// Whether some condition with no list picks out just the words with the sample's outcome.
fn is_picked_out(sample: Descent, all: [Descent]) -> Bool {
  is_lone = all.count(each => each.outcome == sample.outcome) < 2
  plain_contexts(sample, -1).any(previous => plain_contexts(sample, 1).any(next => {
    (previous is :anything or next is :anything or not is_lone) and all.all(each => {
      fits_plainly(previous, each.form, each.column, -1) is some(after)
        and fits_plainly(next, each.form, each.column, 1) is some(before)
        and (after and before) == (each.outcome == sample.outcome)
    })
  }))
}

// A plain model, which tries the outcomes in every order.
fn is_explained_by_ancestor(all: [Descent]) -> Bool {
  samples = Map.of(all, each => (each.outcome, each)).values()
  samples.size == 1 or samples.any(sample => {
    is_picked_out(sample, all)
      and is_explained_by_ancestor(all.filter(each => each.outcome != sample.outcome))
  })
}

// Draws a list in which B's outcome for *k goes by up to two conditions in A's word. The neighbors
// in B and C often change along with it, so that their words seem to explain it too.
fn misleading_study(seed: u32) -> Study {
  var rng = random.new(seed)
  (neighbors, sides) = ("aiunt-", ["aiunt-", "aiunt-", "aiu", "aiu", "nt", "iu", "a", "-", "an"])
  outcomes = rng.sample(["k", "s", "g"], 2 + rng.below(2))
  conditions = outcomes[1..].map(_ => (sides[rng.below(sides.size)], sides[rng.below(sides.size)]))
  tendency = [0.0, 0.9, 1.0][rng.below(3)]
  rows = List.filled_by(4 + rng.below(10), _ => {
    (previous, next) = (neighbors[rng.below(6)], neighbors[rng.below(6)])
    rule = conditions.find_where(((after, before)) => after.has(previous) and before.has(next))
    index = rule else conditions.size
    sisters = [outcomes[index], "k"].map(outcome => {
      if rng.chance(0.04) { return "?" }
      changed = if rng.chance(tendency) { "eol"[index] } else { previous }
      "{Char(changed)}{outcome}{Char(next)}"
    })

    "{Char(previous)}k{Char(next)} {sisters.join(" ")}"
  })

  // A few patterns are left with no ancestor.
  var study = reconstructed_from_a(rows.map(row => row[..]))
  for pattern in patterns.gather(study).all {
    if not rng.chance(0.97) { study.propose(pattern.reflexes, none) }
  }

  study
}

// Returns the kinds of explanation in the ancestor that it saw.
fn check_ancestor_comes_first(study: Study) -> List<Text> {
  found = test_proposals(study, patterns.gather(study))
  var kinds = List<Text>()
  for hypothesis in found.hypotheses {
    for each in hypothesis.developments {
      descents = hypothesis.examples.filter_map(example => Descent {
        form: found.forms[example.spot.row],
        column: example.spot.column,
        outcome: try example.reflexes[each.language],
      })

      rules = each.verdict.account.rules
      is_shown = each.verdict.is_explanation()
        and rules.all(rule => rule.condition.witness is :ancestor and not rule.condition.is_list())
      expect is_shown == is_explained_by_ancestor(descents)
      if not is_shown { continue }
      kinds.push(rules.size.with_noun("rule", "rules"))
      if rules.any(rule => rule.condition.is_two_sided()) { kinds.push("both sides") }
      if rules.any(rule => rule.outcome == hypothesis.ancestor) { kinds.push("stayed the same") }
    }
  }

  kinds
}

test "if the reconstructed word explains every example with no list, no other word is used" (
  seed: u32,
) {
  _ = check_ancestor_comes_first(misleading_study(seed))
  _ = check_ancestor_comes_first(changed_study(seed))
  _ = check_ancestor_comes_first(with_asides(changed_study(seed), seed))
}

test "every kind of explanation in the ancestor is drawn, and each comes first" {
  var seen = List<Text>()
  for seed in 0..500 {
    seen.extend(check_ancestor_comes_first(misleading_study(u32(seed))))
  }

  kinds = ["1 rule", "2 rules", "both sides", "stayed the same"]
  expect kinds.filter(kind => not seen.has(kind)) == []
}

test "the ancestor doesn't come first if it needs a list, or has one example of both sides" {
  (rows, expected) = each(
    (["Xk is", "Yk is", "Xk is", "Zk ak", "Wk ak"], "explained: s after [i]; k elsewhere"),
    (["aka isa", "ak ak", "ka ka"], "tentative: s after [i]; k elsewhere"),
  )

  study = reconstructed_from_a(rows)
  expect test_proposals(study, patterns.gather(study)).account("k", 1) == expected
}
