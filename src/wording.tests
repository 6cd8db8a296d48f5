import random { Rng }
import ./columns { Spot }
import ./phonetics { Class }
import ./reader { NamedWords, predicted_by }
import ./surroundings { around }
import ./verdict { Example, Rule, Witness }

const languages: List<Text> = ["Old", "New"]

// Words a condition that explains language New.
fn worded(previous: Context, next: Context, witness: Witness = :language(1)) -> Text {
  condition_text(Condition { witness, previous, next }, 1, languages)
}

// Each character is one choice, and # is the edge of the word.
fn one_of(choices: Str) -> Context {
  :one_of(choices.chars.map(char => if char == '#' { Neighbor.edge } else { :sound("{char}") }))
}

test "each side of a condition is worded as that side" {
  expect worded(:anything, one_of("i")) == "before [i]"
  expect worded(one_of("i"), :anything) == "after [i]"
  expect worded(:class(:nasal), :class(:front)) == "after a nasal and before a front vowel"
  expect worded(one_of("#"), one_of("a")) == "at the start of a word and before [a]"
  expect worded(one_of("a"), one_of("#")) == "after [a] and at the end of a word"
  expect worded(:class(:vowel), :class(:vowel)) == "between vowels"
}

test "a list names all of its sounds, and the edge of the word" {
  expect worded(:anything, one_of("uXa")) == "before [X] or [a] or [u]"
  expect worded(:anything, one_of("a#k")) == "before [a] or [k] or at the end of a word"
  expect worded(one_of("#a"), :anything) == "after [a] or at the start of a word"
}

test "a condition says whose word it's in, unless that's the language's own" {
  expect worded(:anything, one_of("i"), :language(0)) == "before [i] in Old"
  expect worded(:anything, one_of("i"), :ancestor) == "before [i] in the ancestor"
}

const sounds: List<Text> = ["a", "i", "k", "n", "X"]

fn draw_context(edit rng: Rng) -> Context {
  match rng.below(4) {
    0 => :anything
    1 => :class(:vowel)
    2 => :class(Class.all[rng.below(Class.all.size)])
    else => one_of(rng.sample(sounds + ["#"], 1 + rng.below(3)).join(""))
  }
}

fn draw_account(edit rng: Rng) -> Account {
  witnesses: List<Witness> = [:ancestor, :language(0), :language(1)]
  outcomes: List<Cell> = [:sound("s"), :gap, :sound("g")]
  rules = outcomes.first_items(rng.below(4)).map(outcome => Rule {
    outcome,
    condition: Condition {
      witness: witnesses[rng.below(3)],
      previous: draw_context(edit rng),
      next: draw_context(edit rng),
    },
  })

  Account { rules, otherwise: :sound("k") }
}

fn draw_line(edit rng: Rng, width: Size) -> List<Cell?> {
  cells: List<Cell?> = sounds.map(sound => some(Cell.sound(sound))) + [some(Cell.gap), none]
  List.filled_by(width, _ => cells[rng.below(cells.size)])
}

test "a student who follows the sentence predicts just what the account does" (seed: u32) {
  var rng = random.new(seed)
  account = draw_account(edit rng)
  sentence = account_text(account, 1, languages)
  for _ in 0..30 {
    width = 1 + rng.below(4)
    (ancestor, sister, own) =
      (draw_line(edit rng, width), draw_line(edit rng, width), draw_line(edit rng, width))
    column = rng.below(width)
    example = Example {
      spot: Spot { row: 0, column },
      reflexes: [sister[column], own[column]],
      ancestral: around(ancestor, column),
      attested: [around(sister, column), around(own, column)],
    }

    words: NamedWords = Map.of_pairs([("the ancestor", ancestor), ("Old", sister), ("", own)])
    expect predicted_by(sentence, words, column)
      == account.predict(example).map(cell => cell.as_sound() else "∅")
  }
}
