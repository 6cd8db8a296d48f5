// An example with one language, which stands at the start of its word.
fn example(row: Size, reflex: Cell?, next: Neighbor) -> Example {
  neighbors = Surroundings { previous: :edge, next }
  Example {
    spot: Spot { row, column: 0 },
    reflexes: [reflex],
    ancestral: neighbors,
    attested: [neighbors],
  }
}

fn rule(outcome: Str, next: Context) -> Rule {
  Rule { outcome: :sound(outcome), condition: Condition { witness: :ancestor, next } }
}

fn exception_rows(rules: [Rule], examples: [Example]) -> List<Size> {
  verdict = judge(Account { rules: copy rules, otherwise: :sound("k") }, examples, 0)
  verdict.exceptions.map(exception => exception.spot.row)
}

test "a word is an exception if it changes outside the condition, or doesn't change inside it" {
  examples = [
    example(0, :sound("s"), :sound("i")),
    example(1, :sound("k"), :sound("a")),
    example(2, :sound("s"), :edge),
    example(3, :sound("k"), :sound("e")),
  ]

  expect exception_rows([rule("s", :class(:front))], examples) == [2, 3]
  expect exception_rows([rule("s", :one_of([:sound("i"), :edge]))], examples).is_empty()
}

test "a lost sound can be an exception, but a missing word can't" {
  expect exception_rows([], [example(0, none, :unknown), example(1, :gap, :edge)]) == [1]
}

test "an unknown neighbor supports neither side" {
  reflex: Cell = :sound(each("k", "s"))
  expect exception_rows([rule("s", :class(:front))], [example(0, reflex, :unknown)]) == [0]
}

test "the first rule that holds decides" {
  rules = [rule("s", :class(:front)), rule("g", :class(:vowel))]
  examples = [example(0, :sound("s"), :sound("i")), example(1, :sound("g"), :sound("a"))]
  expect exception_rows(rules, examples).is_empty()
  expect exception_rows(rules.reversed(), examples) == [0]
}
