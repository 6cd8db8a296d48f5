// Puts conditions and accounts into words.
import ./surroundings { Neighbor }
import ./verdict { Account, Condition, Context }
import ./word { Cell }

// Outside the grid, a dash is too easy to miss, so a gap is written as linguists write it.
pub fn sound_text(cell: Cell) -> Text { cell.as_sound() else "∅" }

// `language` is the one that's being explained, whose own word needs no mention.
pub fn condition_text(condition: Condition, language: Size, languages: [Text]) -> Text {
  place = match (condition.previous, condition.next) {
    (:anything, :anything) => "everywhere"
    (:anything, next) => before(next)
    (previous, :anything) => after(previous)
    (:class(:vowel), :class(:vowel)) => "between vowels"
    (previous, next) => "{after(previous)} and {before(next)}"
  }

  match condition.witness {
    :ancestor => "{place} in the ancestor"
    :language(witness) if witness == language => place
    :language(witness) => "{place} in {languages[witness]}"
  }
}

fn before(next: Context) -> Text { side_text(next, "before", "at the end of a word") }

fn after(previous: Context) -> Text { side_text(previous, "after", "at the start of a word") }

// Sounds are in brackets, so that "before [a]" isn't read as the start of "before a vowel".
fn side_text(context: Context, preposition: Str, at_edge: Str) -> Text {
  match context {
    :anything => "anywhere"
    :class(class) => "{preposition} {class.phrase}"
    :one_of([:edge]) => at_edge
    :one_of(choices) => {
      sounds =
        choices.filter(choice => choice is not :edge).map(choice => "[{choice.symbol()}]").sorted()
      "{preposition} {sounds.join(" or ")}"
        + if choices.has(Neighbor.edge) { " or {at_edge}" } else { "" }
    }
  }
}

pub fn account_text(account: Account, language: Size, languages: [Text]) -> Text {
  otherwise = sound_text(account.otherwise)
  if account.rules.is_empty() { return otherwise }
  rules = account.rules.map(rule => {
    "{sound_text(rule.outcome)} {condition_text(rule.condition, language, languages)}"
  })

  "{rules.join("; otherwise ")}; {otherwise} elsewhere"
}
