// Judges what became of an ancestral sound in each language.
import ./columns { Spot }
import ./search
import ./verdict { Account, Example, Unclassed, Verdict, is_covered, is_in_doubt, judge }
import ./word { Cell }

// From the best to the worst. A tentative explanation fits every example, but has a doubt.
pub type Standing = regular | explained | tentative | unexplained

// Why an explanation may fit by chance, or only because of what wasn't tested.
pub type Doubt =
  // The language has a sound where the ancestor had none.
  | added_sound
  // The examples of any outcome that only one row has.
  | lone_examples(List<Spot>)
  // A condition lists sounds that make no class.
  | listed_sounds
  // The symbols that are in no class, but stand where the account names one.
  | unclassed(List<Unclassed>)

// What became of an ancestral sound in one language.
pub data Development {
  language: Size,
  // The best account that was found. It isn't an explanation if it has exceptions.
  verdict: Verdict,
  // Other accounts that fit every example too, and that no symbol puts in doubt.
  alternatives: List<Verdict>,
  // An account that isn't an explanation has none.
  doubts: List<Doubt>,
}

pub fn Development.standing(self) -> Standing {
  claim (result is :unexplained) == not @verdict.exceptions.is_empty()

  if not @verdict.is_explanation() { return :unexplained }
  if not @doubts.is_empty() { return :tentative }
  if @verdict.account.rules.is_empty() { :regular } else { :explained }
}

// Whether each exception is a word that the language has in one of the examples.
spec fn has_real_exceptions(development: Development, examples: [Example]) -> Bool {
  every exception in development.verdict.exceptions {
    any example in examples {
      example.spot == exception.spot and example.reflexes.get(development.language) is some(some(_))
    }
  }
}

pub fn developments(
  ancestor: Cell,
  examples: [Example],
  language_count: Size,
) -> List<Development> {
  // Every language that has any of the words is judged on all of them.
  claim every language in 0..language_count {
    every example in examples {
      example.reflexes.get(language) is not some(some(_))
        or any each in result { each.language == language }
    }
  }

  claim every each in result { each == develop(ancestor, examples, each.language) }
  claim every each in result {
    every example in examples { is_covered(example, each.verdict, each.language) }
  }

  claim every each in result { has_real_exceptions(each, examples) }

  var found = List<Development>()
  for language in 0..language_count {
    if examples.any(example => example.reflexes[language] is not none) {
      found.push(develop(ancestor, examples, language))
    }
  }

  found
}

// The student is shown this many other accounts at most, for each sound in each language.
const max_alternatives = 2

fn develop(ancestor: Cell, examples: [Example], language: Size) -> Development {
  // Whatever the search proposed, it has been judged against all the examples.
  claim result.language == language
  claim result.verdict == judge(result.verdict.account, examples, language)
  claim has_real_exceptions(result, examples)
  claim every example in examples { is_covered(example, result.verdict, language) }
  claim every other in result.alternatives {
    other.is_explanation() and other == judge(other.account, examples, language)
  }

  // The words that add nothing aren't among the examples, so adding a sound never earns a tick.
  claim if ancestor is :gap
      and any example in examples { example.reflexes[language] is some(:sound(_)) } {
    result.standing() is :tentative | :unexplained
  }

  // Nor does a class, if a word has a symbol there that may or may not belong to it.
  claim is_beyond_doubt(result.verdict.account, examples, language)
    or result.standing() is :tentative | :unexplained
  claim every other in result.alternatives { is_beyond_doubt(other.account, examples, language) }

  accounts = search.accounts(examples, language, ancestor)
  best = judge(accounts[0], examples, language)
  var alternatives = List<Verdict>()
  for account in accounts[1..] {
    invariant every kept in alternatives { is_beyond_doubt(kept.account, examples, language) }

    if alternatives.size == max_alternatives { break }
    other = judge(account, examples, language)
    if other.is_explanation() and unclassed_symbols(account, examples, language).is_empty() {
      alternatives.push(other)
    }
  }

  doubts = if best.is_explanation() {
    doubts_about(best.account, ancestor, examples, language)
  } else {
    []
  }

  Development { language, verdict: best, alternatives, doubts }
}

// This alone decides whether an explanation is tentative. The report gives the doubts in this
// order.
fn doubts_about(
  account: Account,
  ancestor: Cell,
  examples: [Example],
  language: Size,
) -> List<Doubt> {
  claim if ancestor is :gap
      and any example in examples { example.reflexes.get(language) is some(some(:sound(_))) } {
    not result.is_empty()
  }

  claim if result.is_empty() { is_beyond_doubt(account, examples, language) }

  var doubts = List<Doubt>()
  if ancestor is :gap and examples.any(example => example.reflexes[language] is some(:sound(_))) {
    doubts.push(:added_sound)
  }

  // The other doubts are about conditions.
  if account.rules.is_empty() { return doubts }

  // Each of these two says that it may be chance, so one is enough.
  lone = lone_examples(examples, language)
  if not lone.is_empty() {
    doubts.push(:lone_examples(lone))
  } else if account.rules.any(rule => rule.condition.is_list()) {
    doubts.push(:listed_sounds)
  }

  unclassed = unclassed_symbols(account, examples, language)
  if not unclassed.is_empty() { doubts.push(:unclassed(unclassed)) }
  doubts
}

// A row that the language has no word for isn't one of its examples.
spec fn is_beyond_doubt(account: Account, examples: [Example], language: Size) -> Bool {
  every example in examples {
    example.reflexes.get(language) is not some(some(_)) or not is_in_doubt(account, example)
  }
}

fn unclassed_symbols(account: Account, examples: [Example], language: Size) -> List<Unclassed> {
  claim if result.is_empty() { is_beyond_doubt(account, examples, language) }

  examples.flat_map(example => {
    if example.reflexes[language] is none { [] } else { account.unclassed_symbols(example) }
  })
}

fn lone_examples(examples: [Example], language: Size) -> List<Spot> {
  var by_outcome = Map<Cell, List<Spot>>()
  for example in examples {
    if example.reflexes[language] is some(outcome) {
      by_outcome.get_or_insert(outcome, []).push(example.spot)
    }
  }

  by_outcome.values()
    .filter(spots => spots.all(spot => spot.row == spots[0].row))
    .flat_map(spots => spots)
}
