// Tests the student's proposed ancestral sounds against every row.
import ./columns { Spot }
import ./patterns { Pattern, Patterns }
import ./search
import ./study { Aside, Study, is_aside_in, is_column_of }
import ./surroundings { around }
import ./verdict { Account, Example, Exception, Unclassed, Verdict, is_covered, is_in_doubt, judge }
import ./word { Cell }

// From the best to the worst. A tentative explanation fits every example, but may do so by chance,
// or only because of what wasn't tested.
pub type Standing = regular | explained | tentative | unexplained

// What became of an ancestral sound in one language.
pub data Development {
  language: Size,
  // The best account that was found. It isn't an explanation if it has exceptions.
  verdict: Verdict,
  // Other accounts that fit every example too, and that no symbol puts in doubt.
  alternatives: List<Verdict>,
  // The examples of any outcome that only one row has.
  lone_examples: List<Spot>,
  // The symbols that are in no class, but stand where the account names one.
  unclassed: List<Unclassed>,
  // Whether the language has a sound where the ancestor had none.
  adds_sound: Bool,
}

pub fn Development.standing(self) -> Standing {
  claim (result is :unexplained) == not @verdict.exceptions.is_empty()

  rules = @verdict.account.rules
  if not @verdict.is_explanation() { return :unexplained }
  if @adds_sound { return :tentative }
  if rules.is_empty() { return :regular }
  is_weak = not @lone_examples.is_empty()
    or not @unclassed.is_empty()
    or rules.any(rule => rule.condition.is_list())
  if is_weak { :tentative } else { :explained }
}

// The patterns that have been given one ancestral sound. A language that has none of their words
// has no development.
pub data Hypothesis {
  ancestor: Cell,
  patterns: List<Size>,
  examples: List<Example>,
  developments: List<Development>,
}

pub fn Hypothesis.standing(self) -> Standing {
  // A sound is never marked as fitting while some language has an exception to it.
  claim (result is :unexplained)
    == any each in @developments { not each.verdict.exceptions.is_empty() }

  // Nor is it marked better than any one language is.
  claim every each in @developments { Int(each.standing()) <= Int(result) }

  @developments.map(development => development.standing()).max_by(standing => Int(standing))
    else panic("some language has the sound")
}

pub fn Hypothesis.exception_count(self) -> Int {
  @developments.sum(development => development.verdict.exceptions.size)
}

pub data RowException { ancestor: Cell, language: Size, exception: Exception }

pub data Findings {
  // The ancestral sound of each pattern.
  ancestors: List<Cell?>,
  // Each row's reconstructed word, with none in the columns that have no proposal yet.
  forms: List<List<Cell?>>,
  hypotheses: List<Hypothesis>,
  exceptions_by_row: List<List<RowException>>,
  asides_by_row: List<List<Aside>>,
}

pub fn test_proposals(list: Study, gathered: Patterns) -> Findings {
  // A pattern's ancestor is the one that the student gave it, and so is that of each of its
  // columns.
  claim result.ancestors.size == gathered.all.size
  claim every position, pattern in gathered.all {
    if list.proposals.get(pattern.reflexes) is some(own) { result.ancestors[position] == own }
  }

  claim every position, pattern in gathered.all {
    result.ancestors[position] == ancestor_of(pattern, list, gathered)
  }

  claim every row, line in gathered.by_spot {
    every column, entry in line {
      result.forms[row][column]
        == if entry is some(position) { result.ancestors[position] } else { Cell.gap }
    }
  }

  // Every ancestor is tested, on all the patterns that have it and on no others.
  claim every entry in result.ancestors {
    entry is none or any hypothesis in result.hypotheses { hypothesis.ancestor == entry }
  }

  claim every hypothesis in result.hypotheses {
    has_patterns(hypothesis.patterns, hypothesis.ancestor, result.ancestors)
      and hypothesis
        == test_ancestor(hypothesis.ancestor, hypothesis.patterns, list, gathered, result.forms)
  }

  claim every hypothesis in result.hypotheses {
    every position in hypothesis.patterns {
      every spot in gathered.all[position].spots { has_example(hypothesis, spot, list) }
    }
  }

  // Each language's account is judged on all the examples, and its exceptions are listed.
  claim every hypothesis in result.hypotheses {
    every example in hypothesis.examples {
      every language, reflex in example.reflexes {
        reflex is none or any each in hypothesis.developments { each.language == language }
      }
    }
  }

  claim every hypothesis in result.hypotheses {
    every each in hypothesis.developments {
      each.verdict == judge(each.verdict.account, hypothesis.examples, each.language)
        and every example in hypothesis.examples {
          is_covered(example, each.verdict, each.language)
        }
    }
  }

  claim every hypothesis in result.hypotheses {
    every each in hypothesis.developments {
      every exception in each.verdict.exceptions {
        is_listed(result.exceptions_by_row, hypothesis.ancestor, each.language, exception)
      }
    }
  }

  // What's set aside counts for nothing, but it's listed under its row.
  claim every hypothesis in result.hypotheses { ignores_asides(hypothesis, list) }
  claim every index, row in list.rows { result.asides_by_row.get(index) == row.asides() }

  ancestors = gathered.all.map(pattern => ancestor_of(pattern, list, gathered))
  forms: List<List<Cell?>> = gathered.by_spot.map(columns => columns.map(entry => {
    if entry is some(position) { ancestors[position] } else { :gap }
  }))

  hypotheses = sharing_an_ancestor(ancestors)
    .map(entry => test_ancestor(entry.key, entry.value, list, gathered, forms))
  Findings {
    ancestors,
    forms,
    exceptions_by_row: exceptions_by_row(hypotheses, list.rows.size),
    asides_by_row: list.rows.map(row => row.asides()),
    hypotheses,
  }
}

// Whether the column at this spot is one of the examples, just as the table has it.
pub spec fn has_example(hypothesis: Hypothesis, spot: Spot, list: Study) -> Bool {
  spot.row < list.rows.size and any example in hypothesis.examples {
    example.spot == spot and is_column_of(example.reflexes, list.rows[spot.row].value, spot.column)
  }
}

spec fn counts_at(list: Study, spot: Spot, language: Int) -> Bool {
  spot.row < list.rows.size and not is_aside_in(list.rows[spot.row].value, language, spot.column)
}

// Whether no example has a sound or a gap that's set aside, and no exception does.
pub spec fn ignores_asides(hypothesis: Hypothesis, list: Study) -> Bool {
  (every example in hypothesis.examples {
    every language, reflex in example.reflexes {
      reflex is none or counts_at(list, example.spot, language)
    }
  })
    and every each in hypothesis.developments {
      every exception in each.verdict.exceptions { counts_at(list, exception.spot, each.language) }
    }
}

// Whether each exception is a word that the language has in one of the examples.
spec fn has_real_exceptions(development: Development, examples: [Example]) -> Bool {
  every exception in development.verdict.exceptions {
    any example in examples {
      example.spot == exception.spot and example.reflexes.get(development.language) is some(some(_))
    }
  }
}

// Whether these are the positions of all the patterns that have this ancestor, and of no others.
spec fn has_patterns(positions: [Size], ancestor: Cell, ancestors: [Cell?]) -> Bool {
  (every position, entry in ancestors {
    if entry == ancestor { positions.has(position) }
  })
    and every position in positions {
      position < ancestors.size and ancestors[position] == ancestor
    }
}

// Each ancestor, in alphabetical order, with the positions of its patterns.
fn sharing_an_ancestor(ancestors: [Cell?]) -> List<MapEntry<Cell, List<Size>>> {
  claim every entry in ancestors {
    entry is none or any shared in result { shared.key == entry }
  }

  claim every shared in result { has_patterns(shared.value, shared.key, ancestors) }

  var sharing = Map<Cell, List<Size>>()
  for position, entry in ancestors {
    invariant every done in 0..position {
      if ancestors[done] is some(ancestor) {
        sharing.get(ancestor) is some(positions) and positions.has(done)
      }
    }

    invariant every ancestor, positions in sharing {
      every done in positions { done < position and ancestors[done] == ancestor }
    }

    if entry is some(ancestor) { sharing.get_or_insert(ancestor, []).push(position) }
  }

  sharing.entry_list().sorted_by(entry => entry.key.as_sound() else "")
}

fn test_ancestor(
  ancestor: Cell,
  positions: [Size],
  list: Study,
  gathered: Patterns,
  forms: [List<Cell?>],
) -> Hypothesis {
  claim result.ancestor == ancestor and result.patterns == positions

  // The examples are all the columns of those patterns, as the table has them.
  claim every position in positions {
    every spot in gathered.all[position].spots { has_example(result, spot, list) }
  }

  claim every example in result.examples {
    (any position in positions { gathered.all[position].spots.has(example.spot) })
      and example == example_at(example.spot, list, forms[example.spot.row])
  }

  claim result.developments == developments(ancestor, result.examples, list.languages.size)
  claim every example in result.examples {
    every language, reflex in example.reflexes {
      reflex is none or any each in result.developments { each.language == language }
    }
  }

  claim every each in result.developments {
    each.verdict == judge(each.verdict.account, result.examples, each.language)
      and every example in result.examples { is_covered(example, each.verdict, each.language) }
  }

  claim ignores_asides(result, list)

  spots = positions
    .flat_map(position => gathered.all[position].spots)
    .sorted_by(spot => (spot.row, spot.column))
  examples = spots.map(spot => example_at(spot, list, forms[spot.row]))
  Hypothesis {
    ancestor,
    patterns: positions,
    developments: developments(ancestor, examples, list.languages.size),
    examples,
  }
}

// An unsure pattern needs no proposal of its own once all those that it could be have the same one.
fn ancestor_of(pattern: Pattern, list: Study, gathered: Patterns) -> Cell? {
  claim if list.proposals.get(pattern.reflexes) is some(own) { result == own }
  claim every ancestor: Cell {
    if not list.proposals.has(pattern.reflexes) {
      (result == ancestor)
        == (not pattern.fits.is_empty() and every other in pattern.fits {
          other < gathered.all.size and list.proposals.get(gathered.all[other].reflexes) == ancestor
        })
    }
  }

  if list.proposals.get(pattern.reflexes) is some(own) { return own }
  shared = try list.proposals.get(gathered.all[try pattern.fits.first()].reflexes)
  is_shared = pattern.fits.all(other => list.proposals.get(gathered.all[other].reflexes) == shared)
  if is_shared { shared } else { none }
}

// This takes the row's own words, and not its pattern, which may have a sound for a missing word.
fn example_at(spot: Spot, list: Study, form: [Cell?]) -> Example {
  claim every language, entry in list.rows[spot.row].words {
    (result.reflexes[language] is none)
      == (entry is none or is_aside_in(list.rows[spot.row].value, language, spot.column))
  }

  claim result.spot == spot
    and is_column_of(result.reflexes, list.rows[spot.row].value, spot.column)
  claim result.ancestral == around(form, spot.column)
  claim result.attested.size == list.rows[spot.row].words.size
  claim every language, neighbors in result.attested {
    neighbors == list.rows[spot.row].neighbors(language, spot.column)
  }

  row = list.rows[spot.row]
  Example {
    spot,
    reflexes: row.reflexes(spot.column),
    ancestral: around(form, spot.column),
    attested: List.filled_by(row.words.size, language => row.neighbors(language, spot.column)),
  }
}

fn developments(ancestor: Cell, examples: [Example], language_count: Size) -> List<Development> {
  // Every language that has any of the words is judged on all of them.
  claim every language in 0..language_count {
    every example in examples {
      example.reflexes.get(language) is not some(some(_))
        or any each in result { each.language == language }
    }
  }

  claim every each in result { each == develop(ancestor, examples, each.language) }
  claim every each in result {
    every example in examples { is_covered(example, each.verdict, each.language) }
  }

  claim every each in result { has_real_exceptions(each, examples) }

  var found = List<Development>()
  for language in 0..language_count {
    if examples.any(example => example.reflexes[language] is not none) {
      found.push(develop(ancestor, examples, language))
    }
  }

  found
}

// The student is shown this many other accounts at most, for each sound in each language.
const max_alternatives = 2

fn develop(ancestor: Cell, examples: [Example], language: Size) -> Development {
  // Whatever the search proposed, it has been judged against all the examples.
  claim result.language == language
  claim result.verdict == judge(result.verdict.account, examples, language)
  claim has_real_exceptions(result, examples)
  claim every example in examples { is_covered(example, result.verdict, language) }
  claim every other in result.alternatives {
    other.is_explanation() and other == judge(other.account, examples, language)
  }

  // The words that add nothing aren't among the examples, so adding a sound never earns a tick.
  claim if ancestor is :gap
      and any example in examples { example.reflexes[language] is some(:sound(_)) } {
    result.standing() is :tentative | :unexplained
  }

  // Nor does a class, if a word has a symbol there that may or may not belong to it.
  claim is_beyond_doubt(result.verdict.account, examples, language)
    or result.standing() is :tentative | :unexplained
  claim every other in result.alternatives { is_beyond_doubt(other.account, examples, language) }

  accounts = search.accounts(examples, language, ancestor)
  best = judge(accounts[0], examples, language)
  var alternatives = List<Verdict>()
  for account in accounts[1..] {
    invariant every kept in alternatives { is_beyond_doubt(kept.account, examples, language) }

    if alternatives.size == max_alternatives { break }
    other = judge(account, examples, language)
    if other.is_explanation() and unclassed_symbols(account, examples, language).is_empty() {
      alternatives.push(other)
    }
  }

  Development {
    language,
    unclassed: unclassed_symbols(best.account, examples, language),
    verdict: best,
    alternatives,
    lone_examples: lone_examples(examples, language),
    adds_sound: ancestor is :gap
      and examples.any(example => example.reflexes[language] is some(:sound(_))),
  }
}

// A row that the language has no word for isn't one of its examples.
spec fn is_beyond_doubt(account: Account, examples: [Example], language: Size) -> Bool {
  every example in examples {
    example.reflexes.get(language) is not some(some(_)) or not is_in_doubt(account, example)
  }
}

fn unclassed_symbols(account: Account, examples: [Example], language: Size) -> List<Unclassed> {
  claim if result.is_empty() { is_beyond_doubt(account, examples, language) }

  examples.flat_map(example => {
    if example.reflexes[language] is none { [] } else { account.unclassed_symbols(example) }
  })
}

fn lone_examples(examples: [Example], language: Size) -> List<Spot> {
  var by_outcome = Map<Cell, List<Spot>>()
  for example in examples {
    if example.reflexes[language] is some(outcome) {
      by_outcome.get_or_insert(outcome, []).push(example.spot)
    }
  }

  by_outcome.values()
    .filter(spots => spots.all(spot => spot.row == spots[0].row))
    .flat_map(spots => spots)
}

pub spec fn is_listed(
  rows: [List<RowException>],
  ancestor: Cell,
  language: Size,
  exception: Exception,
) -> Bool {
  exception.spot.row < rows.size and any each in rows[exception.spot.row] {
    each.ancestor == ancestor and each.language == language and each.exception == exception
  }
}

fn exceptions_by_row(hypotheses: [Hypothesis], row_count: Size) -> List<List<RowException>> {
  // Each exception is listed under the row that has its word.
  claim result.size == row_count
  claim every hypothesis in hypotheses {
    every development in hypothesis.developments {
      every exception in development.verdict.exceptions {
        is_listed(result, hypothesis.ancestor, development.language, exception)
      }
    }
  }

  var rows = List.filled(row_count, List<RowException>())
  for hypothesis in hypotheses {
    for development in hypothesis.developments {
      for exception in development.verdict.exceptions {
        rows[exception.spot.row].push(RowException {
          ancestor: hypothesis.ancestor,
          language: development.language,
          exception,
        })
      }
    }
  }

  rows
}
