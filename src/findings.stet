// Tests the student's proposed ancestral sounds against every row.
import ./columns { Spot }
import ./patterns { Pattern, Patterns }
import ./search
import ./study { Study }
import ./surroundings { around }
import ./verdict { Example, Exception, Verdict, judge }
import ./word { Cell }

// From the best to the worst. A tentative explanation fits every example, but may do so by chance.
pub type Standing = regular | explained | tentative | unexplained

// What became of an ancestral sound in one language.
pub data Development {
  language: Size,
  // The best account that was found. It isn't an explanation if it has exceptions.
  verdict: Verdict,
  // Other accounts that fit every example too.
  alternatives: List<Verdict>,
  // The examples of any outcome that only one row has.
  lone_examples: List<Spot>,
}

pub fn Development.standing(self) -> Standing {
  claim (result is :unexplained) == not @verdict.exceptions.is_empty()

  rules = @verdict.account.rules
  if not @verdict.is_explanation() { return :unexplained }
  if rules.is_empty() { return :regular }
  is_weak = not @lone_examples.is_empty() or rules.any(rule => rule.condition.is_list())
  if is_weak { :tentative } else { :explained }
}

// The patterns that have been given one ancestral sound. A language that has none of their words
// has no development.
pub data Hypothesis {
  ancestor: Cell,
  patterns: List<Size>,
  examples: List<Example>,
  developments: List<Development>,
}

pub fn Hypothesis.standing(self) -> Standing {
  @developments.map(development => development.standing()).max_by(standing => Int(standing))
    else panic("some language has the sound")
}

pub fn Hypothesis.exception_count(self) -> Int {
  @developments.sum(development => development.verdict.exceptions.size)
}

pub data RowException { ancestor: Cell, language: Size, exception: Exception }

pub data Findings {
  // The ancestral sound of each pattern.
  ancestors: List<Cell?>,
  // Each row's reconstructed word, with none in the columns that have no proposal yet.
  forms: List<List<Cell?>>,
  hypotheses: List<Hypothesis>,
  exceptions_by_row: List<List<RowException>>,
}

pub fn test_proposals(list: Study, gathered: Patterns) -> Findings {
  ancestors = gathered.all.map(pattern => ancestor_of(pattern, list, gathered))
  forms: List<List<Cell?>> = gathered.by_spot.map(columns => columns.map(entry => {
    if entry is some(position) { ancestors[position] } else { :gap }
  }))

  var sharing = Map<Cell, List<Size>>()
  for position, entry in ancestors {
    if entry is some(ancestor) { sharing.get_or_insert(ancestor, []).push(position) }
  }

  var hypotheses = sharing.map((ancestor, positions) => {
    spots = positions
      .flat_map(position => gathered.all[position].spots)
      .sorted_by(spot => (spot.row, spot.column))
    examples = spots.map(spot => example_at(spot, list, forms[spot.row]))
    Hypothesis {
      ancestor,
      patterns: positions,
      developments: developments(ancestor, examples, list.languages.size),
      examples,
    }
  })

  hypotheses.sort_by(hypothesis => hypothesis.ancestor.as_sound() else "")
  Findings {
    ancestors,
    forms,
    exceptions_by_row: exceptions_by_row(hypotheses, list.rows.size),
    hypotheses,
  }
}

// An unsure pattern needs no proposal of its own once all those that it could be have the same one.
fn ancestor_of(pattern: Pattern, list: Study, gathered: Patterns) -> Cell? {
  if list.proposals.get(pattern.reflexes) is some(own) { return own }
  shared = try list.proposals.get(gathered.all[try pattern.fits.first()].reflexes)
  is_shared = pattern.fits.all(other => list.proposals.get(gathered.all[other].reflexes) == shared)
  if is_shared { shared } else { none }
}

// This takes the row's own words, and not its pattern, which may have a sound for a missing word.
fn example_at(spot: Spot, list: Study, form: [Cell?]) -> Example {
  claim every language, entry in list.rows[spot.row].words {
    (result.reflexes[language] is none) == (entry is none)
  }

  row = list.rows[spot.row]
  Example {
    spot,
    reflexes: row.reflexes(spot.column),
    ancestral: around(form, spot.column),
    attested: List.filled_by(row.words.size, language => around(row.line(language), spot.column)),
  }
}

fn developments(ancestor: Cell, examples: [Example], language_count: Size) -> List<Development> {
  var found = List<Development>()
  for language in 0..language_count {
    if examples.any(example => example.reflexes[language] is not none) {
      found.push(develop(ancestor, examples, language))
    }
  }

  found
}

// The student is shown this many accounts at most, for each sound in each language.
const max_accounts = 3

fn develop(ancestor: Cell, examples: [Example], language: Size) -> Development {
  // Whatever the search proposed, it has been judged against all the examples.
  claim result.language == language
  claim result.verdict == judge(result.verdict.account, examples, language)
  claim every other in result.alternatives {
    other.is_explanation() and other == judge(other.account, examples, language)
  }

  accounts = search.accounts(examples, language, ancestor).first_items(max_accounts)
  var verdicts = accounts.map(account => judge(account, examples, language))
  best = verdicts.find_min_by(each => each.exceptions.size) else panic("there's always an account")
  chosen = verdicts.remove(best)
  Development {
    language,
    verdict: chosen,
    alternatives: verdicts.filter(other => other.is_explanation()),
    lone_examples: lone_examples(examples, language),
  }
}

fn lone_examples(examples: [Example], language: Size) -> List<Spot> {
  var by_outcome = Map<Cell, List<Spot>>()
  for example in examples {
    if example.reflexes[language] is some(outcome) {
      by_outcome.get_or_insert(outcome, []).push(example.spot)
    }
  }

  by_outcome.values()
    .filter(spots => spots.all(spot => spot.row == spots[0].row))
    .flat_map(spots => spots)
}

fn exceptions_by_row(hypotheses: [Hypothesis], row_count: Size) -> List<List<RowException>> {
  var rows = List.filled(row_count, List<RowException>())
  for hypothesis in hypotheses {
    for development in hypothesis.developments {
      for exception in development.verdict.exceptions {
        rows[exception.spot.row].push(RowException {
          ancestor: hypothesis.ancestor,
          language: development.language,
          exception,
        })
      }
    }
  }

  rows
}
