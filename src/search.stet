// Looks for neighboring sounds that explain why a sound has several outcomes in one language. It
// only proposes accounts. Whether one fits every example is for verdict.judge to say.
import ./phonetics { classes_of }
import ./surroundings { Neighbor, Surroundings }
import ./verdict { Account, Condition, Context, Example, Rule, Witness }
import ./word { Cell }

// `outcomes` has each thing that the language has for the sound, the commonest first.
type Problem { examples: [Example], language: Size, ancestor: Cell, outcomes: List<Cell> }

// The examples that no rule has taken yet, by their positions.
type Remaining = List<Size>

// How many examples there are of each outcome.
type Tally = List<Int>

// A rule, with the number of remaining examples that it would get right and wrong, and the number
// that have its outcome but that it would leave.
data Candidate { rule: Rule, hits: Int, false_hits: Int, misses: Int }

fn Candidate.is_exact(self) -> Bool { @false_hits == 0 and @misses == 0 }

// How many more examples the rule would get right than wrong.
fn Candidate.gain(self) -> Int { @hits - @false_hits }

// An account that doesn't fit exactly, with the number of examples that it gets right.
data Guess { account: Account, hits: Int }

// Returns at least one account. This is the whole order in which they're shown:
//
// 1. The best that fits exactly by the reconstructed word alone, with no list. Another word may fit
//    by chance, however simple its condition.
// 2. The others that fit exactly, in any word, by the `rule_rank` of their last rules.
//
// If none fits exactly, there's only the closest account.
pub fn accounts(examples: [Example], language: Size, ancestor: Cell) -> List<Account> {
  require examples.any(example => example.reflexes[language] is not none)

  problem = Problem {
    examples,
    language,
    ancestor,
    outcomes: outcomes(examples, language, ancestor),
  }

  if problem.outcomes is [only] { return [Account { otherwise: only }] }

  exact = problem.exact_accounts(problem.witnesses())
  if exact.is_empty() { return [problem.closest_account()] }

  first = problem.ancestral_account() else return exact
  [first] + exact.filter(account => account != first)
}

// The reconstructed word is searched by itself, since a search of all the words may take an earlier
// rule from another.
fn Problem.ancestral_account(self) -> Account? {
  @exact_accounts([:ancestor])
    .first_where(account => not account.rules.any(rule => rule.condition.is_list()))
}

// Only this many of the commonest outcomes are tried as a guess's "elsewhere".
const max_guesses = 2

// The guess that gets the most examples right. In a tie, it's the one with the commoner
// "elsewhere".
fn Problem.closest_account(self) -> Account {
  guesses = @outcomes.first_items(max_guesses).map(otherwise => @guess(otherwise))
  closest = guesses.min_by(guess => -guess.hits) else panic("some word has an outcome")
  closest.account
}

// The order of single rules within one search, the lowest first. A rule should say where the sound
// changed, and not where it didn't, by the simplest condition in the most direct evidence.
fn Problem.rule_rank(self, rule: Rule) -> (Bool, Bool, Bool, Bool, Bool, Int) {
  condition = rule.condition
  (
    condition.is_list(),
    rule.outcome == @ancestor,
    @is_sister(condition.witness),
    condition.is_two_sided(),
    condition.witness is not :ancestor,
    if condition.is_two_sided() {
      breadth_rank(condition.previous) + breadth_rank(condition.next)
    } else {
      narrowness_rank(condition.previous) + narrowness_rank(condition.next)
    },
  )
}

// On one side, a single sound claims less than a class that happens to fit too.
fn narrowness_rank(context: Context) -> Int {
  if context is :class(class) { 1 + Int(class) } else { 0 }
}

// On both sides, "between vowels" is likelier than any pair of sounds.
fn breadth_rank(context: Context) -> Int {
  match context {
    :class(class) => Int(class)
    :one_of([:edge]) => 0
    else => phonetics.Class.all.size
  }
}

// The commonest comes first. In a tie, the one that's unchanged does.
pub fn outcomes(examples: [Example], language: Size, ancestor: Cell) -> List<Cell> {
  var counts = Map<Cell, Int>()
  for example in examples {
    if example.reflexes[language] is some(reflex) { counts.increment(reflex) }
  }

  counts.entry_list()
    .sorted_by(entry => (-entry.value, entry.key != ancestor))
    .map(entry => entry.key)
}

fn Problem.attested(self) -> Remaining {
  List
    .filled_by(@examples.size, index => Size(index))
    .filter(index => @examples[index].reflexes[@language] is not none)
}

fn Problem.outcome_at(self, index: Size) -> Cell {
  @examples[index].reflexes[@language] else panic("missing words were left out")
}

fn Problem.left_by(self, rule: Rule, remaining: Remaining) -> Remaining {
  remaining.filter(index => rule.condition.holds(@examples[index]) != true)
}

// Takes off one outcome at a time. That never makes another harder to separate, so there's no need
// to go back on a choice. The accounts differ only in their last rule.
fn Problem.exact_accounts(self, witnesses: [Witness]) -> List<Account> {
  var remaining = @attested(), rules = List<Rule>(), left = @outcomes
  loop {
    exact = @candidates(remaining, witnesses)
      .filter(candidate => candidate.is_exact())
      .map(candidate => candidate.rule)
    best = exact.first() else return []
    if left is [a, b] {
      return exact.map(rule => Account {
        rules: rules + [rule],
        otherwise: if rule.outcome == a { b } else { a },
      })
    }

    remaining = @left_by(best, remaining)
    left.retain(outcome => outcome != best.outcome)
    rules.push(best)
  }
}

// Adds the rule that gains the most, for as long as one is good enough. With no rule, the guess is
// that every word has the same outcome, and with any, it's a near miss.
fn Problem.guess(self, otherwise: Cell) -> Guess {
  var remaining = @attested(), rules = List<Rule>(), rule_hits = 0
  loop {
    otherwise_count = remaining.count(index => @outcome_at(index) == otherwise)
    useful = @candidates(remaining, @witnesses()).filter(candidate => {
      outcome = candidate.rule.outcome
      outcome != otherwise
        and not rules.any(rule => rule.outcome == outcome)
        and candidate.suits_near_miss(otherwise_count)
    })

    best = useful.min_by(candidate => -candidate.gain())
      else return Guess { account: Account { rules, otherwise }, hits: rule_hits + otherwise_count }
    remaining = @left_by(best.rule, remaining)
    rules.push(best.rule)
    rule_hits += best.hits
  }
}

// A near miss isn't built around one odd word, in a rule or as its "elsewhere".
const min_gain = 2
const min_left_elsewhere = 2

// A mistake is an example that a rule gets wrong, or that has its outcome and is left out.
const min_hits_per_mistake = 2

// `otherwise_count` is the number of remaining examples that have the outcome of "elsewhere".
fn Candidate.suits_near_miss(self, otherwise_count: Int) -> Bool {
  not @rule.condition.is_list()
    and @gain() >= min_gain
    and otherwise_count - @false_hits >= min_left_elsewhere
    and @hits >= min_hits_per_mistake * (@false_hits + @misses)
}

// Every rule that's worth trying, in the order of `rule_rank`.
fn Problem.candidates(self, remaining: Remaining, witnesses: [Witness]) -> List<Candidate> {
  var totals: Tally = List.filled(@outcomes.size, 0)
  positions =
    Map.of_pairs(List.filled_by(@outcomes.size, position => (@outcomes[position], position)))
  labeled = remaining.map(index => (index, positions[@outcome_at(index)]))
  for (_, outcome) in labeled { totals[outcome] += 1 }

  var found = List<Candidate>()
  for witness in witnesses {
    var seen = Map<Surroundings, Tally>()
    for (index, outcome) in labeled {
      seen.get_or_insert_by(
        @examples[index].seen_by(witness),
        () => List.filled(totals.size, 0),
      )[outcome] += 1
    }

    for condition, tally in tally_conditions(witness, seen, not @is_sister(witness)) {
      matched = tally.sum()
      for outcome, hits in tally {
        if hits * 2 <= matched or not @is_credible(condition, hits) { continue }
        rule = Rule { outcome: @outcomes[outcome], condition }
        found.push(Candidate {
          rule,
          hits,
          false_hits: matched - hits,
          misses: totals[outcome] - hits,
        })
      }
    }
  }

  found.sort_by(candidate => @rule_rank(candidate.rule))
  found
}

fn Problem.witnesses(self) -> List<Witness> {
  languages = List.filled_by(@examples[0].attested.size, language => Witness.language(language))
  [Witness.ancestor, Witness.language(@language)] + languages.filter(witness => @is_sister(witness))
}

fn Problem.is_sister(self, witness: Witness) -> Bool {
  witness is :language(language) and language != @language
}

// With so many conditions to choose from, some would fit any odd word by chance. So one example is
// enough only for the simplest, and a list of sounds needs more examples than it has sounds.
fn Problem.is_credible(self, condition: Condition, hits: Int) -> Bool {
  if condition.is_list() {
    return hits > condition.previous.choice_count() + condition.next.choice_count()
  }

  hits >= 2 or not (condition.is_two_sided() or @is_sister(condition.witness))
}

// Counts the outcomes under each condition that some example meets. A side is used only if it's
// known in every example.
fn tally_conditions(
  witness: Witness,
  seen: Map<Surroundings, Tally>,
  allows_both: Bool,
) -> Map<Condition, Tally> {
  knows_previous = seen.all((neighbors, _) => neighbors.previous is not :unknown)
  knows_next = seen.all((neighbors, _) => neighbors.next is not :unknown)
  previous_lists = lists(seen, neighbors => neighbors.previous)
  next_lists = lists(seen, neighbors => neighbors.next)

  var tallies = Map<Condition, Tally>()
  for neighbors, tally in seen {
    before = if knows_next { contexts(neighbors.next) } else { [] }
    after = if knows_previous { contexts(neighbors.previous) } else { [] }
    var met = before.map(next => Condition { witness, next })
      + after.map(previous => Condition { witness, previous })
    if allows_both {
      met.append(after.flat_map(previous => before.map(next => Condition {
        witness,
        previous,
        next,
      })))
    }

    if knows_next and next_lists.get(neighbors.next) is some(next) {
      met.push(Condition { witness, next })
    }

    if knows_previous and previous_lists.get(neighbors.previous) is some(previous) {
      met.push(Condition { witness, previous })
    }

    for condition in met {
      edit total = tallies.get_or_insert_by(condition, () => List.filled(tally.size, 0))
      for outcome, count in tally { total[outcome] += count }
    }
  }

  tallies
}

fn contexts(neighbor: Neighbor) -> List<Context> {
  classes = if neighbor is :sound(sound) { classes_of(sound) } else { [] }
  [Context.one_of([neighbor])] + classes.map(class => Context.class(class))
}

// For each neighbor that's only found with one outcome, the list of all that are only found with
// that outcome, if there are several.
fn lists(
  seen: Map<Surroundings, Tally>,
  side: fn(Surroundings) -> Neighbor,
) -> Map<Neighbor, Context> {
  var found_with = Map<Neighbor, Set<Size>>()
  for neighbors, tally in seen {
    edit found = found_with.get_or_insert(side(neighbors), Set())
    for outcome, count in tally {
      if count > 0 { found.add(outcome) }
    }
  }

  var by_outcome = Map<Size, List<Neighbor>>()
  for neighbor, found in found_with {
    if found.keys() is [outcome] { by_outcome.get_or_insert(outcome, []).push(neighbor) }
  }

  var by_neighbor = Map<Neighbor, Context>()
  for _, neighbors in by_outcome {
    if neighbors.size < 2 { continue }
    for neighbor in neighbors { by_neighbor[neighbor] = :one_of(neighbors) }
  }

  by_neighbor
}
