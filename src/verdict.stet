// Decides whether an account of an ancestral sound fits every example. Other code proposes
// accounts, but only this module can call one an explanation.
import ./columns { Spot }
import ./phonetics { Class, is_unclassed }
import ./study { Reflexes }
import ./surroundings { Neighbor, Surroundings }
import ./word { Cell, Sound }

// A column that's held to descend from the ancestral sound, with its surroundings in the
// reconstructed word and in each language.
pub data Example {
  spot: Spot,
  reflexes: Reflexes,
  ancestral: Surroundings,
  attested: List<Surroundings>,
}

// The word in which a neighbor is looked for.
pub type Witness = ancestor | language(Size)

pub fn Example.seen_by(self, witness: Witness) -> Surroundings {
  claim if witness is :ancestor { result == @ancestral }
  claim if witness is :language(language) { result == @attested[language] }

  match witness {
    :ancestor => @ancestral
    :language(language) => @attested[language]
  }
}

// What a neighbor has to be.
pub type Context = anything | class(Class) | one_of(List<Neighbor>)

pub fn Context.choice_count(self) -> Size {
  if self is :one_of(choices) { choices.size } else { 0 }
}

// Whether a neighbor is what the context asks for. The edge of the word is in no class.
spec fn is_met(context: Context, neighbor: Neighbor) -> Bool {
  context is :anything
    or (context is :one_of(choices) and any choice in choices { choice == neighbor })
    or (context is :class(class) and neighbor is :sound(sound) and class.has(sound))
}

// Returns none if it depends on a neighbor that isn't known.
pub fn Context.admits(self, neighbor: Neighbor) -> Bool? {
  match self {
    :anything => true
    _ if neighbor is :unknown => none
    :class(class) => neighbor is :sound(sound) and class.has(sound)
    :one_of(choices) => choices.has(neighbor)
  }
}

pub data Condition { witness: Witness, previous: Context = :anything, next: Context = :anything }

pub fn Condition.is_two_sided(self) -> Bool {
  @previous is not :anything and @next is not :anything
}

// Whether it names several sounds that have nothing in common but their effect.
pub fn Condition.is_list(self) -> Bool { @previous.choice_count() > 1 or @next.choice_count() > 1 }

pub fn Condition.holds(self, example: Example) -> Bool? {
  // A neighbor that isn't known counts neither for a condition nor against it.
  claim (result is none)
    == ((@previous is not :anything and example.seen_by(@witness).previous is :unknown)
      or (@next is not :anything and example.seen_by(@witness).next is :unknown))

  // Otherwise each side is held against its own neighbor, and both have to fit.
  claim if result is some(fits) {
    fits
      == (is_met(@previous, example.seen_by(@witness).previous)
        and is_met(@next, example.seen_by(@witness).next))
  }

  neighbors = example.seen_by(@witness)
  fits_previous = try @previous.admits(neighbors.previous)
  fits_next = try @next.admits(neighbors.next)
  fits_previous and fits_next
}

pub data Rule { outcome: Cell, condition: Condition }

// What became of a sound in one language. The first rule whose condition holds decides.
pub data Account { rules: List<Rule> = [], otherwise: Cell }

// Returns none if that turns on a neighbor that isn't known.
pub fn Account.predict(self, example: Example) -> Cell? {
  // A rule decides only once all those before it are known not to hold.
  claim every at, rule in @rules {
    if every earlier in 0..at { @rules[earlier].condition.holds(example) == false } {
      match rule.condition.holds(example) {
        some(true) => result == rule.outcome
        some(false) => true
        none => result is none
      }
    }
  }

  // "Elsewhere" is where every rule is known not to hold.
  claim if every rule in @rules { rule.condition.holds(example) == false } { result == @otherwise }

  position =
    @rules.find_where(rule => rule.condition.holds(example) != false) else return @otherwise
  rule = @rules[position]
  if rule.condition.holds(example) == true { rule.outcome } else { none }
}

// A symbol that's in no class, beside an example in the word of this witness.
pub data Unclassed { spot: Spot, witness: Witness, symbol: Sound }

// Whether a rule asks for a class on a side where this example has a symbol that's in none.
pub spec fn is_in_doubt(account: Account, example: Example) -> Bool {
  any rule in account.rules {
    (rule.condition.previous is :class(_)
        and example.seen_by(rule.condition.witness).previous is :sound(before)
        and is_unclassed(before))
      or (rule.condition.next is :class(_)
        and example.seen_by(rule.condition.witness).next is :sound(after)
        and is_unclassed(after))
  }
}

// Such a symbol is predicted as if it were outside the class, but it may well belong inside.
pub fn Account.unclassed_symbols(self, example: Example) -> List<Unclassed> {
  claim result.is_empty() == not is_in_doubt(self, example)

  var found = List<Unclassed>()
  for rule in @rules {
    Condition { witness, previous, next } = rule.condition
    neighbors = example.seen_by(witness)
    for (context, neighbor) in [(previous, neighbors.previous), (next, neighbors.next)] {
      if context is :class(_) and neighbor is :sound(symbol) and is_unclassed(symbol) {
        found.push_unique(Unclassed { spot: example.spot, witness, symbol })
      }
    }
  }

  found
}

pub data Exception { spot: Spot, found: Cell, expected: Cell? }

pub type Verdict { pub readonly account: Account, pub readonly exceptions: List<Exception> }

pub fn Verdict.is_explanation(self) -> Bool { @exceptions.is_empty() }

spec fn is_contrast(a: Example, b: Example, language: Size) -> Bool {
  a.ancestral == b.ancestral
    and a.attested == b.attested
    and a.reflexes[language] is some(first)
    and b.reflexes[language] is some(second)
    and first != second
}

// Whether the account predicts this example's word, or else lists it as an exception.
pub spec fn is_covered(example: Example, verdict: Verdict, language: Size) -> Bool {
  if example.reflexes.get(language) is some(some(found)) {
    verdict.account.predict(example) == found or any exception in verdict.exceptions {
      exception.spot == example.spot and exception.found == found
    }
  } else {
    true
  }
}

pub fn judge(account: Account, examples: [Example], language: Size) -> Verdict {
  claim result.account == account

  // It's an explanation exactly when it predicts every word that the language has.
  claim result.is_explanation() == every example in examples {
    example.reflexes[language] is none or account.predict(example) == example.reflexes[language]
  }

  // Every word that it gets wrong is listed.
  claim every example in examples {
    if example.reflexes[language] is some(found) and account.predict(example) != found {
      any exception in result.exceptions {
        exception.spot == example.spot and exception.found == found
      }
    }
  }

  claim every example in examples { is_covered(example, result, language) }

  // Nothing else is, so a missing word is never an exception.
  claim every exception in result.exceptions {
    exception.expected != exception.found and any example in examples {
      example.spot == exception.spot
        and example.reflexes[language] == exception.found
        and account.predict(example) == exception.expected
    }
  }

  // A student is never told that a difference is explained while two words show it in the very
  // same surroundings.
  claim every a in examples {
    every b in examples {
      if is_contrast(a, b, language) { not result.is_explanation() }
    }
  }

  exceptions = examples.filter_map(example => {
    found = try example.reflexes[language]
    expected = account.predict(example)
    if expected == found { none } else { Exception { spot: example.spot, found, expected } }
  })

  Verdict { account, exceptions }
}
