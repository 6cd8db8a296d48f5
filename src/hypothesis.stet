// Gathers the examples of one ancestral sound, and has each language judged on them.
import ./columns { Spot }
import ./development { Development, Standing, developments }
import ./patterns { Patterns }
import ./study { Study, is_aside_in, is_column_of }
import ./surroundings { around }
import ./verdict { Example, is_covered, judge }
import ./word { Cell }

// The patterns that have been given one ancestral sound. A language that has none of their words
// has no development.
pub data Hypothesis {
  ancestor: Cell,
  patterns: List<Size>,
  examples: List<Example>,
  developments: List<Development>,
}

pub fn Hypothesis.standing(self) -> Standing {
  // A sound is never marked as fitting while some language has an exception to it.
  claim (result is :unexplained)
    == any each in @developments { not each.verdict.exceptions.is_empty() }

  // Nor is it marked better than any one language is.
  claim every each in @developments { Int(each.standing()) <= Int(result) }

  @developments.map(development => development.standing()).max_by(standing => Int(standing))
    else panic("some language has the sound")
}

// Whether the column at this spot is one of the examples, just as the table has it.
pub spec fn has_example(hypothesis: Hypothesis, spot: Spot, study: Study) -> Bool {
  spot.row < study.rows.size and any example in hypothesis.examples {
    example.spot == spot and is_column_of(example.reflexes, study.rows[spot.row].value, spot.column)
  }
}

spec fn counts_at(study: Study, spot: Spot, language: Int) -> Bool {
  spot.row < study.rows.size and not is_aside_in(study.rows[spot.row].value, language, spot.column)
}

// Whether no example has a sound or a gap that's set aside, and no exception does.
pub spec fn ignores_asides(hypothesis: Hypothesis, study: Study) -> Bool {
  (every example in hypothesis.examples {
    every language, reflex in example.reflexes {
      reflex is none or counts_at(study, example.spot, language)
    }
  })
    and every each in hypothesis.developments {
      every exception in each.verdict.exceptions { counts_at(study, exception.spot, each.language) }
    }
}

pub fn test_ancestor(
  ancestor: Cell,
  positions: [Size],
  study: Study,
  gathered: Patterns,
  forms: [List<Cell?>],
) -> Hypothesis {
  claim result.ancestor == ancestor and result.patterns == positions

  // The examples are all the columns of those patterns, as the table has them.
  claim every position in positions {
    every spot in gathered.all[position].spots { has_example(result, spot, study) }
  }

  claim every example in result.examples {
    (any position in positions { gathered.all[position].spots.has(example.spot) })
      and example == example_at(example.spot, study, forms[example.spot.row])
  }

  claim result.developments == developments(ancestor, result.examples, study.languages.size)
  claim every example in result.examples {
    every language, reflex in example.reflexes {
      reflex is none or any each in result.developments { each.language == language }
    }
  }

  claim every each in result.developments {
    each.verdict == judge(each.verdict.account, result.examples, each.language)
      and every example in result.examples { is_covered(example, each.verdict, each.language) }
  }

  claim ignores_asides(result, study)

  spots = positions
    .flat_map(position => gathered.all[position].spots)
    .sorted_by(spot => (spot.row, spot.column))
  examples = spots.map(spot => example_at(spot, study, forms[spot.row]))
  Hypothesis {
    ancestor,
    patterns: positions,
    developments: developments(ancestor, examples, study.languages.size),
    examples,
  }
}

// This takes the row's own words, and not its pattern, which may have a sound for a missing word.
fn example_at(spot: Spot, study: Study, form: [Cell?]) -> Example {
  claim every language, entry in study.rows[spot.row].words {
    (result.reflexes[language] is none)
      == (entry is none or is_aside_in(study.rows[spot.row].value, language, spot.column))
  }

  claim result.spot == spot
    and is_column_of(result.reflexes, study.rows[spot.row].value, spot.column)
  claim result.ancestral == around(form, spot.column)
  claim result.attested.size == study.rows[spot.row].words.size
  claim every language, neighbors in result.attested {
    neighbors == study.rows[spot.row].neighbors(language, spot.column)
  }

  row = study.rows[spot.row]
  Example {
    spot,
    reflexes: row.reflexes(spot.column),
    ancestral: around(form, spot.column),
    attested: List.filled_by(row.words.size, language => row.neighbors(language, spot.column)),
  }
}
