// Tests the student's proposed ancestral sounds against every row.
import ./ancestry { ancestor_of, has_patterns, sharing_an_ancestor }
import ./hypothesis { Hypothesis, has_example, ignores_asides, test_ancestor }
import ./patterns { Patterns }
import ./row_exceptions { RowException, exceptions_by_row, is_listed }
import ./study { Aside, Study }
import ./verdict { is_covered, judge }
import ./word { Cell }

pub data Findings {
  // The ancestral sound of each pattern.
  ancestors: List<Cell?>,
  // Each row's reconstructed word, with none in the columns that have no proposal yet.
  forms: List<List<Cell?>>,
  hypotheses: List<Hypothesis>,
  exceptions_by_row: List<List<RowException>>,
  asides_by_row: List<List<Aside>>,
}

pub fn test_proposals(study: Study, gathered: Patterns) -> Findings {
  // A pattern's ancestor is the one that the student gave it, and so is that of each of its
  // columns.
  claim result.ancestors.size == gathered.all.size
  claim every position, pattern in gathered.all {
    if study.proposals.get(pattern.reflexes) is some(own) { result.ancestors[position] == own }
  }

  claim every position, pattern in gathered.all {
    result.ancestors[position] == ancestor_of(pattern, study, gathered)
  }

  claim every row, line in gathered.by_spot {
    every column, entry in line {
      result.forms[row][column]
        == if entry is some(position) { result.ancestors[position] } else { Cell.gap }
    }
  }

  // Every ancestor is tested, on all the patterns that have it and on no others.
  claim every entry in result.ancestors {
    entry is none or any hypothesis in result.hypotheses { hypothesis.ancestor == entry }
  }

  claim every hypothesis in result.hypotheses {
    has_patterns(hypothesis.patterns, hypothesis.ancestor, result.ancestors)
      and hypothesis
        == test_ancestor(hypothesis.ancestor, hypothesis.patterns, study, gathered, result.forms)
  }

  claim every hypothesis in result.hypotheses {
    every position in hypothesis.patterns {
      every spot in gathered.all[position].spots { has_example(hypothesis, spot, study) }
    }
  }

  // Each language's account is judged on all the examples, and its exceptions are listed.
  claim every hypothesis in result.hypotheses {
    every example in hypothesis.examples {
      every language, reflex in example.reflexes {
        reflex is none or any each in hypothesis.developments { each.language == language }
      }
    }
  }

  claim every hypothesis in result.hypotheses {
    every each in hypothesis.developments {
      each.verdict == judge(each.verdict.account, hypothesis.examples, each.language)
        and every example in hypothesis.examples {
          is_covered(example, each.verdict, each.language)
        }
    }
  }

  claim every hypothesis in result.hypotheses {
    every each in hypothesis.developments {
      every exception in each.verdict.exceptions {
        is_listed(result.exceptions_by_row, hypothesis.ancestor, each.language, exception)
      }
    }
  }

  // What's set aside counts for nothing, but it's listed under its row.
  claim every hypothesis in result.hypotheses { ignores_asides(hypothesis, study) }
  claim every index, row in study.rows { result.asides_by_row.get(index) == row.asides() }

  ancestors = gathered.all.map(pattern => ancestor_of(pattern, study, gathered))
  forms: List<List<Cell?>> = gathered.by_spot.map(columns => columns.map(entry => {
    if entry is some(position) { ancestors[position] } else { :gap }
  }))

  hypotheses = sharing_an_ancestor(ancestors)
    .map(entry => test_ancestor(entry.key, entry.value, study, gathered, forms))
  Findings {
    ancestors,
    forms,
    exceptions_by_row: exceptions_by_row(hypotheses, study.rows.size),
    asides_by_row: study.rows.map(row => row.asides()),
    hypotheses,
  }
}
