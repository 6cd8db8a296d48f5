// Works out all that the screens show from a study. Its claims go from the table to the findings.
import ./columns { Spot, label_at }
import ./findings { Findings }
import ./hypothesis { has_example, ignores_asides }
import ./patterns { Patterns }
import ./row_exceptions { RowException }
import ./study { Study, has_sound_in }
import ./word { Cell }

pub data Analysis { patterns: Frozen<Patterns>, findings: Frozen<Findings> }

spec fn lists_word(rows: [List<RowException>], spot: Spot, language: Size, found: Cell) -> Bool {
  spot.row < rows.size and any each in rows[spot.row] {
    each.language == language and each.exception.spot == spot and each.exception.found == found
  }
}

pub fn analyze(study: Study) -> Analysis {
  // Every ancestral sound that a row is shown with has been tested.
  claim every index, row in study.rows {
    every column: Size {
      if has_sound_in(row.value, column)
          and result.findings.forms[index][column] is some(ancestor) {
        any hypothesis in result.findings.hypotheses { hypothesis.ancestor == ancestor }
      }
    }
  }

  // No column that's shown with that sound is left out of its examples.
  claim every hypothesis in result.findings.hypotheses {
    every index, row in study.rows {
      every column: Size {
        if has_sound_in(row.value, column)
            and result.findings.forms[index][column] == hypothesis.ancestor {
          has_example(hypothesis, Spot { row: index, column }, study)
        }
      }
    }
  }

  // Each word of each example is predicted, or else it spoils the explanation and is listed.
  claim every hypothesis in result.findings.hypotheses {
    every example in hypothesis.examples {
      every language, reflex in example.reflexes {
        if reflex is some(found) {
          any development in hypothesis.developments {
            development.language == language
              and (development.verdict.account.predict(example) == found
                or (not development.verdict.is_explanation()
                  and lists_word(result.findings.exceptions_by_row, example.spot, language, found)))
          }
        }
      }
    }
  }

  // A word is never evidence or an exception where it's set aside.
  claim every hypothesis in result.findings.hypotheses { ignores_asides(hypothesis, study) }

  gathered = patterns.gather(study)
  tested = findings.test_proposals(study, gathered)
  prove every index, row in study.rows {
    every column: Size {
      if has_sound_in(row.value, column) {
        label_at(gathered.by_spot, index, column) is some(position)
          and position < gathered.all.size
          and gathered.all[position].spots.count_of(Spot { row: index, column }) == 1
          and gathered.all[position].spots.has(Spot { row: index, column })
          and tested.forms[index][column] == tested.ancestors[position]
      }
    }
  }

  prove every hypothesis in tested.hypotheses {
    every each in hypothesis.developments {
      every example in hypothesis.examples {
        if example.reflexes.get(each.language) is some(some(found))
            and each.verdict.account.predict(example) != found {
          (any exception in each.verdict.exceptions {
            exception.spot == example.spot and exception.found == found
          }) and lists_word(tested.exceptions_by_row, example.spot, each.language, found)
        }
      }
    }
  }

  Analysis { patterns: Frozen.of(gathered), findings: Frozen.of(tested) }
}
