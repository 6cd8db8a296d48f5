// These tests hold the findings on a list with things set aside against those on other lists.
import ./helpers { changed_study, counted_cell, sparse_study, study_of, with_asides }
import ./study { Place, Row }

// The list with each wholly set-aside word deleted.
fn without_whole_words(study: Study) -> Study {
  rows = study.rows.map(row => Row {
    meaning: row.meaning,
    words: row.words.map(entry => if entry?.asides.whole is none { entry } else { none }),
  })

  var deleted = Study.new(study.languages, rows)
  for reflexes, ancestor in study.proposals { deleted.propose(reflexes, ancestor) }
  deleted
}

test "a word that's wholly set aside gives the findings that a missing one does" (
  seed: u32,
  is_sparse: Bool,
) {
  study = with_asides(if is_sparse { sparse_study(seed) } else { changed_study(seed) }, seed)
  (aside, deleted) = (analyze(study), analyze(without_whole_words(study)))
  expect aside.patterns.all == deleted.patterns.all
  expect aside.findings.hypotheses == deleted.findings.hypotheses
  expect aside.findings.exceptions_by_row == deleted.findings.exceptions_by_row

  // A long word that's set aside still widens its row, but only by gaps.
  for row, form in aside.findings.forms {
    shorter = deleted.findings.forms[row]
    expect form[..shorter.size] == shorter and form[shorter.size..].all(cell => cell == :gap)
  }
}

test "what's set aside is never evidence or an exception, and tells nothing of its neighbors" (
  seed: u32,
) {
  study = with_asides(changed_study(seed), seed)
  found = analyze(study).findings
  for hypothesis in found.hypotheses {
    for example in hypothesis.examples {
      for language, entry in study.rows[example.spot.row].words {
        cell = counted_cell(entry, example.spot.column)
        expect example.reflexes[language] == cell
        expect (example.attested[language].text() == "?_?") == (cell is none)
      }
    }
  }

  for row, exceptions in found.exceptions_by_row {
    for each in exceptions {
      expect counted_cell(study.rows[row].words[each.language], each.exception.spot.column)
        == each.exception.found
    }
  }
}

test "an affix is a neighbor in its own word, but adds nothing to the reconstruction" {
  var study = study_of(["-ak tasi"])
  study.set_aside(:prefix, Place { language: 1 })
  study.set_aside(:suffix, Place { language: 1, column: 3 })
  study.propose([:sound("a"), :sound("a")], :sound("a"))
  study.propose([:sound("k"), :sound("s")], :sound("k"))
  found = analyze(study).findings
  expect found.forms[0] == [:gap, :sound("a"), :sound("k"), :gap]
  expect found.hypotheses.map(each => each.examples[0].attested[1].text()) == ["t_s", "a_i"]
}
