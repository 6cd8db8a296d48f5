import ./findings
import ./patterns

// The family's list as a student would have it after aligning and reconstructing all of it rightly.
fn solved(invented: Family) -> findings.Findings {
  var study = Study.new(invented.languages.map(language => language.name), invented.rows)
  gathered = patterns.gather(study)
  for pattern in gathered.all {
    spot = pattern.spots[0]
    study.propose(pattern.reflexes, :sound(invented.ancestors[spot.row][spot.column]))
  }

  findings.test_proposals(study, gathered)
}

test "the right answer leaves no exception, once the loan is taken out" {
  var invented = family(FamilyNumber(each(1..=60)))
  invented.rows[invented.loan.row].words[invented.loan.borrower] = none
  found = solved(invented)
  expect found.exceptions_by_row.all(row => row.is_empty())
  expect found.hypotheses.any(hypothesis => hypothesis.standing() is :explained)
}

test "a puzzle starts with no gaps, and has missing words" {
  study = family(FamilyNumber(each(0, 7, 4_294_967_295))).puzzle()
  expect study.rows.size == 48 and not study.rows.any(row => row.has_gaps())
  expect study.rows.any(row => row.word_count_in(0) == 3)
}

test "a number always gives the same family" {
  invented = family(7)
  expect invented.languages.map(language => language.name).join(" ") == "Belmi Orlo Tavrin Velk"
  expect invented.ancestors.last_items(2).map(sounds => sounds.join("")).join(" ") == "tapowan tupu"
}
