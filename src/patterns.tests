import ./helpers {
  Sketch, changed_study, counted_cell, sketched_study, sparse_study, study_of, with_asides,
}
import ./study { Place }
import ./word { cell_text }

fn gathered(rows: [Str]) -> List<Text> {
  gather(study_of(rows)).all.map(pattern => {
    "{pattern.reflexes.map(reflex => cell_text(reflex)).join("")} {pattern.kind.name} {pattern.spots.size}"
  })
}

test "columns that recur make a regular pattern" {
  expect gathered(["pa fa", "pi fi", "ap af"]) == ["aa regular 2", "pf regular 3", "ii one_off 1"]
}

test "a pattern has to recur in another row, with words to compare" {
  expect gathered(["pp ff"]) == ["pf one_off 2"]
  expect gathered(["p f", "p ?"]) == ["pf one_off 2"]
}

test "a missing word is not a lost sound" {
  expect gathered(["ha -a ha", "a ? a"]) == ["aaa regular 2", "h-h one_off 1"]
  expect gathered(["h ? h", "h ? h"]) == ["h?h regular 2"]
}

test "a column with a missing word joins the only pattern that it fits" {
  expect gathered(["p f p", "p ? p"]) == ["pfp regular 2"]
  expect gathered(["p f ?", "p ? b"]) == ["pfb regular 2"]
  expect gathered(["p f ? ?", "? ? k g"]) == ["??kg one_off 1", "pf?? one_off 1"]
}

test "a column that fits several patterns joins none" {
  rows = ["p ? p", "p f p", "p f p", "p p p"]
  expect gathered(rows) == ["pfp regular 2", "ppp one_off 1", "p?p unsure 1"]
  found = gather(study_of(rows))
  expect found.all[2].fits == [0, 1]
  expect found.first_one_off(each(0, 1)) is none and found.first_one_off(3) == 0
}

expect gathered(["-a -a ?"]) == ["aa? one_off 1"]

test "each column with a sound is in one pattern, and agrees with it" (
  first: Sketch,
  rest: List<Sketch>,
) {
  expect_each_column_counted(sketched_study(first, rest))
}

fn expect_each_column_counted(study: Study) {
  found = gather(study)
  for index, row in study.rows {
    for column in 0..row.width() {
      spot = Spot { row: index, column }
      has_sound = row.words.any(entry => counted_cell(entry, column) is some(:sound(_)))
      expect found.all.sum(pattern => pattern.spots.count(other => other == spot))
        == if has_sound { 1 } else { 0 }
      expect (found.position(spot) is some(position) and found.all[position].spots.has(spot))
        == has_sound
    }
  }

  for pattern in found.all {
    expect found.all.count(other => other.reflexes == pattern.reflexes) == 1
    for language, reflex in pattern.reflexes {
      // A pattern shows just what the words that count have, so it has no gap for a missing one.
      attested = pattern.spots.filter_map(spot => {
        counted_cell(study.rows[spot.row].words[language], spot.column)
      })

      expect attested.all(cell => cell == reflex) and attested.is_empty() == (reflex is none)
    }
  }
}

// A plain model of the rule for missing words, which judges the patterns as the student sees them.
fn fits_plainly(a: [Cell?], b: [Cell?]) -> Bool {
  pairs = List
    .filled_by(a.size, language => (a[language], b[language]))
    .filter(((first, second)) => first is not none and second is not none)
  pairs.all(((first, second)) => first == second) and pairs.any(((first, _)) => first != :gap)
}

fn Patterns.fitted_by(self, column: [Cell?]) -> List<Size> {
  List.filled_by(@all.size, position => Size(position)).filter(position => {
    @all[position].kind is not :unsure and fits_plainly(@all[position].reflexes, column)
  })
}

fn Pattern.columns(self, study: Study) -> List<Reflexes> {
  @spots.map(spot => study.rows[spot.row].reflexes(spot.column))
}

// Whether shared sounds lead from any of the columns to all the others.
fn is_linked(columns: [Reflexes]) -> Bool {
  var reached: List<Reflexes> = [columns[0]]
  while columns.first_where(column => {
    not reached.has(column) and reached.any(other => fits_plainly(column, other))
  }) is some(next) {
    reached.push(next)
  }

  columns.all(column => reached.has(column))
}

// Whether joining the pattern at `home` would leave another pattern's column fitting two, or any
// column fitting none.
fn Patterns.would_upset(self, study: Study, column: [Cell?], home: Size) -> Bool {
  var joined = copy self
  for language, reflex in column {
    if reflex is not none { joined.all[home].reflexes[language] = reflex }
  }

  @all.any(pattern => pattern.columns(study).any(other => {
    count = joined.fitted_by(other).size
    count == 0 or (count > 1 and pattern.kind is not :unsure)
  }))
}

// Returns whether a column was left apart, though it fits just one pattern.
fn expect_missing_word_rule(study: Study) -> Bool {
  found = gather(study)
  for position, pattern in found.all {
    columns = pattern.columns(study)
    if pattern.kind is :unsure {
      expect pattern.reflexes.has(none) and columns.all(column => column == pattern.reflexes)
      expect pattern.fits == found.fitted_by(pattern.reflexes)
      expect pattern.fits.size > 1 or found.would_upset(study, pattern.reflexes, pattern.fits[0])
    } else {
      expect is_linked(columns) and pattern.fits.is_empty()
      expect columns.all(column => found.fitted_by(column) == [position])
    }

    compared = pattern.spots
      .filter(spot => {
        study.rows[spot.row].words.count(entry => counted_cell(entry, spot.column) is not none) >= 2
      })
      .map(spot => spot.row)
    expect pattern.kind is :unsure or (pattern.kind is :regular) == (Set.of(compared).size >= 2)
  }

  found.all.any(pattern => pattern.kind is :unsure and pattern.fits.size < 2)
}

test "with many words missing, a column joins the one pattern that it fits, or else is unsure" (
  seed: u32,
) {
  study = sparse_study(seed)
  expect_each_column_counted(study)
  _ = expect_missing_word_rule(study)
}

test "a word counts as missing in the columns where it's set aside" (seed: u32, is_sparse: Bool) {
  study = with_asides(if is_sparse { sparse_study(seed) } else { changed_study(seed) }, seed)
  expect_each_column_counted(study)
  _ = expect_missing_word_rule(study)
}

test "a word isn't one to compare with in the columns of its affix" {
  var study = study_of(["pe fu", "pe fu"])
  for row in 0..2 { study.set_aside(:suffix, Place { row, column: 1 }) }
  expect gather(study).all.map(pattern => (pattern.reflexes[0], pattern.kind))
    == [(:sound("p"), :regular), (none, :one_off)]
}

test "it takes a rare tangle to leave apart a column that fits just one pattern" {
  seeds = List.filled_by(1000, seed => u32(seed))
  tangled = seeds.filter(seed => { expect_missing_word_rule(sparse_study(seed)) })

  expect tangled.size <= 2
}

test "an unsure column doesn't link two patterns that share no sound" {
  expect gathered(["p f ?", "p ? p", "p p ?", "? ? p"])
    == ["pf? one_off 1", "pp? one_off 1", "??p one_off 1", "p?p unsure 1"]
}

test "a column isn't unsure when it fits only one pattern" {
  expect gathered(["? f p", "p ? p", "f f ?", "p p ?"]) == ["ffp regular 2", "ppp regular 2"]
}

test "a column doesn't join a pattern while it fits another" {
  expect gathered(["p f f", "f ? f", "? f f", "f p ?", "? p p", "f ? ?"])
    == ["f?f one_off 2", "pff one_off 1", "?pp one_off 1", "?ff unsure 1", "fp? unsure 1"]
}

test "a ring of five columns, each fitting the two beside it, has no good arrangement" {
  rows = ["k p ? ? f ?", "k ? p ? ? f", "k f ? p ? ?", "k ? f ? p ?", "k ? ? f ? p"]
  expect expect_missing_word_rule(study_of(rows))
}

test "a column with all its words is never unsure, even if its first group is broken up" {
  rows = """
    ? f p ? f, ? ? p ? -a, ? p -a f f, p ? -a -a ?, ? p p p f, f f ? ? f, p f ? ? f, ? p p f ?,
    -a p -a f ?, p ? p -a f, f ? ? f p, p f f p f, ? ? -a f p, p f -a ? f, ? p -a ? ?, f p ? p p,
    -a ? ? p f, ? f f ? ?, f ? p ? ?, p f -a ? p, f ? -a f f
    """
  _ = expect_missing_word_rule(study_of(rows.split(',').map(row => row.trim())))
}
