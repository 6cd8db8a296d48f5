import ./helpers { Sketch, sketched_study, study_of }
import ./word { cell_text }

fn gathered(rows: [Str]) -> List<Text> {
  gather(study_of(rows)).all.map(pattern => {
    "{pattern.reflexes.map(reflex => cell_text(reflex)).join("")} {pattern.kind.name} {pattern.spots.size}"
  })
}

test "columns that recur make a regular pattern" {
  expect gathered(["pa fa", "pi fi", "ap af"]) == ["aa regular 2", "pf regular 3", "ii one_off 1"]
}

test "a pattern has to recur in another row, with words to compare" {
  expect gathered(["pp ff"]) == ["pf one_off 2"]
  expect gathered(["p f", "p ?"]) == ["pf one_off 2"]
}

test "a missing word is not a lost sound" {
  expect gathered(["ha -a ha", "a ? a"]) == ["aaa regular 2", "h-h one_off 1"]
  expect gathered(["h ? h", "h ? h"]) == ["h?h regular 2"]
}

test "a column with a missing word joins the only pattern that it fits" {
  expect gathered(["p f p", "p ? p"]) == ["pfp regular 2"]
  expect gathered(["p f ?", "p ? b"]) == ["pfb regular 2"]
  expect gathered(["p f ? ?", "? ? k g"]) == ["??kg one_off 1", "pf?? one_off 1"]
}

test "a column that fits several patterns joins none" {
  rows = ["p ? p", "p f p", "p f p", "p p p"]
  expect gathered(rows) == ["pfp regular 2", "ppp one_off 1", "p?p unsure 1"]
  found = gather(study_of(rows))
  expect found.all[2].fits == [0, 1]
  expect found.first_one_off(each(0, 1)) is none and found.first_one_off(3) == 0
}

expect gathered(["-a -a ?"]) == ["aa? one_off 1"]

test "each column with a sound is in one pattern, and agrees with it" (
  first: Sketch,
  rest: List<Sketch>,
) {
  list = sketched_study(first, rest)
  found = gather(list)
  for index, row in list.rows {
    for column in 0..row.width() {
      spot = Spot { row: index, column }
      has_sound = row.words.any(entry => entry is some(word) and word.cell(column) is :sound(_))
      expect found.all.sum(pattern => pattern.spots.count(other => other == spot))
        == if has_sound { 1 } else { 0 }
      expect (found.position(spot) is some(position) and found.all[position].spots.has(spot))
        == has_sound
    }
  }

  for pattern in found.all {
    expect found.all.count(other => other.reflexes == pattern.reflexes) == 1
    for language, reflex in pattern.reflexes {
      // A pattern shows just what the words that exist have, so it has no gap for a missing one.
      attested = pattern.spots.filter_map(spot => {
        list.rows[spot.row].words[language].map(word => word.cell(spot.column))
      })

      expect attested.all(cell => cell == reflex) and attested.is_empty() == (reflex is none)
    }
  }
}
