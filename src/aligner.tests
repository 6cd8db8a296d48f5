import ./helpers { Sketch, counted_cell, plain_reason, sketched_study, study_of, with_asides }
import ./study { Place, Study }
import ./word { Cell, Reason, cell_text }

// Each of `asides` is a reason, a language and a column.
fn aligned(words: Str, asides: [(Reason, Size, Size)] = []) -> Text {
  var study = study_of([words])
  for (reason, language, column) in asides { study.set_aside(reason, Place { language, column }) }
  study.set_gaps(0, suggest(study.rows[0].value))
  row = study.rows[0]
  List
    .filled_by(row.words.size, language => row.line(language).map(cell => cell_text(cell)).join(""))
    .join(" ")
}

expect aligned("hapi afi ? ap") == "hapi -afi ???? -ap-"
expect aligned("kɔrpo kwerpo kɔr") == "k-ɔrpo kwerpo k-ɔr--"
expect aligned("kolore kor") == "kolore ko--r-"
expect aligned("stare estar") == "-stare estar-"
expect aligned("p--a -fa") == "pa fa"

test "a suggestion keeps the words, and leaves no column empty" (sketch: Sketch) {
  before = sketched_study(sketch, [])
  var after = copy before
  after.set_gaps(0, suggest(before.rows[0].value))
  row = after.rows[0]
  expect row.words.map(entry => entry?.sounds())
    == before.rows[0].words.map(entry => entry?.sounds())
  for column in 0..row.width() {
    expect row.reflexes(column).any(cell => cell is some(:sound(_)))
  }
}

test "an affix attracts no sound, and goes right beside its stem" {
  expect aligned("tali tatali", [(:prefix, 1, 1)]) == "--tali tatali"
  expect aligned("palo pa--lo", [(:suffix, 1, 4)]) == "palo palo"
  expect aligned("pato pato", [(:suffix, 1, 2), (:prefix, 0, 1)]) == "pato-- --pato"
  expect aligned("stali u--ali kotali", [(:prefix, 1, 0), (:prefix, 2, 1)])
    == "-stali --uali kotali"
}

test "a word that's wholly set aside is left as it is, and moves no other" {
  expect aligned("ali -ta-tali li", [(:prefix, 1, 2), (:loan, 1, 0)])
    == "ali----- -ta-tali -li-----"
}

// Each column that has a sound which counts, with a gap for a word that doesn't count there.
fn counted_columns(row: Row) -> List<List<Cell>> {
  List
    .filled_by(row.width(), column => row.words.map(entry => counted_cell(entry, column) else :gap))
    .filter(cells => cells.any(cell => cell is not :gap))
}

fn suggested(take study: Study) -> Row {
  study.set_gaps(0, suggest(study.rows[0].value))
  study.rows[0].value
}

test "a suggestion lines up the stems as it would with nothing else there" (
  sketch: Sketch,
  seed: u32,
) {
  study = with_asides(sketched_study(sketch, []), seed)
  (before, after) = (study.rows[0].value, suggested(study))
  stems = before.words.map(entry => {
    Word.from_cells(List.filled_by(before.width(), column => counted_cell(entry, column) else :gap))
  })

  expect counted_columns(after)
    == counted_columns(suggested(Study.new(study.languages, [Row { meaning: "1", words: stems }])))
  for language, entry in after.words {
    found = entry else continue
    expect found.asides == before.words[language]?.asides
    expect found.asides.whole is none or entry == before.words[language]

    // No gap comes between an affix's sound and the next one toward the stem.
    for column, cell in found.cells {
      if cell is :gap { continue }
      if plain_reason(found, column) == "prefix" { expect found.cell(column + 1) is not :gap }
      if plain_reason(found, column) == "suffix" { expect found.cell(column - 1) is not :gap }
    }
  }
}
