import ./helpers { Sketch, sketched_study, study_of }
import ./word { cell_text }

fn aligned(words: Str) -> Text {
  var list = study_of([words])
  list.set_gaps(0, suggest(list.rows[0].value))
  row = list.rows[0]
  List
    .filled_by(row.words.size, language => row.line(language).map(cell => cell_text(cell)).join(""))
    .join(" ")
}

expect aligned("hapi afi ? ap") == "hapi -afi ???? -ap-"
expect aligned("kɔrpo kwerpo kɔr") == "k-ɔrpo kwerpo k-ɔr--"
expect aligned("kolore kor") == "kolore ko--r-"
expect aligned("stare estar") == "-stare estar-"
expect aligned("p--a -fa") == "pa fa"

test "a suggestion keeps the words, and leaves no column empty" (sketch: Sketch) {
  before = sketched_study(sketch, [])
  var after = copy before
  after.set_gaps(0, suggest(before.rows[0].value))
  row = after.rows[0]
  expect row.words.map(entry => entry?.sounds())
    == before.rows[0].words.map(entry => entry?.sounds())
  for column in 0..row.width() {
    expect row.reflexes(column).any(cell => cell is some(:sound(_)))
  }
}
