import random

test "the index finds what comparing each column would" (seed: u8) {
  var rng = random.new(seed), index = ColumnIndex.new(4), columns = List<List<Cell?>>()
  choices: List<Cell?> = [none, :gap, :sound("p"), :sound("f")]
  for _ in 0..200 {
    drawn = List.filled_by(4, _ => choices[rng.below(4)])
    if drawn.all(reflex => reflex is none) { continue }
    expected = List.filled_by(columns.size, position => Size(position)).filter(position => {
      [0, 1, 2, 3].all(language => {
        (a, b) = (columns[position][language], drawn[language])
        a is none or b is none or a == b
      })
        and [0, 1, 2, 3].any(language => {
          drawn[language] is some(:sound(_)) and columns[position][language] == drawn[language]
        })
    })

    expect index.fitting(drawn) == expected
    if expected.last() is some(position) and rng.chance(0.3) {
      for language, reflex in drawn {
        if reflex is not none { columns[position][language] = reflex }
      }

      index.put(position, columns[position])
    } else {
      index.put(columns.size, drawn)
      columns.push(drawn)
    }
  }
}
