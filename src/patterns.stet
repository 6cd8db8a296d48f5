// Gathers the columns of all the rows into patterns, such as p in one language where another has f.
import ./columns { Columns, Labels, Spot, label_at, spots_by_label }
import ./grouping
import ./study { Reflexes, Row, Study, cell_in, has_sound_in }
import ./word { Cell }

// A pattern is regular if it's in at least two rows that have words to compare. It's unsure if
// missing words leave it fitting several others.
pub type Kind = regular | unsure | one_off

pub data Pattern {
  reflexes: Reflexes,
  spots: List<Spot> = [],
  kind: Kind,
  // For an unsure pattern, the positions of those that it fits.
  fits: List<Size> = [],
}

pub data Patterns {
  all: List<Pattern>,
  // For each column of each row, the position of its pattern. A column with no sound has none.
  by_spot: Labels,
}

pub fn Patterns.position(self, spot: Spot) -> Size? {
  if spot.column < @by_spot[spot.row].size { @by_spot[spot.row][spot.column] } else { none }
}

// Whether the pattern has what each of a row's words has in this column, if it counts.
spec fn agrees_with(pattern: Pattern, row: Row, column: Int) -> Bool {
  every language in 0..row.words.size {
    cell_in(row, language, column) is none
      or pattern.reflexes.get(language) == some(cell_in(row, language, column))
  }
}

pub fn gather(study: Study) -> Patterns {
  // A column has a pattern exactly when some word has a sound in it, and it agrees with that one.
  claim result.by_spot.size == study.rows.size
  claim every index, row in study.rows {
    every column: Size {
      if label_at(result.by_spot, index, column) is some(position) {
        has_sound_in(row.value, column)
          and position < result.all.size
          and agrees_with(result.all[position], row.value, column)
      } else {
        not has_sound_in(row.value, column)
      }
    }
  }

  // It's counted once in that pattern, and in no other.
  claim every position, pattern in result.all {
    every spot: Spot {
      pattern.spots.count_of(spot)
        == if label_at(result.by_spot, spot.row, spot.column) == position { 1 } else { 0 }
    }
  }

  found = Columns.of(study)
  planned = plan(study, found)
  if not planned.covers(found.distinct) { panic("a column contradicts its pattern") }

  by_spot: Labels =
    found.by_spot.map(line => line.map(entry => entry.map(id => planned.positions[id])))
  spots = spots_by_label(by_spot, planned.patterns.size)
  all = List.filled_by(spots.size, position => Pattern {
    ..planned.patterns[position],
    spots: spots[position],
  })

  Patterns { all, by_spot }
}

// The patterns, with no spots yet, and the position of each distinct column's pattern.
data Plan { patterns: List<Pattern> = [], positions: List<Size> }

spec fn is_part_of(column: [Cell?], pattern: [Cell?]) -> Bool {
  pattern.size == column.size
    and every language, reflex in column { reflex is none or reflex == pattern[language] }
}

fn Plan.covers(self, distinct: [Reflexes]) -> Bool {
  claim if result {
    @positions.size == distinct.size and every id, column in distinct {
      @positions[id] < @patterns.size and is_part_of(column, @patterns[@positions[id]].reflexes)
    }
  }

  @positions.size == distinct.size and every id, column in distinct {
    @patterns.get(@positions[id]) is some(pattern)
      and pattern.reflexes.size == column.size
      and every language, reflex in column {
        reflex is none or reflex == pattern.reflexes[language]
      }
  }
}

// The regular patterns come first, then the one-offs, and then those that are unsure.
fn plan(study: Study, found: Columns) -> Plan {
  spots = spots_by_label(found.by_spot, found.distinct.size)

  // The fullest columns are grouped first, and then the commonest.
  priorities =
    List.filled_by(spots.size, id => (missing_count(found.distinct[id]), -spots[id].size))
  ids = List.filled_by(spots.size, id => Size(id)).sorted_by(id => priorities[id])
  arranged = grouping.arrange(ids.map(id => found.distinct[id]), study.languages.size)
  keyed = arranged.groups.map(group => {
    own = group.members.flat_map(member => spots[ids[member]])
    (not is_recurring(study, own), commonest_sound(group.reflexes), -own.size)
  })

  var order = List.filled_by(keyed.size, position => position)
  order.sort_with((a, b) => keyed[a] < keyed[b])
  var planned = Plan { positions: List.filled(ids.size, 0) }
  var ranks = List.filled(order.size, Size(0))
  for rank, position in order {
    group = arranged.groups[position]
    ranks[position] = rank
    for member in group.members { planned.positions[ids[member]] = rank }
    planned.patterns.push(Pattern {
      reflexes: group.reflexes,
      kind: if keyed[position].0 { :one_off } else { :regular },
    })
  }

  for stray in arranged.strays {
    planned.positions[ids[stray.column]] = planned.patterns.size
    planned.patterns.push(Pattern {
      reflexes: found.distinct[ids[stray.column]],
      kind: :unsure,
      fits: stray.fits.map(position => ranks[position]).sorted(),
    })
  }

  planned
}

fn missing_count(reflexes: [Cell?]) -> Size { reflexes.count(reflex => reflex is none) }

fn is_recurring(study: Study, spots: [Spot]) -> Bool {
  compared = spots.filter(spot => study.rows[spot.row].word_count_in(spot.column) > 1)
  compared.any(spot => spot.row != compared[0].row)
}

// Sorting by this puts patterns that may share an ancestor side by side.
fn commonest_sound(reflexes: [Cell?]) -> Text {
  sounds = reflexes.filter_map(reflex => reflex?.as_sound())
  sounds.min_by(sound => -sounds.count(other => other == sound)) else panic("a pattern has a sound")
}

// Whether the pattern recurs, or may belong to one that does.
pub fn Patterns.is_supported(self, position: Size) -> Bool {
  pattern = @all[position]
  pattern.kind is :regular or pattern.fits.any(other => @all[other].kind is :regular)
}

// A row's first column that matches no other row, which often means that it needs aligning.
pub fn Patterns.first_one_off(self, row: Size) -> Size? {
  @by_spot[row].find_where(entry => entry is some(position) and not @is_supported(position))
}
