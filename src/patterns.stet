// Gathers the columns of all the rows into patterns, such as p in one language where another has f.
import ./columns { Columns, Labels, Spot, label_at, spots_by_label }
import ./grouping { Group, Grouping }
import ./study { Reflexes, Row, Study, cell_in, has_sound_in }
import ./word { Cell }

// A pattern is regular if it's in at least two rows that have words to compare. It's unsure if
// missing words leave it fitting several others.
pub type Kind = regular | unsure | one_off

pub data Pattern {
  reflexes: Reflexes,
  spots: List<Spot> = [],
  kind: Kind,
  // For an unsure pattern, the positions of those that it fits.
  fits: List<Size> = [],
}

pub data Patterns {
  all: List<Pattern>,
  // For each column of each row, the position of its pattern. A column with no sound has none.
  by_spot: Labels,
}

pub fn Patterns.position(self, spot: Spot) -> Size? {
  if spot.column < @by_spot[spot.row].size { @by_spot[spot.row][spot.column] } else { none }
}

// Whether the pattern has what each of a row's words has in this column, if it counts.
spec fn agrees_with(pattern: Pattern, row: Row, column: Int) -> Bool {
  every language in 0..row.words.size {
    cell_in(row, language, column) is none
      or pattern.reflexes.get(language) == some(cell_in(row, language, column))
  }
}

pub fn gather(study: Study) -> Patterns {
  // A column has a pattern exactly when some word has a sound in it, and it agrees with that one.
  claim result.by_spot.size == study.rows.size
  claim every index, row in study.rows {
    every column: Size {
      if label_at(result.by_spot, index, column) is some(position) {
        has_sound_in(row.value, column)
          and position < result.all.size
          and agrees_with(result.all[position], row.value, column)
      } else {
        not has_sound_in(row.value, column)
      }
    }
  }

  // It's counted once in that pattern, and in no other.
  claim every position, pattern in result.all {
    every spot: Spot {
      pattern.spots.count_of(spot)
        == if label_at(result.by_spot, spot.row, spot.column) == position { 1 } else { 0 }
    }
  }

  found = Columns.of(study)
  planned = plan(study, found)
  if not planned.covers(found.distinct) { panic("a column contradicts its pattern") }

  by_spot: Labels =
    found.by_spot.map(line => line.map(entry => entry.map(id => planned.positions[id])))
  spots = spots_by_label(by_spot, planned.patterns.size)
  all = List.filled_by(spots.size, position => Pattern {
    ..planned.patterns[position],
    spots: spots[position],
  })

  Patterns { all, by_spot }
}

// The patterns, with no spots yet, and the position of each distinct column's pattern.
data Plan { patterns: List<Pattern> = [], positions: List<Size> }

spec fn is_part_of(column: [Cell?], pattern: [Cell?]) -> Bool {
  pattern.size == column.size
    and every language, reflex in column { reflex is none or reflex == pattern[language] }
}

fn Plan.covers(self, distinct: [Reflexes]) -> Bool {
  claim if result {
    @positions.size == distinct.size and every id, column in distinct {
      @positions[id] < @patterns.size and is_part_of(column, @patterns[@positions[id]].reflexes)
    }
  }

  @positions.size == distinct.size and every id, column in distinct {
    @patterns.get(@positions[id]) is some(pattern)
      and pattern.reflexes.size == column.size
      and every language, reflex in column {
        reflex is none or reflex == pattern.reflexes[language]
      }
  }
}

// One of the distinct columns, with the spots that have it. `id` is its position among them.
data Column { id: Size, reflexes: [Cell?], spots: [Spot] }

// Adds the pattern that these columns make, and returns its position.
fn Plan.add(edit self, take pattern: Pattern, members: [Column]) -> Size {
  position = @patterns.size
  @patterns.push(pattern)
  for column in members { @positions[column.id] = position }
  position
}

// The regular patterns come first, then the one-offs, and then those that are unsure.
fn plan(study: Study, found: Columns) -> Plan {
  spots = spots_by_label(found.by_spot, found.distinct.size)
  var columns =
    List.filled_by(spots.size, id => Column { id, reflexes: found.distinct[id], spots: spots[id] })

  // The fullest columns are grouped first, and then the commonest.
  columns.sort_by(column => (missing_count(column.reflexes), -column.spots.size))
  Grouping { groups, strays } =
    grouping.arrange(columns.map(column => copy column.reflexes), study.languages.size)

  var drafts = List<Draft>()
  for number, group in take groups { drafts.push(Draft.new(study, number, group, columns)) }
  drafts.sort_with((a, b) => a.order() < b.order())

  var planned = Plan { positions: List.filled(columns.size, 0) }
  var position_of_group = List.filled(drafts.size, Size(0))
  for draft in take drafts {
    position_of_group[draft.group] = planned.add(take draft.pattern, draft.members)
  }

  for stray in strays {
    column = columns[stray.column]
    fits = stray.fits.map(group => position_of_group[group]).sorted()
    _ = planned.add(Pattern { reflexes: copy column.reflexes, kind: :unsure, fits }, [column])
  }

  planned
}

// A group of columns that's to be a pattern. `group` is the number by which strays refer to it.
data Draft { group: Size, pattern: Pattern, members: List<Column>, sound: Text, spot_count: Size }

fn Draft.new(study: Study, number: Size, take group: Group, columns: [Column]) -> Draft {
  members = group.members.map(member => columns[member])
  spots = members.flat_map(column => column.spots)
  sound = commonest_sound(group.reflexes)
  pattern = Pattern {
    reflexes: take group.reflexes,
    kind: if is_recurring(study, spots) { :regular } else { :one_off },
  }

  Draft { group: number, pattern, members, sound, spot_count: spots.size }
}

// By kind, then by the commonest sound, and then the largest first.
fn Draft.order(self) -> (Bool, Str, Int) { (@pattern.kind is :one_off, @sound, -@spot_count) }

fn missing_count(reflexes: [Cell?]) -> Size { reflexes.count(reflex => reflex is none) }

fn is_recurring(study: Study, spots: [Spot]) -> Bool {
  compared = spots.filter(spot => study.rows[spot.row].word_count_in(spot.column) > 1)
  compared.any(spot => spot.row != compared[0].row)
}

// Sorting by this puts patterns that may share an ancestor side by side.
fn commonest_sound(reflexes: [Cell?]) -> Text {
  sounds = reflexes.filter_map(reflex => reflex?.as_sound())
  sounds.min_by(sound => -sounds.count(other => other == sound)) else panic("a pattern has a sound")
}

// Whether the pattern recurs, or may belong to one that does.
pub fn Patterns.is_supported(self, position: Size) -> Bool {
  pattern = @all[position]
  pattern.kind is :regular or pattern.fits.any(other => @all[other].kind is :regular)
}

// A row's first column that matches no other row, which often means that it needs aligning.
pub fn Patterns.first_one_off(self, row: Size) -> Size? {
  @by_spot[row].find_where(entry => entry is some(position) and not @is_supported(position))
}
