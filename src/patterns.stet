// Gathers the columns of all the rows into patterns, such as p in one language where another has f.
import ./grouping
import ./study { Reflexes, Study }
import ./word { Cell }

// A column of one row.
pub data Spot { row: Size, column: Size }

// A pattern is regular if it's in at least two rows that have words to compare. It's unsure if
// missing words leave it fitting several others.
pub type Kind = regular | unsure | one_off

pub data Pattern {
  reflexes: Reflexes,
  spots: List<Spot>,
  kind: Kind,
  // For an unsure pattern, the positions of those that it fits.
  fits: List<Size> = [],
}

pub data Patterns {
  all: List<Pattern>,
  // For each column of each row, the position of its pattern. A column with no sound has none.
  by_spot: List<List<Size?>>,
}

pub fn Patterns.position(self, spot: Spot) -> Size? {
  if spot.column < @by_spot[spot.row].size { @by_spot[spot.row][spot.column] } else { none }
}

// Columns that are exactly alike.
data Group { reflexes: Reflexes, spots: List<Spot> }

fn missing_count(reflexes: [Cell?]) -> Size { reflexes.count(reflex => reflex is none) }

// Groups the columns that are exactly alike. The fullest come first, and then the commonest.
fn identical_columns(list: Study) -> List<Group> {
  var found = Map<Reflexes, List<Spot>>()
  for index, row in list.rows {
    for column in 0..row.width() {
      reflexes = row.reflexes(column)
      if reflexes.any(reflex => reflex is some(:sound(_))) {
        found.get_or_insert(reflexes, []).push(Spot { row: index, column })
      }
    }
  }

  var groups = found.map((reflexes, spots) => Group { reflexes, spots })
  groups.sort_by(group => (missing_count(group.reflexes), -group.spots.size))
  groups
}

fn is_recurring(list: Study, spots: [Spot]) -> Bool {
  compared = spots.filter(spot => list.rows[spot.row].word_count() > 1)
  compared.any(spot => spot.row != compared[0].row)
}

// Sorting by this puts patterns that may share an ancestor side by side.
fn commonest_sound(reflexes: [Cell?]) -> Text {
  sounds = reflexes.filter_map(reflex => reflex?.as_sound())
  sounds.min_by(sound => -sounds.count(other => other == sound)) else panic("a pattern has a sound")
}

// The regular patterns come first, then the one-offs, and then those that are unsure.
pub fn gather(list: Study) -> Patterns {
  columns = identical_columns(list)
  arranged = grouping.arrange(columns.map(column => column.reflexes), list.languages.size)
  settled = arranged.groups.map(group => {
    spots = group.members
      .flat_map(member => columns[member].spots)
      .sorted_by(spot => (spot.row, spot.column))
    Pattern {
      reflexes: group.reflexes,
      kind: if is_recurring(list, spots) { :regular } else { :one_off },
      spots,
    }
  })

  keyed = settled.map(pattern => {
    (pattern.kind is :one_off, commonest_sound(pattern.reflexes), -pattern.spots.size)
  })

  var order = List.filled_by(settled.size, position => position)
  order.sort_with((a, b) => keyed[a] < keyed[b])
  var ranks = List.filled(order.size, Size(0))
  for rank, position in order { ranks[position] = rank }

  all = order.map(position => settled[position]) + arranged.strays.map(stray => Pattern {
    reflexes: columns[stray.column].reflexes,
    spots: columns[stray.column].spots,
    kind: :unsure,
    fits: stray.fits.map(position => ranks[position]).sorted(),
  })

  var by_spot: List<List<Size?>> = list.rows.map(row => List.filled(row.width(), none))
  for position, pattern in all {
    for spot in pattern.spots { by_spot[spot.row][spot.column] = position }
  }

  Patterns { all, by_spot }
}

// Whether the pattern recurs, or may belong to one that does.
pub fn Patterns.is_supported(self, position: Size) -> Bool {
  pattern = @all[position]
  pattern.kind is :regular or pattern.fits.any(other => @all[other].kind is :regular)
}

// A row's first column that matches no other row, which often means that it needs aligning.
pub fn Patterns.first_one_off(self, row: Size) -> Size? {
  @by_spot[row].find_where(entry => entry is some(position) and not @is_supported(position))
}
