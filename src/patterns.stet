// Gathers the columns of all the rows into patterns, such as p in one language where another has f.
import ./column_index { ColumnIndex }
import ./study { Reflexes, Study }
import ./word { Cell }

// A column of one row.
pub data Spot { row: Size, column: Size }

// A pattern is regular if it's in at least two rows that have words to compare. It's unsure if
// missing words leave it fitting several others.
pub type Kind = regular | unsure | one_off

pub data Pattern {
  reflexes: Reflexes,
  spots: List<Spot>,
  kind: Kind,
  // For an unsure pattern, the positions of those that it fits.
  fits: List<Size> = [],
}

pub data Patterns {
  all: List<Pattern>,
  // For each column of each row, the position of its pattern. A column with no sound has none.
  by_spot: List<List<Size?>>,
}

pub fn Patterns.position(self, spot: Spot) -> Size? {
  if spot.column < @by_spot[spot.row].size { @by_spot[spot.row][spot.column] } else { none }
}

// Whether two columns could be one pattern. They have to share a sound, and agree wherever both
// have a word.
fn agree(a: [Cell?], b: [Cell?]) -> Bool {
  require a.size == b.size

  // A missing word fits anything, but a gap fits only a gap.
  claim if result {
    every language in 0..a.size {
      a[language] is none or b[language] is none or a[language] == b[language]
    }
  }

  var shares_sound = false
  for language, reflex in a {
    if reflex is none or b[language] is none { continue }
    if reflex != b[language] { return false }
    if reflex is some(:sound(_)) { shares_sound = true }
  }

  shares_sound
}

// Columns that have been put together. A language is unknown only if all of them lack its word.
data Group { reflexes: Reflexes, spots: List<Spot> = [] }

fn Group.absorb(edit self, other: Group) {
  for language, reflex in other.reflexes {
    if reflex is not none { @reflexes[language] = reflex }
  }

  @spots.extend(other.spots)
}

// Groups that can be searched for those that a column fits.
data Groups { all: List<Group> = [], index: ColumnIndex }

fn Groups.new(list: Study) -> Groups { Groups { index: ColumnIndex.new(list.languages.size) } }

fn Groups.push(edit self, take group: Group) {
  @index.put(@all.size, group.reflexes)
  @all.push(group)
}

fn Groups.absorb(edit self, position: Size, other: Group) {
  @all[position].absorb(other)
  @index.put(position, @all[position].reflexes)
}

fn Groups.fitting(self, reflexes: [Cell?]) -> List<Size> {
  @index.compatible(reflexes).filter(position => agree(@all[position].reflexes, reflexes))
}

fn missing_count(reflexes: [Cell?]) -> Size { reflexes.count(reflex => reflex is none) }

// Groups the columns that are exactly alike. The fullest come first, and then the commonest.
fn identical_columns(list: Study) -> List<Group> {
  var found = Map<Reflexes, List<Spot>>()
  for index, row in list.rows {
    for column in 0..row.width() {
      reflexes = row.reflexes(column)
      if reflexes.any(reflex => reflex is some(:sound(_))) {
        found.get_or_insert(reflexes, []).push(Spot { row: index, column })
      }
    }
  }

  var groups = found.map((reflexes, spots) => Group { reflexes, spots })
  groups.sort_by(group => (missing_count(group.reflexes), -group.spots.size))
  groups
}

// A first guess at the patterns, in which each column goes with the first one that it fits.
fn draft_patterns(list: Study, columns: [Group]) -> Groups {
  var drafts = Groups.new(list)
  for column in columns {
    if drafts.fitting(column.reflexes).first() is some(position) {
      drafts.absorb(position, column)
    } else {
      drafts.push(column)
    }
  }

  drafts
}

// Returns the groups of columns that each fit just one draft, and the columns that fit several.
fn settle(columns: [Group], drafts: Groups) -> (List<Group>, List<Group>) {
  var settled = Map<Size, Group>(), unsure = List<Group>()
  for column in columns {
    if drafts.fitting(column.reflexes) is [only] {
      settled.get_or_insert(only, Group { reflexes: column.reflexes }).absorb(column)
    } else {
      unsure.push(column)
    }
  }

  (settled.values(), unsure)
}

fn is_recurring(list: Study, group: Group) -> Bool {
  compared = group.spots.filter(spot => list.rows[spot.row].word_count() > 1)
  compared.any(spot => spot.row != compared[0].row)
}

// Sorting by this puts patterns that may share an ancestor side by side.
fn commonest_sound(reflexes: [Cell?]) -> Text {
  sounds = reflexes.filter_map(reflex => reflex?.as_sound())
  sounds.min_by(sound => -sounds.count(other => other == sound)) else panic("a pattern has a sound")
}

fn as_pattern(list: Study, group: Group, take fits: List<Size>) -> Pattern {
  Pattern {
    reflexes: group.reflexes,
    spots: group.spots.sorted_by(spot => (spot.row, spot.column)),
    kind: if not fits.is_empty() {
      :unsure
    } else if is_recurring(list, group) {
      :regular
    } else {
      :one_off
    },
    fits,
  }
}

// The regular patterns come first, then the one-offs, and then those that are unsure.
pub fn gather(list: Study) -> Patterns {
  columns = identical_columns(list)
  (groups, unsure) = settle(columns, draft_patterns(list, columns))
  keyed = groups.map(group => {
    (not is_recurring(list, group), commonest_sound(group.reflexes), -group.spots.size)
  })

  var order = List.filled_by(groups.size, position => position)
  order.sort_with((a, b) => keyed[a] < keyed[b])
  var settled = Groups.new(list)
  for position in order { settled.push(groups[position]) }

  all = settled.all.map(group => as_pattern(list, group, []))
    + unsure.map(group => as_pattern(list, group, settled.fitting(group.reflexes)))
  var by_spot: List<List<Size?>> = list.rows.map(row => List.filled(row.width(), none))
  for position, pattern in all {
    for spot in pattern.spots { by_spot[spot.row][spot.column] = position }
  }

  Patterns { all, by_spot }
}

// Whether the pattern recurs, or may belong to one that does.
pub fn Patterns.is_supported(self, position: Size) -> Bool {
  pattern = @all[position]
  pattern.kind is :regular or pattern.fits.any(other => @all[other].kind is :regular)
}

// A row's first column that matches no other row, which often means that it needs aligning.
pub fn Patterns.first_one_off(self, row: Size) -> Size? {
  @by_spot[row].find_where(entry => entry is some(position) and not @is_supported(position))
}
