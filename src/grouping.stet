// Decides which columns make one pattern, when missing words leave that open.
//
// A column belongs in a group if it fits that one alone. But each column that joins a group may
// fill in a missing word, which changes what fits it. So this makes a first guess, and then mends
// that wherever it breaks the rule.
import ./column_index { ColumnIndex }
import ./study { Reflexes }
import ./word { Cell }

// Columns that have been put together, by their positions. A language is unknown only if all of
// them lack its word.
pub data Group { reflexes: Reflexes, members: List<Size> = [] }

// A column that's in no group, with the positions of the groups that it fits. That's nearly always
// several, and never none.
pub data Stray { column: Size, fits: List<Size> }

pub data Grouping { groups: List<Group>, strays: List<Stray> }

// The columns all differ, and each has a sound. The fullest come first.
pub fn arrange(columns: [Reflexes], language_count: Size) -> Grouping {
  var sorter = Sorter.new(columns, language_count)
  for group in first_guess(columns, language_count) {
    if is_linked(group, columns) { sorter.add(group) }
  }

  sorter.mend()
  sorter.join_groups()
  sorter.grouping()
}

// Whether two columns could be one pattern. They have to share a sound, and agree wherever both
// have a word.
fn agree(a: [Cell?], b: [Cell?]) -> Bool {
  require a.size == b.size

  // A missing word fits anything, but a gap fits only a gap.
  claim if result {
    every language in 0..a.size {
      a[language] is none or b[language] is none or a[language] == b[language]
    }
  }

  var shares_sound = false
  for language, reflex in a {
    if reflex is none or b[language] is none { continue }
    if reflex != b[language] { return false }
    if reflex is some(:sound(_)) { shares_sound = true }
  }

  shares_sound
}

fn fill_in(edit reflexes: Reflexes, other: [Cell?]) {
  for language, reflex in other {
    if reflexes[language] is none { reflexes[language] = reflex }
  }
}

// Drafts the patterns by putting each column with the first that it fits, and then keeps just the
// columns that fit one draft.
fn first_guess(columns: [Reflexes], language_count: Size) -> List<Group> {
  var drafts = List<Reflexes>(), index = ColumnIndex.new(language_count)
  for column in columns {
    position = index.fitting(column).first() else drafts.size
    if position == drafts.size {
      drafts.push(column)
    } else {
      fill_in(edit drafts[position], column)
    }

    index.put(position, drafts[position])
  }

  var groups = Map<Size, Group>()
  for position, column in columns {
    if index.fitting(column) is [only] {
      edit group = groups.get_or_insert_by(only, () => Group { reflexes: column })
      fill_in(edit group.reflexes, column)
      group.members.push(position)
    }
  }

  groups.values()
}

// Whether shared sounds connect all of a group's columns. In a draft, they may have been connected
// only by a column that turned out to fit several.
fn is_linked(group: Group, columns: [Reflexes]) -> Bool {
  if group.members.size == 1 { return true }
  var reached = copy columns[group.members[0]], left = copy group.members[1..]
  while left.first_where(member => agree(reached, columns[member])) is some(next) {
    fill_in(edit reached, columns[next])
    left.retain(
      member => not agree(reached, columns[member]) or adds_word(reached, columns[member])
    )
  }

  left.is_empty()
}

fn adds_word(known: [Cell?], column: [Cell?]) -> Bool {
  any language in 0..known.size { known[language] is none and column[language] is not none }
}

// Where a column is, and where it could be. `home` and `fits` are positions of groups.
data Placement { home: Size? = none, fits: List<Size> = [] }

// `fitters` has the columns that fit each group. A group that's broken up is left with no members.
type Sorter {
  columns: [Reflexes],
  index: ColumnIndex,
  placements: List<Placement>,
  groups: List<Group> = [],
  fitters: List<List<Size>> = [],
}

fn Sorter.new(columns: [Reflexes], language_count: Size) -> Sorter {
  var index = ColumnIndex.new(language_count)
  for position, column in columns { index.put(position, column) }
  Sorter { columns, index, placements: List.filled(columns.size, Placement {}) }
}

fn Sorter.add(edit self, take group: Group) {
  home = @groups.size
  for column in group.members { @placements[column].home = home }
  @fitters.push([])
  @set_fitters(home, @index.fitting(group.reflexes))
  @groups.push(group)
}

fn Sorter.set_fitters(edit self, home: Size, take fitters: List<Size>) {
  for column in @fitters[home] { @placements[column].fits.retain(other => other != home) }
  for column in fitters { @placements[column].fits.push(home) }
  @fitters[home] = fitters
}

fn Sorter.is_misplaced(self, column: Size) -> Bool {
  @placements[column].home is not none and @placements[column].fits.size > 1
}

// Breaks up the group of each of these columns that fits another too, and returns the columns that
// fitted those groups. The whole group goes, since the rest may be linked only through that column.
fn Sorter.break_up_misplaced(edit self, columns: [Size]) -> List<Size> {
  var affected = List<Size>()
  for column in columns.filter(column => @is_misplaced(column)) {
    home = @placements[column].home else continue
    for member in replace(edit @groups[home].members, []) { @placements[member].home = none }
    affected.extend(@fitters[home])
    @set_fitters(home, [])
  }

  affected
}

// Leaves every column fitting some group, and those that are in one fitting no other. A new group
// may break up others, but only ones that have several columns, and so this comes to an end.
fn Sorter.mend(edit self) {
  all = List.filled_by(@columns.size, column => Size(column))
  _ = @break_up_misplaced(all)

  // The earliest always goes first, so that a full column isn't left fitting its own fragments.
  var waiting = Heap.of(all, (a, b) => a < b)
  while waiting.pop((a, b) => a < b) is some(column) {
    if not @placements[column].fits.is_empty() { continue }
    @add(Group { reflexes: @columns[column], members: [column] })
    for other in @break_up_misplaced(@fitters[@groups.size - 1]) {
      waiting.push(other, (a, b) => a < b)
    }
  }
}

fn Sorter.join_groups(edit self) {
  var has_changed = true
  while has_changed {
    has_changed = false
    for column in 0..@columns.size {
      if @join(column) { has_changed = true }
    }
  }
}

// Puts a column in the one group that it fits, and returns whether it did. It doesn't if that would
// upset another column, since some have no good arrangement, and would upset each other for ever.
fn Sorter.join(edit self, column: Size) -> Bool {
  if @placements[column].home is not none { return false }
  [home] = copy @placements[column].fits else return false
  if adds_word(@groups[home].reflexes, @columns[column]) {
    var reflexes = copy @groups[home].reflexes
    fill_in(edit reflexes, @columns[column])
    fitters = @index.fitting(reflexes)
    if @would_upset(home, fitters) { return false }
    @groups[home].reflexes = reflexes
    @set_fitters(home, fitters)
  }

  @groups[home].members.push(column)
  @placements[column].home = home
  true
}

// Whether giving a group these fitters would leave another group's column fitting two, or any
// column fitting none.
fn Sorter.would_upset(self, home: Size, fitters: [Size]) -> Bool {
  if fitters.any(column => @placements[column].home is some(own) and own != home) { return true }
  fits_only_home = @fitters[home].count(column => @placements[column].fits.size == 1)
  fitters.count(column => @placements[column].fits == [home]) < fits_only_home
}

// The groups are in the order of their first columns.
fn Sorter.grouping(self) -> Grouping {
  var groups = List<Group>(), positions: List<Size?> = List.filled(@groups.size, none)
  for placement in @placements {
    if placement.home is some(home) and positions[home] is none {
      positions[home] = groups.size
      groups.push(@groups[home])
    }
  }

  var strays = List<Stray>()
  for column, placement in @placements {
    if placement.home is not none { continue }
    fits = placement.fits.map(home => positions[home] else panic("nothing fits a broken group"))
    strays.push(Stray { column, fits })
  }

  Grouping { groups, strays }
}
