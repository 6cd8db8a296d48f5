// Finds the columns of the table that are exactly alike, without losing track of any.
import ./study { Reflexes, Row, Study, has_sound_in, is_column_of }

// A column of one row.
pub data Spot { row: Size, column: Size }

// For each column of each row, a position in some list, or none.
pub type Labels = List<List<Size?>>

pub spec fn label_at(labels: [List<Size?>], row: Int, column: Int) -> Size? {
  if 0 <= row < labels.size and 0 <= column < labels[row].size { labels[row][column] } else { none }
}

// The different columns, and which of them is at each spot. A spot with no sound has none.
pub data Columns { distinct: List<Reflexes>, by_spot: Labels }

spec fn is_labeled(row: Row, column: Int, label: Size?, distinct: [Reflexes]) -> Bool {
  if label is some(position) {
    has_sound_in(row, column)
      and position < distinct.size
      and is_column_of(distinct[position], row, column)
  } else {
    not has_sound_in(row, column)
  }
}

pub fn Columns.of(study: Study) -> Columns {
  claim result.by_spot.size == study.rows.size
  claim every index, row in study.rows {
    every column: Size {
      is_labeled(row.value, column, label_at(result.by_spot, index, column), result.distinct)
    }
  }

  var catalog = Catalog {}, by_spot: Labels = []
  for at, row in study.rows {
    invariant by_spot.size == at

    by_spot.push(catalog.add_row(row.value))
  }

  Columns { distinct: catalog.distinct, by_spot }
}

type Catalog { distinct: List<Reflexes> = [], positions: Map<Reflexes, Size> = Map() }
  claim every reflexes, position in @positions {
    position < @distinct.size and @distinct[position] == reflexes
  }

fn Catalog.add(edit self, take reflexes: Reflexes) -> Size {
  claim (old @distinct).is_prefix_of(@distinct)
  claim result < @distinct.size and @distinct[result] == old reflexes

  if @positions.get(reflexes) is some(position) { return position }
  @positions[reflexes] = @distinct.size
  @distinct.push(reflexes)
  @distinct.size - 1
}

fn Catalog.add_row(edit self, row: Row) -> List<Size?> {
  claim (old @distinct).is_prefix_of(@distinct)
  claim every column, label in result { is_labeled(row, column, label, @distinct) }
  claim every column: Size {
    if column >= result.size { not has_sound_in(row, column) }
  }

  var labels = List<Size?>()
  for column in 0..row.width() {
    invariant labels.size == column and (old @distinct).is_prefix_of(@distinct)

    reflexes = row.reflexes(column)
    has_sound = reflexes.any(reflex => reflex is some(:sound(_)))
    labels.push(if has_sound { @add(reflexes) } else { none })
  }

  labels
}

// The spots that have each label, in the order of the table.
pub fn spots_by_label(labels: [List<Size?>], label_count: Size) -> List<List<Spot>> {
  claim result.size == label_count
  claim every label, spots in result {
    every spot: Spot {
      spots.count_of(spot) == if label_at(labels, spot.row, spot.column) == label { 1 } else { 0 }
    }
  }

  var found = List.filled(label_count, List<Spot>())
  for row, line in labels {
    invariant every label, spots in found {
      every spot: Spot {
        spots.count_of(spot)
          == if spot.row < row and label_at(labels, spot.row, spot.column) == label { 1 } else { 0 }
      }
    }

    for column, entry in line {
      invariant every label, spots in found {
        every spot: Spot {
          spots.count_of(spot)
            == if (spot.row < row or (spot.row == row and spot.column < column))
                and label_at(labels, spot.row, spot.column) == label {
                  1
                } else {
                  0
                }
        }
      }

      if entry is some(label) { found[label].push(Spot { row, column }) }
    }
  }

  found
}
