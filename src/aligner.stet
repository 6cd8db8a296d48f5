// Suggests an alignment for a row, by how alike its sounds are. It only says where gaps should go,
// so a poor suggestion can't harm a word.
import ./phonetics { Class, classes_of }
import ./study { Row }
import ./word { Sound, Word }

data Segment { sound: Sound, classes: List<Class> }

// The sounds that have been put in one column so far, each with its language.
type Column = List<(Size, Segment)>

const gap_score = -15

// Sounds change into others like them, and hardly ever between a vowel and a consonant.
fn likeness(a: Segment, b: Segment) -> Int {
  if a.sound == b.sound { return 100 }
  if a.classes.is_empty() or b.classes.is_empty() { return 0 }
  if a.classes.has(:vowel) != b.classes.has(:vowel) { return -80 }
  shared = a.classes.count(class => b.classes.has(class))
  160 * shared / (a.classes.size + b.classes.size)
}

fn score(column: Column, segment: Segment) -> Int {
  column.sum(((_, other)) => likeness(other, segment)) / column.size
}

// Returns the columns of the gaps in each language's word, in order.
pub fn suggest(row: Row) -> List<List<Size>> {
  stems = align(row.words.map(entry => entry?.counted_sounds() else []))

  // All the stems move right together, by as much as any prefix needs to fit before its own.
  var margin = 0
  for language, stem in stems {
    if row.words[language] is some(found) and stem.first() is some(start) {
      margin = max(margin, found.asides.prefix - start)
    }
  }

  List.filled_by(stems.size, language => {
    found = row.words[language] else return []
    gaps_of(found, stems[language].map(column => Size(column + margin)))
  })
}

// The gaps that put a word's stem in these columns, with its affixes right beside it.
fn gaps_of(found: Word, stem: [Size]) -> List<Size> {
  if found.asides.whole is not none {
    return columns_before(found.cells.size).filter(column => found.cells[column] is :gap)
  }

  columns_before(stem[0] - found.asides.prefix) + columns_before(stem[stem.size - 1])
    .filter(column => column > stem[0] and not stem.has(column))
}

fn columns_before(end: Size) -> List<Size> { List.filled_by(end, column => Size(column)) }

// Returns the columns of each word's sounds, in order.
fn align(words: [List<Sound>]) -> List<List<Size>> {
  // The longest word has lost least, so it's the best guide for the others.
  order = List
    .filled_by(words.size, language => Size(language))
    .sorted_by(language => -words[language].size)
  var columns = List<Column>()
  for language in order {
    segments = words[language].map(sound => Segment { sound, classes: classes_of(sound) })
    columns = with_word(columns, language, segments)
  }

  List.filled_by(words.size, language => {
    columns_before(columns.size)
      .filter(column => columns[column].any(((owner, _)) => owner == language))
  })
}

// Adds a word to the columns, by the Needleman-Wunsch algorithm. In a tie, gaps go to the right.
fn with_word(columns: [Column], language: Size, segments: [Segment]) -> List<Column> {
  // best[i][j] is the highest score for the columns from i on, with the sounds from j on.
  var best = List.filled(columns.size + 1, List.filled(segments.size + 1, 0))
  for i in reverse 0..=columns.size {
    for j in reverse 0..=segments.size {
      best[i][j] = if i == columns.size or j == segments.size {
        gap_score * (columns.size - i + segments.size - j)
      } else {
        paired = best[i + 1][j + 1] + score(columns[i], segments[j])
        max(paired, max(best[i + 1][j], best[i][j + 1]) + gap_score)
      }
    }
  }

  var merged = List<Column>(), i = 0, j = 0
  while i < columns.size or j < segments.size {
    has_both = i < columns.size and j < segments.size
    if has_both and best[i][j] == best[i + 1][j + 1] + score(columns[i], segments[j]) {
      merged.push(columns[i] + [(language, segments[j])])
      (i, j) = (i + 1, j + 1)
    } else if i < columns.size and best[i][j] == best[i + 1][j] + gap_score {
      merged.push(columns[i])
      i += 1
    } else {
      merged.push([(language, segments[j])])
      j += 1
    }
  }

  merged
}
