// Finds the columns that fit a given one, 64 at a time. A long list that isn't aligned yet has tens
// of thousands of different columns, and they're all compared after every move.
import ./word { Cell }

// A set of positions, with a bit for each. It may stop short, if the rest would be zeros.
type Bits = List<u64>

// For each language, the positions of the columns that have each cell, or that have none.
pub type ColumnIndex { languages: List<Map<Cell?, Bits>>, block_count: Size = 0 }

pub fn ColumnIndex.new(language_count: Size) -> ColumnIndex {
  ColumnIndex { languages: List.filled(language_count, Map<Cell?, Bits>()) }
}

// Adds a column, or fills in words that it was missing before.
pub fn ColumnIndex.put(edit self, position: Size, reflexes: [Cell?]) {
  (block, bit) = (position / 64, u64(1) << (position % 64))
  @block_count = max(@block_count, block + 1)
  for language, reflex in reflexes {
    if edit @languages[language].get(none) is some(missing) and block < missing.size {
      missing[block] &= ~bit
    }

    edit bits = @languages[language].get_or_insert(reflex, [])
    if bits.size <= block { bits.grow_to(block + 1, 0) }
    bits[block] |= bit
  }
}

// The positions, in order, of the columns that could be one pattern with this one. They have to
// share a sound with it, and have the same cell wherever both have a word. So a missing word fits
// anything, but a gap fits only a gap.
pub fn ColumnIndex.fitting(self, reflexes: [Cell?]) -> List<Size> {
  var left: Bits = List.filled(@block_count, 0)
  for language, reflex in reflexes {
    if reflex is not some(:sound(_)) { continue }
    for block, bits in @bits(language, reflex) { left[block] |= bits }
  }

  for language, reflex in reflexes {
    if reflex is none { continue }
    (same, missing) = (@bits(language, reflex), @bits(language, none))
    for block, edit bits in left {
      bits &= (same.get(block) else 0) | (missing.get(block) else 0)
    }
  }

  var positions = List<Size>()
  for block, bits in left {
    var rest = bits
    while rest != 0 {
      positions.push(block * 64 + rest.trailing_zeros())
      rest &= rest - 1
    }
  }

  positions
}

fn ColumnIndex.bits(self, language: Size, reflex: Cell?) -> [u64] {
  if @languages[language].get(reflex) is some(bits) { bits[..] } else { [] }
}
