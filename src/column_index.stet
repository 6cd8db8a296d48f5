// Finds the columns that don't contradict a given one, 64 at a time. A long list that isn't aligned
// yet has tens of thousands of different columns, and they're all compared after every move.
import ./word { Cell }

// A set of positions, with a bit for each. It may stop short, if the rest would be zeros.
type Bits = List<u64>

// For each language, the positions of the columns that have each cell, or that have none.
pub type ColumnIndex { languages: List<Map<Cell?, Bits>>, block_count: Size = 0 }

pub fn ColumnIndex.new(language_count: Size) -> ColumnIndex {
  ColumnIndex { languages: List.filled(language_count, Map<Cell?, Bits>()) }
}

// Adds a column, or fills in words that it was missing before.
pub fn ColumnIndex.put(edit self, position: Size, reflexes: [Cell?]) {
  (block, bit) = (position / 64, u64(1) << (position % 64))
  @block_count = max(@block_count, block + 1)
  for language, reflex in reflexes {
    if edit @languages[language].get(none) is some(missing) and block < missing.size {
      missing[block] &= ~bit
    }

    edit bits = @languages[language].get_or_insert(reflex, [])
    if bits.size <= block { bits.grow_to(block + 1, 0) }
    bits[block] |= bit
  }
}

// The positions, in order, of the columns that have the same cell wherever both have a word.
pub fn ColumnIndex.compatible(self, reflexes: [Cell?]) -> List<Size> {
  require reflexes.any(reflex => reflex is not none)

  var left: Bits = List.filled(@block_count, u64.max_value())
  for language, reflex in reflexes {
    if reflex is none { continue }
    (same, missing) = (@bits(language, reflex), @bits(language, none))
    for block, edit bits in left {
      bits &= (same.get(block) else 0) | (missing.get(block) else 0)
    }
  }

  var positions = List<Size>()
  for block, bits in left {
    if bits == 0 { continue }
    for offset in 0..64 {
      if (bits >> offset) & 1 == 1 { positions.push(block * 64 + offset) }
    }
  }

  positions
}

fn ColumnIndex.bits(self, language: Size, reflex: Cell?) -> [u64] {
  if @languages[language].get(reflex) is some(bits) { bits[..] } else { [] }
}
