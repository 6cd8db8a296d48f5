// Gives the patterns their ancestors, and finds those that share one.
import ./patterns { Pattern, Patterns }
import ./study { Study }
import ./word { Cell }

// An unsure pattern needs no proposal of its own once all those that it could be have the same one.
pub fn ancestor_of(pattern: Pattern, study: Study, gathered: Patterns) -> Cell? {
  claim if study.proposals.get(pattern.reflexes) is some(own) { result == own }
  claim every ancestor: Cell {
    if not study.proposals.has(pattern.reflexes) {
      (result == ancestor)
        == (not pattern.fits.is_empty() and every other in pattern.fits {
          other < gathered.all.size
            and study.proposals.get(gathered.all[other].reflexes) == ancestor
        })
    }
  }

  if study.proposals.get(pattern.reflexes) is some(own) { return own }
  shared = try study.proposals.get(gathered.all[try pattern.fits.first()].reflexes)
  is_shared = pattern.fits.all(other => study.proposals.get(gathered.all[other].reflexes) == shared)
  if is_shared { shared } else { none }
}

// Whether these are the positions of all the patterns that have this ancestor, and of no others.
pub spec fn has_patterns(positions: [Size], ancestor: Cell, ancestors: [Cell?]) -> Bool {
  (every position, entry in ancestors {
    if entry == ancestor { positions.has(position) }
  })
    and every position in positions {
      position < ancestors.size and ancestors[position] == ancestor
    }
}

// Each ancestor, in alphabetical order, with the positions of its patterns.
pub fn sharing_an_ancestor(ancestors: [Cell?]) -> List<MapEntry<Cell, List<Size>>> {
  claim every entry in ancestors {
    entry is none or any shared in result { shared.key == entry }
  }

  claim every shared in result { has_patterns(shared.value, shared.key, ancestors) }

  var sharing = Map<Cell, List<Size>>()
  for position, entry in ancestors {
    invariant every done in 0..position {
      if ancestors[done] is some(ancestor) {
        sharing.get(ancestor) is some(positions) and positions.has(done)
      }
    }

    invariant every ancestor, positions in sharing {
      every done in positions { done < position and ancestors[done] == ancestor }
    }

    if entry is some(ancestor) { sharing.get_or_insert(ancestor, []).push(position) }
  }

  sharing.entry_list().sorted_by(entry => entry.key.as_sound() else "")
}
