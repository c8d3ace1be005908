// Chooses the margin, which is the same on every shelf.
import ./areas
import ./occupancy { Occupancy }
import ./library { Library, NonNegative, Shelf, is_consistent, marks_of }
import ./spacing

// Gives the shelves their margin, and returns it. One that isn't set is reduced as far as the
// collection needs, which is to 0 if it doesn't fit at all.
pub fn settle(edit library: Library) -> NonNegative {
  proved require is_consistent(library)
  claim identical(library, with_margin(old library, result))
  claim is_consistent(library)
  claim least(old library) <= result <= most(old library)
  claim result == least(old library) or fits(library)
  claim result == most(old library) or not fits(with_margin(old library, result + 1))
  claim never panics
  claim terminates

  wanted: NonNegative = library.config.get(:margin_mm)
  set_all(edit library, wanted)
  if library.config.is_set(:margin_mm) or can_fit(library) { return wanted }

  var margin: NonNegative = 0, too_wide = wanted
  while too_wide - margin > 1 {
    invariant margin < too_wide <= wanted
    invariant every other in 0..=wanted {
      identical(with_margin(library, other), with_margin(old library, other))
    }

    invariant margin == 0 or fits(with_margin(old library, margin))
    invariant not fits(with_margin(old library, too_wide))

    middle = margin + (too_wide - margin) / 2
    set_all(edit library, middle)
    if can_fit(library) { margin = middle } else { too_wide = middle }
  }

  set_all(edit library, margin)
  margin
}

fn can_fit(library: Library) -> Bool {
  proved require is_consistent(library)
  claim result == fits(library)

  // With nothing marked, the one area has the library's own shelves, which needn't be copied.
  if library.runs.size > 0 and not library.runs.any(run => run.is_marked) {
    proof occupancy.whole_library_is_an_area(library)
    return spacing.can_fit(library.shelves, library.runs)
  }

  areas.can_fit(Occupancy(library), library.marks())
}

fn set_all(edit library: Library, margin: NonNegative) {
  proved require is_consistent(library)
  claim identical(library, with_margin(old library, margin)) and is_consistent(library)

  for edit shelf in library.shelves { shelf.margin = margin }
}

pub spec fn with_margin(library: Library, margin: NonNegative) -> Library {
  Library { ..library, shelves: library.shelves.map(shelf => Shelf { ..shelf, margin }) }
}

// The narrowest and the widest margin that a plan may have.
pub spec fn least(library: Library) -> Int {
  if library.config.is_set(:margin_mm) { library.config.get(:margin_mm) } else { 0 }
}

pub spec fn most(library: Library) -> Int {
  if library.config.is_set(:margin_mm) { library.config.get(:margin_mm) } else { 25 }
}

pub spec fn fits(library: Library) -> Bool { areas.all_fit(library, marks_of(library.runs)) }
