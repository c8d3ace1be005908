// Chooses the margin, which is the same on every shelf.
import ./library { Library, NonNegative, Shelf }
import ./spacing

// Gives the shelves their margin, and returns it. One that isn't set is reduced as far as the
// collection needs, which is to 0 if it doesn't fit at all.
pub fn settle(edit library: Library) -> NonNegative {
  wanted: NonNegative = library.config.get(:margin_mm)
  set_all(edit library, wanted)
  if library.config.is_set(:margin_mm) or spacing.can_fit(library.shelves, library.runs) {
    return wanted
  }

  var margin: NonNegative = 0, too_wide = wanted
  while too_wide - margin > 1 {
    middle = margin + (too_wide - margin) / 2
    set_all(edit library, middle)
    if spacing.can_fit(library.shelves, library.runs) { margin = middle } else { too_wide = middle }
  }

  set_all(edit library, margin)
  margin
}

fn set_all(edit library: Library, margin: NonNegative) {
  for edit shelf in library.shelves { shelf.margin = margin }
}
