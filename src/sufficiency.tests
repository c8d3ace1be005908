import random
import ./model
import ./samples

test "the answer is the model's, as needs rise until there's no more room" (seed: u64) {
  var library = samples.random_library(seed, each(4, 12), max_shelves: 8, margin: each(0, 1))
  if library.runs.is_empty() { return }
  var needs = List.filled(library.runs.size, NonNegative(0)), rng = random.new(seed)
  expect can_keep_all(Occupancy(library), needs) == model.has_enough_room(library, needs)

  // From here on every book can stay, and most shelves have some room.
  for holding in library.survey {
    edit shelf = library.shelves[holding.shelf]
    shelf.is_closed = false
    shelf.width += rng.below(4)
    library.runs[holding.run].height = min(library.runs[holding.run].height, shelf.clearance)
  }

  library = samples.with_marks(library, seed, each(0, 4))
  for _ in 0..40 {
    run = rng.below(needs.size)
    if library.runs[run].is_marked { continue }
    step = 1 + rng.below(3)
    needs[run] += step
    is_enough = model.has_enough_room(library, needs)
    expect can_keep_all(Occupancy(library), needs) == is_enough
    if not is_enough { needs[run] -= step }
  }
}
