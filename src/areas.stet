// Plans around the runs that are kept. Neighboring runs that aren't kept form an area, which is
// shared out and spread as if it were a whole library. `kept` says of each run whether it's kept.
part proofs/areas

import ./layout
import ./library {
  Holding, Library, RunRange, can_stay, held, held_by_position, is_consistent, is_in_order,
  is_layout, is_whole_collection, length_of_run, length_on_shelf, overlap, run_start,
  survey_is_within_widths,
}
import ./occupancy {
  Occupancy, area_shelves, first_area_shelf_of, last_area_shelf_of, own_room_of, part_of,
}
import ./packing
import ./spacing

// The area that `run` is in.
pub fn around(kept: [Bool], run: Size) -> RunRange {
  proved require run < kept.size and not kept[run]
  claim starts_area(kept, result.first) and result.end == area_end(kept, result.first)
  claim result.first <= run < result.end
  claim never panics
  claim terminates

  widen(RunRange { first: run, end: run }, kept)
}

// These runs, and those on each side as far as the nearest that's kept.
pub fn widen(range: RunRange, kept: [Bool]) -> RunRange {
  proved require range.first <= kept.size

  var first = range.first
  while first > 0 and not kept[first - 1] { first -= 1 }

  RunRange { first, end: end_of_area(kept, range.end) }
}

// The area that starts with the run `first`, if one does.
fn starting_at(kept: [Bool], first: Size) -> RunRange? {
  proved require first < kept.size
  claim (result is not none) == starts_area(kept, first)
  claim if result is some(area) { area.first == first and area.end == area_end(kept, first) }
  claim never panics
  claim terminates

  if kept[first] or (first > 0 and not kept[first - 1]) { return none }
  RunRange { first, end: end_of_area(kept, first) }
}

fn end_of_area(kept: [Bool], first: Size) -> Size {
  claim result == area_end(kept, first)
  claim never panics
  claim terminates

  var end = first
  while end < kept.size and not kept[end] { end += 1 }

  end
}

pub fn can_fit(occupancy: Occupancy, kept: [Bool]) -> Bool {
  proved require kept.size == occupancy.library.runs.size
  claim result == all_fit(occupancy.library, kept)
  claim never panics
  claim terminates

  for run in 0..kept.size {
    RunRange { first, end } = starting_at(kept, run) else continue
    if not spacing.can_fit(occupancy.shelves_for(first, end), occupancy.library.runs[first..end]) {
      return false
    }
  }

  true
}

// Returns how much shelving each run gets, for its books and its room together.
pub fn allot(occupancy: Occupancy, kept: [Bool]) -> List<Int> {
  proved require kept.size == occupancy.library.runs.size
  claim succeeds == all_fit(occupancy.library, kept)
  claim if succeeds { is_sharing(occupancy.library, kept, result) }
  claim never panics
  claim terminates

  runs = occupancy.library.runs
  var spaces = List<Int>()
  while spaces.size < runs.size {
    invariant is_between_areas(kept, spaces.size)

    // The runs that have been reached have their final shares.
    invariant every run in 0..spaces.size { has_its_share(occupancy.library, kept, spaces, run) }

    decreases runs.size - spaces.size

    first = spaces.size
    if kept[first] {
      spaces.push(runs[first].length + occupancy.own_room(first))
    } else {
      end = end_of_area(kept, first)
      spaces.append(spacing.allot(occupancy.shelves_for(first, end), runs[first..end]))
    }
  }

  spaces
}

// Returns where the books end up.
pub fn spread(occupancy: Occupancy, kept: [Bool], spaces: [Int]) -> List<Holding> {
  proved require can_stay(occupancy.library, kept) and is_sharing(occupancy.library, kept, spaces)
  claim is_spread(occupancy.library, kept, spaces, result)
  claim never panics
  claim terminates

  var holdings = List<Holding>(), first = 0
  while first < kept.size {
    invariant is_spread_up_to(occupancy.library, kept, spaces, holdings, first)
    decreases kept.size - first

    if kept[first] {
      own = occupancy.holdings(first, first + 1)
      proof after_kept_run(occupancy.library, kept, spaces, holdings, first, own)
      holdings.extend(own)
      first += 1
    } else {
      end = end_of_area(kept, first)
      placed = spread_area(occupancy, first, end, spaces[first..end])
      proof after_area(occupancy.library, kept, spaces, holdings, first, placed)
      holdings.append(placed)
      first = end
    }
  }

  holdings
}

fn spread_area(occupancy: Occupancy, first: Size, end: Size, spaces: [Int]) -> List<Holding> {
  proved require is_fair_share(occupancy.library, first, end, spaces)
  claim is_area_layout(occupancy.library, first, end, spaces, result)
  claim never panics
  claim terminates

  proof survey_is_within_widths(occupancy.library)
  runs = occupancy.library.runs[first..end]
  from = occupancy.first_area_shelf(first)
  own = layout.spread(
    occupancy.shelves_for(first, end),
    runs,
    occupancy.holdings(first, end),
    spaces,
  )
  placed =
    own.map(holding => Holding { ..holding, shelf: from + holding.shelf, run: first + holding.run })
  proof renumbered(occupancy.library, first, end, spaces, own, placed)
  placed
}

// The shelving in areas that no run gets, because it's too low for those that pass it.
pub fn unused(occupancy: Occupancy, kept: [Bool], spaces: [Int]) -> Int {
  require kept.size == occupancy.library.runs.size

  var total = 0
  for run in 0..kept.size {
    RunRange { first, end } = starting_at(kept, run) else continue
    total += occupancy.shelves_for(first, end).sum(shelf => shelf.usable())
      - spaces[first..end].sum()
  }

  total
}

pub spec fn starts_area(kept: [Bool], first: Int) -> Bool {
  0 <= first < kept.size and not kept[first] and (first == 0 or kept[first - 1])
}

pub spec fn area_end(kept: [Bool], first: Int) -> Int {
  claim result >= first
  claim if 0 <= first <= kept.size {
    result <= kept.size
      and (result == kept.size or kept[result])
      and every run in first..result { not kept[run] }
  }

  decreases max(kept.size - first, 0)

  if 0 <= first < kept.size and not kept[first] { area_end(kept, first + 1) } else { first }
}

pub spec fn area_fits(library: Library, first: Int, end: Int) -> Bool {
  if not (0 <= first < end <= library.runs.size) { return false }
  runs = library.runs[first..end]
  packing.fits(area_shelves(library, first, end), runs, spacing.lengths(runs))
}

pub spec fn all_fit(library: Library, kept: [Bool]) -> Bool {
  every first in 0..kept.size {
    if starts_area(kept, first) { area_fits(library, first, area_end(kept, first)) }
  }
}

// The runs `first..end` have these spaces, which fit their shelving and share it fairly.
pub spec fn is_fair_share(library: Library, first: Int, end: Int, spaces: [Int]) -> Bool {
  opaque
  if not (0 <= first < end <= library.runs.size) { return false }
  shelves = area_shelves(library, first, end)
  runs = library.runs[first..end]
  packing.are_enough(runs, spaces)
    and packing.fits(shelves, runs, spaces)
    and spacing.is_fair(shelves, runs, spaces)
}

// A kept run has its own room, and an area that starts with `run` is shared fairly.
pub spec fn has_its_share(library: Library, kept: [Bool], spaces: [Int], run: Int) -> Bool {
  if not (0 <= run < spaces.size <= kept.size == library.runs.size) { return false }
  if kept[run] {
    return spaces[run] == library.runs[run].length + own_room_of(library, run)
  }

  end = area_end(kept, run)
  not starts_area(kept, run)
    or (end <= spaces.size and is_fair_share(library, run, end, spaces[run..end]))
}

pub spec fn is_sharing(library: Library, kept: [Bool], spaces: [Int]) -> Bool {
  kept.size == library.runs.size
    and packing.are_enough(library.runs, spaces)
    and every run in 0..spaces.size { has_its_share(library, kept, spaces, run) }
}

// The holdings have all the books, in order, on shelves that clear them.
pub spec fn is_spread(library: Library, kept: [Bool], spaces: [Int], holdings: [Holding]) -> Bool {
  is_whole_collection(library.shelves, library.runs, holdings)
    and every holding in holdings { layout.is_cleared(library.shelves, library.runs, holding) }
    and every run in 0..kept.size { is_placed(library, kept, spaces, holdings, run) }
}

// A kept run has the same length on each shelf as before, and an area that starts with `run` is
// within its shelving.
pub spec fn is_placed(
  library: Library,
  kept: [Bool],
  spaces: [Int],
  holdings: [Holding],
  run: Int,
) -> Bool {
  opaque
  if not (0 <= run < kept.size == spaces.size) { return false }
  if kept[run] {
    return every shelf in 0..library.shelves.size {
      held(holdings, shelf, run, run + 1) == held(library.survey, shelf, run, run + 1)
    }
  }

  end = area_end(kept, run)
  not starts_area(kept, run) or is_within_area(library, run, end, spaces[run..end], holdings)
}

// No shelf has more of the runs `first..end` than their part of it, and each keeps to its space.
pub spec fn is_within_area(
  library: Library,
  first: Int,
  end: Int,
  spaces: [Int],
  holdings: [Holding],
) -> Bool {
  every shelf in 0..library.shelves.size {
    held(holdings, shelf, first, end) <= part_of(library, shelf, first, end).usable()
  }
    and every holding in holdings {
      if first <= holding.run < end { is_in_its_space(library, first, end, spaces, holding) }
    }
}

spec fn is_in_its_space(
  library: Library,
  first: Int,
  end: Int,
  spaces: [Int],
  holding: Holding,
) -> Bool {
  opaque
  from = first_area_shelf_of(library, first)
  0 <= first <= holding.run < end <= library.runs.size
    and from <= holding.shelf
    and layout.is_in_its_space(
      area_shelves(library, first, end),
      library.runs[first..end],
      spaces,
      Holding { ..holding, shelf: holding.shelf - from, run: holding.run - first },
    )
}
