// Why no kept book moves, and why a shelf that several areas and kept runs share isn't overfilled.
part of plan

spec fn is_planned(library: Library, kept: [Bool], spaces: [Int], holdings: [Holding]) -> Bool {
  is_consistent(library)
    and can_stay(library, kept)
    and spaces.size == kept.size
    and areas.is_spread(library, kept, spaces, holdings)
}

// The run after the kept run `first`, or after the area that starts with it.
spec fn next_boundary(kept: [Bool], first: Int) -> Int {
  if 0 <= first < kept.size and not kept[first] { area_end(kept, first) } else { first + 1 }
}

proof fn held_adds_up(holdings: [Holding], shelf: Int, first: Int, middle: Int, end: Int) {
  require first <= middle <= end
  claim held(holdings, shelf, first, end)
    == held(holdings, shelf, first, middle) + held(holdings, shelf, middle, end)
}

proof fn all_held(library: Library, holdings: [Holding], shelf: Int) {
  require is_whole_collection(library.shelves, library.runs, holdings)
  claim held(holdings, shelf, 0, library.runs.size) == length_on_shelf(holdings, shelf)
}

// What the kept run `first`, or the area that starts with it, leaves on a shelf.
proof fn one_step(
  library: Library,
  kept: [Bool],
  spaces: [Int],
  holdings: [Holding],
  shelf: Int,
  first: Int,
) {
  require is_planned(library, kept, spaces, holdings), 0 <= shelf < library.shelves.size
  require first < kept.size, areas.is_between_areas(kept, first)

  spec end = next_boundary(kept, first)
  spec length = held(holdings, shelf, first, end)
  claim first < end and areas.is_between_areas(kept, end)
  claim run_start(library.runs, first) < run_start(library.runs, end)
  claim if kept[first] {
    length
      == held(library.survey, shelf, first, end)
      == overlap(
        library.survey,
        shelf,
        run_start(library.runs, first),
        run_start(library.runs, end),
      )
  } else {
    length <= part_of(library, shelf, first, end).usable()
  }

  prove is_placed(library, kept, spaces, holdings, first)
  held_by_position(library.shelves, library.runs, library.survey, shelf, first, end)
}

// On a shelf with books of the kept run `run`, the runs `first..end` stay within their part.
proof fn within_reach(
  library: Library,
  kept: [Bool],
  spaces: [Int],
  holdings: [Holding],
  shelf: Int,
  run: Int,
  first: Int,
  end: Int,
) {
  require is_planned(library, kept, spaces, holdings), 0 <= shelf < library.shelves.size
  require 0 <= run < kept.size, kept[run], held(library.survey, shelf, run, run + 1) > 0
  require first <= end, areas.is_between_areas(kept, first), areas.is_between_areas(kept, end)
  claim held(holdings, shelf, first, end)
    <= reach(library, shelf, end) - reach(library, shelf, first)
  decreases end - first

  if first < end {
    next = next_boundary(kept, first)
    one_step(library, kept, spaces, holdings, shelf, first)
    shares_are_in_order(
      library,
      shelf,
      run_start(library.runs, first),
      run_start(library.runs, next),
    )

    within_reach(library, kept, spaces, holdings, shelf, run, next, end)
    held_adds_up(holdings, shelf, first, next, end)
  }
}

// A shelf with no kept books belongs to one area at most, and to none that starts beyond it.
proof fn within_usable(
  library: Library,
  kept: [Bool],
  spaces: [Int],
  holdings: [Holding],
  shelf: Int,
  first: Int,
) {
  require is_planned(library, kept, spaces, holdings), 0 <= shelf < library.shelves.size
  require not has_kept_books(library, kept, shelf), areas.is_between_areas(kept, first)

  spec start = before_shelf(library.survey, shelf)
  spec position = run_start(library.runs, first)
  spec is_passed = first == kept.size or start < position or (start == position and kept[first])
  claim held(holdings, shelf, first, kept.size)
    <= if is_passed { 0 } else { library.shelves[shelf].usable() }

  decreases kept.size - first

  if first < kept.size {
    next = next_boundary(kept, first)
    one_step(library, kept, spaces, holdings, shelf, first)
    shares_are_in_order(library, shelf, position, run_start(library.runs, next))
    if not kept[first] and occupancy.is_shared(library, shelf, first, next) {
      survey_is_within_widths(library)
      if first > 0 { one_step(library, kept, spaces, holdings, shelf, first - 1) }
      if next < kept.size { one_step(library, kept, spaces, holdings, shelf, next) }

      // Neither neighbor has books on the shelf, so it lies beyond one, and isn't the area's.
      prove held(holdings, shelf, first, next) == 0
    }

    within_usable(library, kept, spaces, holdings, shelf, next)
    held_adds_up(holdings, shelf, first, next, kept.size)
  }
}

// As much of a kept run comes before each shelf as did in the survey.
proof fn stays_put(
  library: Library,
  kept: [Bool],
  spaces: [Int],
  holdings: [Holding],
  shelf: Int,
  run: Int,
) {
  require is_planned(library, kept, spaces, holdings), 0 <= shelf <= library.shelves.size
  require 0 <= run < kept.size, kept[run]

  spec start = run_start(library.runs, run)
  spec end = run_start(library.runs, run + 1)
  claim min(max(before_shelf(holdings, shelf), start), end)
    == min(max(before_shelf(library.survey, shelf), start), end)

  if shelf > 0 {
    stays_put(library, kept, spaces, holdings, shelf - 1, run)
    one_step(library, kept, spaces, holdings, shelf - 1, run)
    held_by_position(library.shelves, library.runs, holdings, shelf - 1, run, run + 1)
  }
}

// A shelf that ends filled into its margin has only books that it had before.
proof fn stays_within_margin(
  library: Library,
  kept: [Bool],
  spaces: [Int],
  holdings: [Holding],
  shelf: Int,
) {
  require is_planned(library, kept, spaces, holdings), 0 <= shelf < library.shelves.size
  claim is_within_margin(library, kept, holdings, shelf)
  claim length_on_shelf(holdings, shelf) <= library.shelves[shelf].usable()
    or (before_shelf(library.survey, shelf) <= before_shelf(holdings, shelf)
      and before_shelf(holdings, shelf + 1) <= before_shelf(library.survey, shelf + 1))

  all_held(library, holdings, shelf)
  if range_list(0, kept.size)
        .first_where(run => kept[run] and held(library.survey, shelf, run, run + 1) > 0)
      is some(run) {
    shares_are_in_order(library, shelf, 0, run_start(library.runs, kept.size))
    within_reach(library, kept, spaces, holdings, shelf, run, 0, kept.size)
    if free_on(library, shelf) == 0 {
      has_no_new_books(library, kept, spaces, holdings, shelf, run)
    }
  } else {
    within_usable(library, kept, spaces, holdings, shelf, 0)
  }
}

proof fn has_no_new_books(
  library: Library,
  kept: [Bool],
  spaces: [Int],
  holdings: [Holding],
  shelf: Int,
  run: Int,
) {
  require is_planned(library, kept, spaces, holdings), 0 <= shelf < library.shelves.size
  require 0 <= run < kept.size, kept[run], held(library.survey, shelf, run, run + 1) > 0
  require free_on(library, shelf) == 0
  claim before_shelf(library.survey, shelf) <= before_shelf(holdings, shelf)
  claim before_shelf(holdings, shelf + 1) <= before_shelf(library.survey, shelf + 1)

  whole_length(library.shelves, library.runs, holdings)
  one_step(library, kept, spaces, holdings, shelf, run)
  stays_put(library, kept, spaces, holdings, shelf, run)
  stays_put(library, kept, spaces, holdings, shelf + 1, run)
  shares_are_in_order(library, shelf, 0, run_start(library.runs, run))
  within_reach(library, kept, spaces, holdings, shelf, run, 0, run)
  within_reach(library, kept, spaces, holdings, shelf, run, run + 1, kept.size)
  held_by_position(library.shelves, library.runs, holdings, shelf, 0, run)
  held_by_position(library.shelves, library.runs, holdings, shelf, run + 1, kept.size)
}

proof fn is_a_fair_move(
  library: Library,
  kept: [Bool],
  spaces: [Int],
  holdings: [Holding],
  move: Move,
) {
  require is_planned(library, kept, spaces, holdings), move.to < library.shelves.size
  require 0 < move.fills_to <= length_on_shelf(holdings, move.to)
  require moves.goes_to_final_shelf(move, loads_of(holdings, library.shelves.size))
  require moves.is_to_new_shelf(move, loads_of(library.survey, library.shelves.size))
  claim can_take(library, move) and leaves_kept_runs(library, kept, move)

  shelves_add_up(holdings, library.shelves.size, move.to)
  shelves_add_up(holdings, library.shelves.size, move.to + 1)
  shelves_add_up(library.survey, library.shelves.size, move.to)
  shelves_add_up(library.survey, library.shelves.size, move.to + 1)
  stays_within_margin(library, kept, spaces, holdings, move.to)
  final_shelf_takes_them(library, holdings, move)
  prove every run, is_kept in kept { not (is_kept and carries(move, library.runs, run)) } by {
    if is_kept {
      stays_put(library, kept, spaces, holdings, move.to, run)
      stays_put(library, kept, spaces, holdings, move.to + 1, run)
    }
  }
}
