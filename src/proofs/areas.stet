// Why the areas and the kept runs add up to one sharing, and to one layout.
part of areas

// No area has runs on both sides of the start of `run`.
pub spec fn is_between_areas(kept: [Bool], run: Int) -> Bool {
  0 <= run <= kept.size and (run == 0 or run == kept.size or kept[run - 1] or kept[run])
}

// The holdings have just the runs `first..end`, in order, on shelves that clear them.
spec fn has_runs(library: Library, holdings: [Holding], first: Int, end: Int) -> Bool {
  is_in_order(holdings)
    and every holding in holdings {
      first <= holding.run < end and layout.is_cleared(library.shelves, library.runs, holding)
    }
    and every run in 0..library.runs.size {
      length_of_run(holdings, run) == if first <= run < end { library.runs[run].length } else { 0 }
    }
}

spec fn is_area_layout(
  library: Library,
  first: Int,
  end: Int,
  spaces: [Int],
  holdings: [Holding],
) -> Bool {
  has_runs(library, holdings, first, end)
    and is_within_area(library, first, end, spaces, holdings)
    and every holding in holdings {
      first_area_shelf_of(library, first) <= holding.shelf <= last_area_shelf_of(library, end)
    }
}

proof fn sums_renumbered(
  own: [Holding],
  placed: [Holding],
  from: Int,
  first: Int,
  end: Int,
  shelf: Int,
  run: Int,
) {
  require own.size == placed.size
  require every at, holding in placed {
    holding.shelf == from + own[at].shelf
      and holding.run == first + own[at].run
      and holding.run < end
      and holding.length == own[at].length
  }

  claim held(placed, shelf, first, end) == length_on_shelf(own, shelf - from)
  claim length_of_run(placed, run) == length_of_run(own, run - first)

  last = own.size - 1
  if last >= 0 {
    sums_renumbered(own[..last], placed[..last], from, first, end, shelf, run)
  }
}

// An area's own layout, with the library's numbers for its shelves and its runs.
proof fn renumbered(
  library: Library,
  first: Int,
  end: Int,
  spaces: [Int],
  own: [Holding],
  placed: [Holding],
) {
  require is_consistent(library), 0 <= first < end <= library.runs.size, own.size == placed.size

  spec from = first_area_shelf_of(library, first)
  spec shelves = area_shelves(library, first, end)

  require is_layout(shelves, library.runs[first..end], own)
  require every holding in own {
    layout.is_in_its_space(shelves, library.runs[first..end], spaces, holding)
  }

  require every at, holding in placed {
    holding.shelf == from + own[at].shelf
      and holding.run == first + own[at].run
      and holding.length == own[at].length
  }

  claim is_area_layout(library, first, end, spaces, placed)

  prove every at, holding in placed {
    layout.is_cleared(library.shelves, library.runs, holding)
      and is_in_its_space(library, first, end, spaces, holding)
  } by {
    prove shelves[own[at].shelf] == part_of(library, holding.shelf, first, end)
  }

  prove every shelf in 0..library.shelves.size {
    held(placed, shelf, first, end) <= part_of(library, shelf, first, end).usable()
  } by {
    sums_renumbered(own, placed, from, first, end, shelf, 0)
  }
}

// The last shelf that the runs before `run` can have reached.
spec fn frontier(library: Library, kept: [Bool], run: Int) -> Int {
  if 0 < run <= kept.size and not kept[run - 1] {
    last_area_shelf_of(library, run)
  } else {
    first_area_shelf_of(library, run)
  }
}

spec fn is_spread_up_to(
  library: Library,
  kept: [Bool],
  spaces: [Int],
  holdings: [Holding],
  end: Int,
) -> Bool {
  is_between_areas(kept, end)
    and has_runs(library, holdings, 0, end)
    and every holding in holdings { holding.shelf <= frontier(library, kept, end) }
    and every run in 0..end { is_placed(library, kept, spaces, holdings, run) }
}

// Other runs' holdings, before or after them, make no difference to a kept run or an area.
proof fn stays_placed(
  library: Library,
  kept: [Bool],
  spaces: [Int],
  earlier: [Holding],
  later: [Holding],
  cut: Int,
  run: Int,
) {
  require is_between_areas(kept, cut), 0 <= run < kept.size
  require every holding in earlier { holding.run < cut },
    every holding in later { holding.run >= cut }
  require is_placed(library, kept, spaces, if run < cut { earlier } else { later }, run)
  claim is_placed(library, kept, spaces, earlier + later, run)
}

proof fn joined(
  library: Library,
  kept: [Bool],
  spaces: [Int],
  earlier: [Holding],
  later: [Holding],
  first: Int,
  end: Int,
) {
  require is_spread_up_to(library, kept, spaces, earlier, first),
    first < end,
    is_between_areas(kept, end)
  require has_runs(library, later, first, end)
  require frontier(library, kept, first) <= frontier(library, kept, end)
  require every holding in later {
    frontier(library, kept, first) <= holding.shelf <= frontier(library, kept, end)
  }

  require every run in first..end { is_placed(library, kept, spaces, later, run) }
  claim is_spread_up_to(library, kept, spaces, earlier + later, end)

  prove every run in 0..end { is_placed(library, kept, spaces, earlier + later, run) } by {
    stays_placed(library, kept, spaces, earlier, later, first, run)
  }
}

proof fn after_area(
  library: Library,
  kept: [Bool],
  spaces: [Int],
  holdings: [Holding],
  first: Int,
  placed: [Holding],
) {
  require is_consistent(library),
    kept.size == spaces.size == library.runs.size,
    starts_area(kept, first)
  require is_spread_up_to(library, kept, spaces, holdings, first)

  spec end = area_end(kept, first)

  require is_area_layout(library, first, end, spaces[first..end], placed)

  claim is_spread_up_to(library, kept, spaces, holdings + placed, end)

  joined(library, kept, spaces, holdings, placed, first, end)
}

// A holding has some of its run's positions, on its shelf.
proof fn is_somewhere(library: Library, holding: Holding) {
  require is_consistent(library), library.survey.has(holding)
  claim overlap(
    library.survey,
    holding.shelf,
    run_start(library.runs, holding.run),
    run_start(library.runs, holding.run + 1),
  ) > 0

  held_by_position(
    library.shelves,
    library.runs,
    library.survey,
    holding.shelf,
    holding.run,
    holding.run + 1,
  )
}

proof fn after_kept_run(
  library: Library,
  kept: [Bool],
  spaces: [Int],
  holdings: [Holding],
  run: Int,
  own: [Holding],
) {
  require is_consistent(library),
    can_stay(library, kept),
    kept.size == spaces.size,
    0 <= run < kept.size,
    kept[run]
  require is_spread_up_to(library, kept, spaces, holdings, run)
  require is_in_order(own), own == library.survey.filter(holding => run <= holding.run < run + 1)
  claim is_spread_up_to(library, kept, spaces, holdings + own, run + 1)

  prove every holding in own {
    frontier(library, kept, run) <= holding.shelf <= frontier(library, kept, run + 1)
  } by {
    is_somewhere(library, holding)
  }

  joined(library, kept, spaces, holdings, own, run, run + 1)
}
