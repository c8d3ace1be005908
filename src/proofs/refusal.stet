// Packing tight is the best that can be done, since it never gets further than any layout does.
part of plan

spec fn shelved(holdings: [Holding], run_count: Size) -> [Int] {
  claim result.size == run_count
  claim every run in 0..run_count { result[run] == length_of_run(holdings, run) }

  range_list(0, run_count).map(run => length_of_run(holdings, run))
}

// Where on the track the last book ends.
spec fn extent(shelves: [Shelf], holdings: [Holding]) -> Int {
  last = holdings.last() else return 0
  track.shelving(shelves[..min(last.shelf, shelves.size)]) + length_on_shelf(holdings, last.shelf)
}

proof fn nothing_more_to_pack(shelves: [Shelf], runs: [Run], spaces: [Int], end: Int) {
  require 0 <= end <= runs.size == spaces.size, every at in end..runs.size { spaces[at] == 0 }
  claim packing.pack_end(shelves, runs, spaces, 0)
    == packing.pack_end(shelves, runs[..end], spaces[..end], 0)

  last = runs.size - 1
  if end <= last {
    nothing_more_to_pack(shelves, runs[..last], spaces[..last], end)
  }
}

proof fn packs_no_further(shelves: [Shelf], runs: [Run], holdings: [Holding]) {
  require is_in_order(holdings)
  require every holding in holdings {
    holding.shelf < shelves.size
      and holding.run < runs.size
      and runs[holding.run].height <= shelves[holding.shelf].clearance
  }

  require every at, shelf in shelves { length_on_shelf(holdings, at) <= shelf.usable() }
  claim packing.pack_end(shelves, runs, shelved(holdings, runs.size), 0)
    <= extent(shelves, holdings)
    <= track.shelving(shelves)

  spaces = shelved(holdings, runs.size)
  if holdings.last() is some(last) {
    Holding { shelf, run, .. } = last
    earlier = holdings[..holdings.size - 1]
    before = shelved(earlier, runs.size)
    packs_no_further(shelves, runs, earlier)
    last_is_furthest(holdings, holdings.size - 1)
    nothing_more_to_pack(shelves, runs, before, run + 1)
    nothing_more_to_pack(shelves, runs, spaces, run + 1)
    packing.around(shelves, runs, before, run, 0)
    packing.around(shelves, runs, spaces, run, 0)
    prove spaces[..run] == before[..run] and spaces[run] == before[run] + last.length

    start = track.shelving(shelves[..shelf]) + length_on_shelf(earlier, shelf)
    if earlier.last() is some(previous) and previous.shelf < shelf {
      track.room_on_shelf(shelves[..shelf], previous.shelf, 0)
    }

    track.room_on_shelf(shelves, shelf, runs[run].height)
    prove extent(shelves, holdings) == start + last.length
    prove track.room(shelves, runs[run].height, start, start + last.length) == last.length
  } else {
    nothing_more_to_pack(shelves, runs, spaces, 0)
  }
}

proof fn any_layout_fits(shelves: [Shelf], runs: [Run], holdings: [Holding]) {
  require is_layout(shelves, runs, holdings)
  claim packing.fits(shelves, runs, spacing.lengths(runs))

  packs_no_further(shelves, runs, holdings)
}

// A narrower margin leaves an area no less of a shelf, or else still enough for all its books.
proof fn part_grows(narrow: Library, wide: Library, shelf: Int, first: Int, end: Int) {
  require is_consistent(narrow), is_consistent(wide), is_narrower(narrow, wide)
  require 0 <= shelf < narrow.shelves.size, 0 <= first < end <= narrow.runs.size

  spec start = run_start(narrow.runs, first)
  spec stop = run_start(narrow.runs, end)
  claim part_of(narrow, shelf, first, end).clearance == part_of(wide, shelf, first, end).clearance
  claim part_of(narrow, shelf, first, end).is_closed
    or part_of(narrow, shelf, first, end).usable()
      >= min(part_of(wide, shelf, first, end).usable(), stop - start)
  claim part_of(narrow, shelf, first, end).is_closed == part_of(wide, shelf, first, end).is_closed

  load = length_on_shelf(narrow.survey, shelf)
  shares_are_in_order(narrow, shelf, start, stop)
  occupancy.both_shares_grow(
    free_on(wide, shelf),
    free_on(narrow, shelf),
    books_until(narrow.survey, shelf, start),
    load,
  )
  occupancy.both_shares_grow(
    free_on(wide, shelf),
    free_on(narrow, shelf),
    books_until(narrow.survey, shelf, stop),
    load,
  )
}

// The libraries differ only in their margins.
spec fn is_narrower(narrow: Library, wide: Library) -> Bool {
  narrow.runs == wide.runs
    and narrow.survey == wide.survey
    and narrow.shelves.size == wide.shelves.size
    and every at, shelf in narrow.shelves {
      shelf.margin <= wide.shelves[at].margin
        and shelf == Shelf { ..wide.shelves[at], margin: shelf.margin }
    }
}

proof fn suits_narrower(narrow: Library, wide: Library, first: Int, end: Int, holdings: [Holding]) {
  require is_consistent(narrow),
    is_consistent(wide),
    is_narrower(narrow, wide),
    0 <= first < end <= narrow.runs.size

  spec runs = narrow.runs[first..end]
  spec shelves = area_shelves(narrow, first, end)
  spec tighter = area_shelves(wide, first, end)

  require is_layout(tighter, runs, holdings)

  claim is_layout(shelves, runs, holdings)

  whole_length(tighter, runs, holdings)
  starts_in_part(narrow.runs, first, end, end - first)
  prove every at, shelf in shelves {
    shelf.clearance == tighter[at].clearance and length_on_shelf(holdings, at) <= shelf.usable()
  } by {
    part_grows(narrow, wide, first_area_shelf_of(narrow, first) + at, first, end)
  }
}

// If some area doesn't fit with `margin`, it can't be shelved with a wider one.
proof fn no_wider_margin(library: Library, margin: NonNegative) {
  require is_consistent(library), not margins.fits(with_margin(library, margin))
  claim every wider in margin..=margins.most(library) {
    cannot_be_shelved(with_margin(library, wider))
  } by {
    no_wider_layout(with_margin(library, margin), with_margin(library, wider))
  }
}

proof fn no_wider_layout(narrow: Library, wide: Library) {
  require is_consistent(narrow),
    is_consistent(wide),
    is_narrower(narrow, wide),
    not margins.fits(narrow)
  claim cannot_be_shelved(wide)

  marks = marks_of(narrow.runs)
  if range_list(0, marks.size).first_where(
    run => starts_area(marks, run) and not areas.area_fits(narrow, run, area_end(marks, run))
  ) is some(first) {
    end = area_end(marks, first)
    prove every holdings: List<Holding> {
      not is_layout(area_shelves(wide, first, end), wide.runs[first..end], holdings)
    } by {
      if is_layout(area_shelves(wide, first, end), wide.runs[first..end], holdings) {
        suits_narrower(narrow, wide, first, end, holdings)
        any_layout_fits(area_shelves(narrow, first, end), narrow.runs[first..end], holdings)
      }
    }
  }
}
