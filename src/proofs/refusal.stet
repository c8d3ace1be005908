// Packing tight is the best that can be done, since it never gets further than any layout does.
part of plan

spec fn shelved(holdings: [Holding], run_count: Size) -> [Int] {
  claim result.size == run_count
  claim every run in 0..run_count { result[run] == length_of_run(holdings, run) }

  range_list(0, run_count).map(run => length_of_run(holdings, run))
}

// Where on the track the last book ends.
spec fn extent(shelves: [Shelf], holdings: [Holding]) -> Int {
  last = holdings.last() else return 0
  track.shelving(shelves[..min(last.shelf, shelves.size)]) + length_on_shelf(holdings, last.shelf)
}

proof fn nothing_more_to_pack(shelves: [Shelf], runs: [Run], spaces: [Int], end: Int) {
  require 0 <= end <= runs.size == spaces.size, every at in end..runs.size { spaces[at] == 0 }
  claim packing.pack_end(shelves, runs, spaces, 0)
    == packing.pack_end(shelves, runs[..end], spaces[..end], 0)

  last = runs.size - 1
  if end <= last {
    nothing_more_to_pack(shelves, runs[..last], spaces[..last], end)
  }
}

proof fn packs_no_further(shelves: [Shelf], runs: [Run], holdings: [Holding]) {
  require is_in_order(holdings)
  require every holding in holdings {
    holding.shelf < shelves.size
      and holding.run < runs.size
      and runs[holding.run].height <= shelves[holding.shelf].clearance
  }

  require every at, shelf in shelves { length_on_shelf(holdings, at) <= shelf.usable() }
  claim packing.pack_end(shelves, runs, shelved(holdings, runs.size), 0)
    <= extent(shelves, holdings)
    <= track.shelving(shelves)

  spaces = shelved(holdings, runs.size)
  if holdings.last() is some(last) {
    Holding { shelf, run, .. } = last
    earlier = holdings[..holdings.size - 1]
    before = shelved(earlier, runs.size)
    packs_no_further(shelves, runs, earlier)
    last_is_furthest(holdings, holdings.size - 1)
    nothing_more_to_pack(shelves, runs, before, run + 1)
    nothing_more_to_pack(shelves, runs, spaces, run + 1)
    packing.around(shelves, runs, before, run, 0)
    packing.around(shelves, runs, spaces, run, 0)
    prove spaces[..run] == before[..run] and spaces[run] == before[run] + last.length

    start = track.shelving(shelves[..shelf]) + length_on_shelf(earlier, shelf)
    if earlier.last() is some(previous) and previous.shelf < shelf {
      track.room_on_shelf(shelves[..shelf], previous.shelf, 0)
    }

    track.room_on_shelf(shelves, shelf, runs[run].height)
    prove extent(shelves, holdings) == start + last.length
    prove track.room(shelves, runs[run].height, start, start + last.length) == last.length
  } else {
    nothing_more_to_pack(shelves, runs, spaces, 0)
  }
}

proof fn any_layout_fits(library: Library, holdings: [Holding]) {
  require is_layout(library.shelves, library.runs, holdings)
  claim packing.fits(library.shelves, library.runs, spacing.lengths(library.runs))

  packs_no_further(library.shelves, library.runs, holdings)
}

// If the collection doesn't fit with `margin`, it can't be shelved with a wider one.
proof fn no_wider_margin(library: Library, margin: NonNegative) {
  require not margins.fits(with_margin(library, margin))
  claim every wider in margin..=margins.most(library) {
    every holdings: List<Holding> {
      not is_layout(with_margin(library, wider).shelves, library.runs, holdings)
    }
  } by {
    if is_layout(with_margin(library, wider).shelves, library.runs, holdings) {
      any_layout_fits(with_margin(library, margin), holdings)
    }
  }
}
