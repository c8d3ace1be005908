// Says whether the stacks already have enough room, with the books where they stand.
//
// A plan allots room along the shelving, so a run's can end up on a neighbor's shelf, or be more
// than its share of one that they both use. Own room alone would then have a finished shift ask for
// another. `needs` has the room that each run needs, which is 0 for a marked one.
import ./library {
  Library, NonNegative, Positive, before_shelf, can_stay, is_consistent, length_on_shelf, run_start,
  survey_is_within_widths,
}
import ./occupancy {
  Occupancy, first_shelf_of, last_shelf_of, free_on, own_room_of, own_room_on, room_until,
  shares_are_in_order,
}

pub spec fn has_enough_room(library: Library, needs: [Int]) -> Bool {
  opaque
  every run, need in needs { 2 * own_room_of(library, run) >= need }
    and any division: Division { covers_needs(library, needs, division) }
}

// Some of a shelf's free space, counted for one run.
spec data Portion { shelf: Int, run: Int, room: Positive }

spec data Division { portions: List<Portion> }

spec fn counted_for_run(portions: [Portion], run: Int) -> Int {
  portions.sum(portion => if portion.run == run { portion.room } else { 0 })
}

spec fn counted_on_shelf(portions: [Portion], shelf: Int) -> Int {
  portions.sum(portion => if portion.shelf == shelf { portion.room } else { 0 })
}

// Every run has its need, and no millimeter is counted twice, or is a marked run's.
spec fn covers_needs(library: Library, needs: [Int], division: Division) -> Bool {
  portions = division.portions
  every portion in portions { may_count(library, portion.run, portion.shelf) }
    and every run, need in needs { counted_for_run(portions, run) >= need }
    and every shelf in 0..library.shelves.size {
      counted_on_shelf(portions, shelf) + marked_room(library, shelf, library.runs.size)
        <= free_on(library, shelf)
    }
}

spec fn may_count(library: Library, run: Int, shelf: Int) -> Bool {
  Library { shelves, runs, .. } = library
  0 <= run < runs.size
    and 0 <= shelf < shelves.size
    and runs[run].height <= shelves[shelf].clearance
    and (first_shelf_of(library, run) <= shelf <= last_shelf_of(library, run)
      or (run > 0 and shelf == last_shelf_of(library, run - 1))
      or (run + 1 < runs.size and shelf == first_shelf_of(library, run + 1)))
}

// The own room on this shelf of the marked runs before `end`.
spec fn marked_room(library: Library, shelf: Int, end: Int) -> Int {
  if not (0 < end <= library.runs.size) { return 0 }
  run = end - 1
  is_here = library.runs[run].is_marked
    and first_shelf_of(library, run) <= shelf <= last_shelf_of(library, run)
  marked_room(library, shelf, run) + if is_here { own_room_on(library, run, shelf) } else { 0 }
}

pub fn can_keep_all(occupancy: Occupancy, needs: [NonNegative]) -> Bool {
  proved require needs.size == occupancy.library.runs.size
  claim if result {
    can_stay(occupancy.library, needs.map(_ => true)) and has_enough_room(occupancy.library, needs)
  }

  claim never panics
  claim terminates

  Library { shelves, runs, survey, .. } = occupancy.library
  for holding in survey {
    if not shelves[holding.shelf].suits(runs[holding.run]) { return false }
  }

  for run, need in needs {
    if occupancy.own_room(run) < need.ceil_div(2) { return false }
  }

  can_divide(occupancy, needs)
}

// Each run in turn takes the earliest space that it may count. No other division leaves the later
// runs better off, since any that could use that space can also use what this run has left instead.
fn can_divide(occupancy: Occupancy, needs: [NonNegative]) -> Bool {
  proved require needs.size == occupancy.library.runs.size
  claim if result {
    any division: Division { covers_needs(occupancy.library, needs, division) }
  }

  claim never panics
  claim terminates

  var free = unmarked_room(occupancy)
  spec at_first = free
  spec var portions = List<Portion>()
  for run, need in needs {
    invariant free.size == at_first.size
      and every at, room in free { 0 <= room == at_first[at] - counted_on_shelf(portions, at) }

    var left = need
    for shelf in countable_shelves(occupancy, run) {
      invariant every portion in portions {
        may_count(occupancy.library, portion.run, portion.shelf)
      }

      invariant every earlier in 0..run { counted_for_run(portions, earlier) >= needs[earlier] }
      invariant left >= 0 and counted_for_run(portions, run) + left >= need

      length = min(left, free[shelf])
      if length == 0 { continue }
      free[shelf] -= length
      left -= length
      spec portions = portions + [Portion { shelf, run, room: length }]
    }

    if left > 0 { return false }
  }

  prove covers_needs(occupancy.library, needs, Division { portions })
  true
}

// They're in shelf order.
fn countable_shelves(occupancy: Occupancy, run: Size) -> List<Size> {
  proved require run < occupancy.library.runs.size
  claim every shelf in result { may_count(occupancy.library, run, shelf) }
  claim never panics

  Library { shelves, runs, .. } = occupancy.library
  var near = List<Size>()
  if run > 0 { near.push(occupancy.last_shelf(run - 1)) }
  for shelf in occupancy.first_shelf(run)..occupancy.last_shelf(run) + 1 { near.push(shelf) }
  if run + 1 < runs.size { near.push(occupancy.first_shelf(run + 1)) }
  near.filter(shelf => runs[run].height <= shelves[shelf].clearance)
}

// The free usable length of each shelf, without what's a marked run's own room.
fn unmarked_room(occupancy: Occupancy) -> List<Int> {
  spec library = occupancy.library
  claim result.size == library.shelves.size and every shelf, room in result {
    0 <= room == free_on(library, shelf) - marked_room(library, shelf, library.runs.size)
  }

  claim never panics

  var free = List.filled_by(occupancy.library.shelves.size, shelf => occupancy.free(shelf))
  for index, run in occupancy.library.runs {
    invariant free.size == library.shelves.size and every at, room in free {
      0 <= room == free_on(library, at) - marked_room(library, at, index)
    }

    if not run.is_marked { continue }
    for shelf in occupancy.first_shelf(index)..occupancy.last_shelf(index) + 1 {
      invariant free.size == library.shelves.size and every at, room in free {
        0
          <= room
          == free_on(library, at)
            - marked_room(library, at, if at < shelf { index + 1 } else { index })
      }

      proof marked_room_is_free(library, shelf, index + 1)
      free[shelf] -= occupancy.room_on(index, shelf)
    }
  }

  free
}

// Runs have separate shares of a shelf with books, and an empty shelf is inside one run at most.
proof fn marked_room_is_free(library: Library, shelf: Int, end: Int) {
  require is_consistent(library), 0 <= shelf < library.shelves.size, 0 <= end <= library.runs.size

  spec room = marked_room(library, shelf, end)
  spec position = run_start(library.runs, end)
  claim room <= free_on(library, shelf)
  claim if length_on_shelf(library.survey, shelf) > 0 {
    room <= room_until(library, shelf, position)
  } else {
    room == 0 or before_shelf(library.survey, shelf) < position
  }

  survey_is_within_widths(library)
  shares_are_in_order(library, shelf, run_start(library.runs, end - 1), position)
  if end > 0 { marked_room_is_free(library, shelf, end - 1) }
}
