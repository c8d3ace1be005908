// Puts the steps of planning together.
part proofs/plan, proofs/kept, proofs/refusal

import ./areas { area_end, is_placed, starts_area }
import ./carts { Cartload }
import ./keeping { Sharing }
import ./library {
  Holding, Library, NonNegative, Run, Shelf, before_run, before_shelf, can_stay, held,
  held_by_position, is_consistent, is_in_order, is_layout, is_whole_collection, last_is_furthest,
  length_of_run, length_on_shelf, loads_of, marks_of, may_keep, overlap, run_start, runs_add_up,
  shelf_loads, starts_in_part, survey_is_within_widths, whole_length,
}
import ./margins { with_margin }
import ./moves { Move }
import ./occupancy {
  Occupancy, area_shelves, books_until, first_area_shelf_of, free_on, part_of, reach,
  shares_are_in_order,
}
import ./packing
import ./spacing
import ./track

pub type Plan {
  pub readonly library: Library,
  pub readonly margin: NonNegative,  // What's left free on every shelf.
  pub readonly kept: List<Bool>,  // Whether each run stays on its shelves.
  pub readonly spaces: List<Int>,  // The shelving that each run gets, for its books and its room.
  full_shift: List<Int>,  // The spaces if only the marked runs are kept.
  pub readonly layout: List<Holding>,  // Where the books end up.
  pub readonly cartloads: List<Cartload>,
}
  claim is_consistent(@library) and areas.is_spread(@library, @kept, @spaces, @layout)
  claim every shelf in 0..@library.shelves.size {
    is_within_margin(@library, @kept, @layout, shelf)
  }
  claim is_shift(@library, @cartloads, @layout)

  claim may_keep(@library, @kept) and areas.is_sharing(@library, @kept, @spaces)
  claim areas.is_sharing(@library, marks_of(@library.runs), @full_shift)
  claim if @library.config.is_set(:enough_years) {
    keeping.meets_needs(@library, @full_shift, @kept, @spaces)
  } else {
    @kept == marks_of(@library.runs)
  }

  // Staff are never sent to a shelf that can't take what they bring, nor for a kept book.
  claim every move in all_moves(@cartloads) {
    can_take(@library, move) and leaves_kept_runs(@library, @kept, move)
  }
  claim every cartload in @cartloads {
    cartload.moves.sum(move => move.length) <= @library.config.get(:cart_mm)
  }

pub fn Plan.new(take library: Library) -> Plan {
  proved require is_consistent(library)
  claim if succeeds {
    identical(result.library, with_margin(old library, result.margin))
  }

  // The margin is as wide as it can be, and a collection is refused only if there's no way at all
  // to shelve one of the areas between its marked runs.
  claim if succeeds {
    margins.least(old library) <= result.margin <= margins.most(old library)
  }

  claim if succeeds {
    every wider in result.margin + 1..=margins.most(old library) {
      cannot_be_shelved(with_margin(old library, wider))
    }
  }

  claim if fails {
    cannot_be_shelved(with_margin(old library, margins.least(old library)))
  }

  claim never panics
  claim terminates

  margin = margins.settle(edit library)
  proof totals_agree(library, library.survey)
  proof if not margins.fits(library) { no_wider_margin(old library, margin) }
  proof if margin < margins.most(old library) { no_wider_margin(old library, margin + 1) }
  occupancy = Occupancy(library)
  full_shift = areas.allot(occupancy, library.marks())
  Sharing { kept, spaces } = keeping.share_out(occupancy, full_shift)
  holdings = areas.spread(occupancy, kept, spaces)
  proof totals_agree(library, holdings)
  before = shelf_loads(library.survey, library.shelves.size)
  target = shelf_loads(holdings, library.shelves.size)
  capacity = library.config.get(:cart_mm)
  sequence = moves.sequence(before, target, capacity)
  prove every shelf in 0..library.shelves.size {
    is_within_margin(library, kept, holdings, shelf)
  } by {
    stays_within_margin(library, kept, spaces, holdings, shelf)
  }

  prove every move in sequence {
    can_take(library, move) and leaves_kept_runs(library, kept, move)
  } by {
    is_a_fair_move(library, kept, spaces, holdings, move)
  }

  cartloads = carts.load(sequence, capacity)
  Plan { library, margin, kept, spaces, full_shift, layout: holdings, cartloads }
}

spec fn cannot_be_shelved(library: Library) -> Bool {
  marks = marks_of(library.runs)
  any first in 0..marks.size {
    starts_area(marks, first) and has_no_layout(library, first, area_end(marks, first))
  }
}

spec fn has_no_layout(library: Library, first: Int, end: Int) -> Bool {
  0 <= first < end <= library.runs.size and every holdings: List<Holding> {
    not is_layout(area_shelves(library, first, end), library.runs[first..end], holdings)
  }
}

// The shelf ends with its margin free, unless it has kept books, is open and is no fuller than it
// was.
spec fn is_within_margin(library: Library, kept: [Bool], holdings: [Holding], at: Int) -> Bool {
  opaque
  shelf = library.shelves.get(at) else return false
  load = length_on_shelf(holdings, at)
  load <= shelf.usable()
    or (has_kept_books(library, kept, at)
      and not shelf.is_closed
      and load <= length_on_shelf(library.survey, at))
}

spec fn has_kept_books(library: Library, kept: [Bool], shelf: Int) -> Bool {
  any run in 0..kept.size { kept[run] and held(library.survey, shelf, run, run + 1) > 0 }
}

spec fn all_moves(cartloads: [Cartload]) -> [Move] {
  cartloads.flat_map(cartload => cartload.moves)
}

// The cartloads take the books from where they were surveyed to `holdings`.
spec fn is_shift(library: Library, cartloads: [Cartload], holdings: [Holding]) -> Bool {
  before = loads_of(library.survey, library.shelves.size)
  target = loads_of(holdings, library.shelves.size)
  moves.are_sound(before, all_moves(cartloads), target)
    and moves.loads_after(before, all_moves(cartloads)) == target
}

// The shelf is open, keeps its margin, and clears every run that has books in the move.
spec fn can_take(library: Library, move: Move) -> Bool {
  shelf = library.shelves.get(move.to) else return false
  not shelf.is_closed
    and move.fills_to + shelf.margin <= shelf.width
    and every index, run in library.runs {
      if carries(move, library.runs, index) { run.height <= shelf.clearance }
    }
}

spec fn leaves_kept_runs(library: Library, kept: [Bool], move: Move) -> Bool {
  every run, is_kept in kept { not (is_kept and carries(move, library.runs, run)) }
}

spec fn carries(move: Move, runs: [Run], run: Int) -> Bool {
  run_start(runs, run) < move.position + move.length and move.position < run_start(runs, run + 1)
}

pub data NoSuchCartload { number: Int, count: Size }

// The length of books on each shelf once `count` cartloads are done.
pub spec fn Plan.planned(self, count: Int) -> [Int] {
  done = @cartloads[..count.clamp(0, @cartloads.size)]
  moves.loads_after(loads_of(@library.survey, @library.shelves.size), all_moves(done))
}

pub fn Plan.loads_after(self, count: NonNegative) -> List<Int> {
  claim succeeds == (count <= @cartloads.size)
  claim if succeeds { result == @planned(count) }

  proof survey_is_within_widths(@library)
  if count > @cartloads.size {
    fail NoSuchCartload { number: count, count: @cartloads.size }
  }

  var loads = shelf_loads(@library.survey, @library.shelves.size)
  for done, cartload in @cartloads[..count] {
    proof after_cartload(self, done)
    cartload.apply(edit loads)
  }

  loads
}

// Returns where the books are once `count` cartloads are done.
pub fn Plan.holdings_after(self, count: NonNegative) -> List<Holding> {
  runs = @library.runs
  var holdings = List<Holding>(), run = 0, shelved = 0
  for shelf, load in @loads_after(count) {
    var left = load
    while left > 0 {
      length = min(left, runs[run].length - shelved)
      holdings.push(Holding { shelf, run, length })
      left -= length
      shelved += length
      if shelved == runs[run].length {
        run += 1
        shelved = 0
      }
    }
  }

  holdings
}

// Where a run ends up. `offset` is the length of other books before it on its first shelf.
pub data Place { first_shelf: Size, offset: Int, last_shelf: Size }

// Returns a place for each run.
pub fn Plan.places(self) -> List<Place> {
  var places = List<Place>(), offset = 0
  for index, Holding { shelf, run, length } in @layout {
    if index > 0 and @layout[index - 1].shelf != shelf { offset = 0 }
    if run == places.size {
      places.push(Place { first_shelf: shelf, offset, last_shelf: shelf })
    }

    places[run].last_shelf = shelf
    offset += length
  }

  places
}
