// Puts the steps of planning together.
part proofs/plan, proofs/refusal

import ./areas
import ./carts { Cartload }
import ./keeping
import ./layout
import ./library {
  Holding, Library, NonNegative, Run, Shelf, is_consistent, is_in_order, is_layout,
  is_whole_collection, length_of_run, length_on_shelf, run_start,
}
import ./margins { with_margin }
import ./moves { Move }
import ./occupancy { Occupancy }
import ./packing
import ./spacing
import ./track

pub type Plan {
  pub readonly library: Library,
  pub readonly margin: NonNegative,  // What's left free on every shelf.
  pub readonly kept: List<Bool>,  // Whether each run stays on its shelves.
  pub readonly spaces: List<Int>,  // The shelving that each run gets, for its books and its room.
  pub readonly layout: List<Holding>,  // Where the books end up.
  pub readonly cartloads: List<Cartload>,
}
  claim is_consistent(@library) and is_layout(@library.shelves, @library.runs, @layout)
  claim is_shift(@library, @cartloads, @layout)

  claim packing.are_enough(@library.runs, @spaces)
    and packing.fits(@library.shelves, @library.runs, @spaces)
  claim spacing.is_fair(@library.shelves, @library.runs, @spaces)
  claim every holding in @layout {
    layout.is_in_its_space(@library.shelves, @library.runs, @spaces, holding)
  }

  // Staff are never sent to a shelf that can't take what they bring.
  claim every move in all_moves(@cartloads) { can_take(@library, move) }
  claim every cartload in @cartloads {
    cartload.moves.sum(move => move.length) <= @library.config.get(:cart_mm)
  }

pub fn Plan.new(take library: Library) -> Plan {
  proved require is_consistent(library)
  claim if succeeds {
    identical(result.library, with_margin(old library, result.margin))
  }

  // The margin is as wide as it can be, and a collection is refused only if there's no way at all
  // to shelve it.
  claim if succeeds {
    margins.least(old library) <= result.margin <= margins.most(old library)
  }

  claim if succeeds {
    every wider in result.margin + 1..=margins.most(old library) {
      cannot_be_shelved(with_margin(old library, wider))
    }
  }

  claim if fails {
    cannot_be_shelved(with_margin(old library, margins.least(old library)))
  }

  claim never panics
  claim terminates

  margin = margins.settle(edit library)
  proof totals_agree(library, library.survey)
  proof survey_is_within_widths(library)
  proof if not margins.fits(library) { no_wider_margin(old library, margin) }
  proof if margin < margins.most(old library) { no_wider_margin(old library, margin + 1) }
  stacks = Occupancy(library)
  var kept = library.marks()
  var spaces = areas.allot(stacks, kept)
  if library.config.is_set(:enough_years) {
    kept = keeping.choose(stacks, spaces, library.config.get(:enough_years))
    spaces = areas.allot(stacks, kept)
  }

  holdings = areas.spread(stacks, kept, spaces)
  proof totals_agree(library, holdings)
  before = shelf_loads(library.survey, library.shelves.size)
  target = shelf_loads(holdings, library.shelves.size)
  capacity = library.config.get(:cart_mm)
  sequence = moves.sequence(before, target, capacity)
  prove every move in sequence { can_take(library, move) } by {
    final_shelf_takes_them(library, holdings, move)
  }

  cartloads = carts.load(sequence, capacity)
  Plan { library, margin, kept, spaces, layout: holdings, cartloads }
}

spec fn cannot_be_shelved(library: Library) -> Bool {
  every holdings: List<Holding> { not is_layout(library.shelves, library.runs, holdings) }
}

spec fn all_moves(cartloads: [Cartload]) -> [Move] {
  cartloads.flat_map(cartload => cartload.moves)
}

// The cartloads take the books from where they were surveyed to `holdings`.
spec fn is_shift(library: Library, cartloads: [Cartload], holdings: [Holding]) -> Bool {
  before = loads_of(library.survey, library.shelves.size)
  target = loads_of(holdings, library.shelves.size)
  moves.are_sound(before, all_moves(cartloads), target)
    and moves.loads_after(before, all_moves(cartloads)) == target
}

spec fn loads_of(holdings: [Holding], shelf_count: Size) -> [Int] {
  claim result.size == shelf_count
  claim every shelf in 0..shelf_count { result[shelf] == length_on_shelf(holdings, shelf) }

  range_list(0, shelf_count).map(shelf => length_on_shelf(holdings, shelf))
}

// The shelf is open, keeps its margin, and clears every run that has books in the move.
spec fn can_take(library: Library, move: Move) -> Bool {
  shelf = library.shelves.get(move.to) else return false
  not shelf.is_closed
    and move.fills_to + shelf.margin <= shelf.width
    and every index, run in library.runs {
      if carries(move, library.runs, index) { run.height <= shelf.clearance }
    }
}

spec fn carries(move: Move, runs: [Run], run: Int) -> Bool {
  run_start(runs, run) < move.position + move.length and move.position < run_start(runs, run + 1)
}

pub data NoSuchCartload { number: Int, count: Size }

// The length of books on each shelf once `count` cartloads are done.
pub spec fn Plan.planned(self, count: Int) -> [Int] {
  done = @cartloads[..count.clamp(0, @cartloads.size)]
  moves.loads_after(loads_of(@library.survey, @library.shelves.size), all_moves(done))
}

pub fn Plan.loads_after(self, count: NonNegative) -> List<Int> {
  claim succeeds == (count <= @cartloads.size)
  claim if succeeds { result == @planned(count) }

  proof survey_is_within_widths(@library)
  if count > @cartloads.size {
    fail NoSuchCartload { number: count, count: @cartloads.size }
  }

  var loads = shelf_loads(@library.survey, @library.shelves.size)
  for done, cartload in @cartloads[..count] {
    proof after_cartload(self, done)
    cartload.apply(edit loads)
  }

  loads
}

// Returns where the books are once `count` cartloads are done.
pub fn Plan.holdings_after(self, count: NonNegative) -> List<Holding> {
  runs = @library.runs
  var holdings = List<Holding>(), run = 0, shelved = 0
  for shelf, load in @loads_after(count) {
    var left = load
    while left > 0 {
      length = min(left, runs[run].length - shelved)
      holdings.push(Holding { shelf, run, length })
      left -= length
      shelved += length
      if shelved == runs[run].length {
        run += 1
        shelved = 0
      }
    }
  }

  holdings
}

fn shelf_loads(holdings: [Holding], shelf_count: Size) -> List<Int> {
  proved require every holding in holdings { holding.shelf < shelf_count }
  proved require holdings.sum(holding => holding.length) <= Int.max_value()
  claim result == loads_of(holdings, shelf_count)
  claim never panics

  var loads = List.filled(shelf_count, 0)
  for at, holding in holdings {
    invariant every load in loads { 0 <= load <= holdings[..at].sum(earlier => earlier.length) }

    loads[holding.shelf] += holding.length
  }

  loads
}

// Where a run ends up. `offset` is the length of other books before it on its first shelf.
pub data Place { first_shelf: Size, offset: Int, last_shelf: Size }

// Returns a place for each run.
pub fn Plan.places(self) -> List<Place> {
  var places = List<Place>(), offset = 0
  for index, Holding { shelf, run, length } in @layout {
    if index > 0 and @layout[index - 1].shelf != shelf { offset = 0 }
    if run == places.size {
      places.push(Place { first_shelf: shelf, offset, last_shelf: shelf })
    }

    places[run].last_shelf = shelf
    offset += length
  }

  places
}
