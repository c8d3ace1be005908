// The stacks and the collection. Every length and height is in millimeters, and a shelf or a run is
// identified by its position in shelf order.
part proofs/library

import ./config { Config }

pub type Positive = Int where it > 0, "must be more than 0"
pub type NonNegative = Int where it >= 0, "can't be negative"

// `margin` is to be left free, and is chosen by the plan. A closed shelf may hold books now, but
// has to end up empty.
pub data Shelf {
  name: Text,
  width: Positive,
  clearance: Positive,
  margin: NonNegative = 0,
  is_closed: Bool = false,
}

// Books that stand together, such as a subject. `height` is the tallest volume's, and `growth` is
// the length that's added in a year. A marked run is to be kept on its shelves.
pub data Run {
  name: Text,
  length: Positive,
  height: Positive,
  growth: NonNegative,
  is_marked: Bool = false,
}

// The neighboring runs `first..end`, which leaves out `end`.
pub data RunRange { first: Size, end: Size }

pub fn RunRange.has(self, run: Int) -> Bool { @first <= run < @end }

pub fn RunRange.size(self) -> Int { @end - @first }

// The part of one run that's on one shelf.
pub data Holding { shelf: Size, run: Size, length: Positive }

// `survey` says where the books are before the shift, in shelf order.
pub data Library {
  shelves: List<Shelf>,
  runs: List<Run>,
  survey: List<Holding>,
  config: Config = Config(),
}

// How much a plan may leave on this shelf.
pub fn Shelf.usable(self) -> NonNegative {
  claim result == 0 or result + @margin <= @width
  claim if @is_closed { result == 0 } else { result + @margin >= @width }

  if @is_closed or @width <= @margin { 0 } else { @width - @margin }
}

// The run's books needn't leave this shelf.
pub fn Shelf.suits(self, run: Run) -> Bool { not @is_closed and run.height <= @clearance }

pub spec fn length_of_run(holdings: [Holding], run: Int) -> Int {
  holdings.sum(holding => if holding.run == run { holding.length } else { 0 })
}

pub spec fn length_on_shelf(holdings: [Holding], shelf: Int) -> Int {
  holdings.sum(holding => if holding.shelf == shelf { holding.length } else { 0 })
}

// How many millimeters of books come before this shelf.
pub spec fn before_shelf(holdings: [Holding], shelf: Int) -> Int {
  claim result >= 0

  holdings.sum(holding => if holding.shelf < shelf { holding.length } else { 0 })
}

// The length on this shelf of the runs `first..end`.
pub spec fn held(holdings: [Holding], shelf: Int, first: Int, end: Int) -> Int {
  claim result >= 0

  holdings.sum(holding => if holding.shelf == shelf and first <= holding.run < end {
    holding.length
  } else {
    0
  })
}

pub spec fn is_in_order(holdings: [Holding]) -> Bool {
  every at in 1..holdings.size {
    holdings[at - 1].shelf <= holdings[at].shelf and holdings[at - 1].run <= holdings[at].run
  }
}

// The holdings have all of the runs and nothing else, in order.
pub spec fn is_whole_collection(shelves: [Shelf], runs: [Run], holdings: [Holding]) -> Bool {
  is_in_order(holdings)
    and every holding in holdings { holding.shelf < shelves.size and holding.run < runs.size }
    and every run in 0..runs.size { length_of_run(holdings, run) == runs[run].length }
}

// The survey agrees with the runs and the shelves, and no total of lengths can overflow.
pub spec fn is_consistent(library: Library) -> Bool {
  is_whole_collection(library.shelves, library.runs, library.survey)
    and every at, shelf in library.shelves { length_on_shelf(library.survey, at) <= shelf.width }
    and library.shelves.sum(shelf => shelf.width) <= Int.max_value()
    and can_stay(library, marks_of(library.runs))
}

// No run that's `kept` has books on a shelf that's closed, or too low for it.
pub spec fn can_stay(library: Library, kept: [Bool]) -> Bool {
  Library { shelves, runs, survey, .. } = library
  kept.size == runs.size and every holding in survey {
    holding.shelf < shelves.size
      and holding.run < runs.size
      and (not kept[holding.run]
        or (not shelves[holding.shelf].is_closed
          and runs[holding.run].height <= shelves[holding.shelf].clearance))
  }
}

// The kept runs include the marked ones, and can all stay where they are.
pub spec fn may_keep(library: Library, kept: [Bool]) -> Bool {
  can_stay(library, kept) and every at, run in library.runs { kept[at] or not run.is_marked }
}

pub spec fn marks_of(runs: [Run]) -> [Bool] {
  claim result.size == runs.size and every at, run in runs { result[at] == run.is_marked }

  runs.map(run => run.is_marked)
}

// Says of each run whether it's marked.
pub fn Library.marks(self) -> List<Bool> {
  claim result == marks_of(@runs)

  @runs.map(run => run.is_marked)
}

// The holdings are a way that a shift of these runs could end.
pub spec fn is_layout(shelves: [Shelf], runs: [Run], holdings: [Holding]) -> Bool {
  is_whole_collection(shelves, runs, holdings)
    and every shelf in 0..shelves.size {
      length_on_shelf(holdings, shelf) <= shelves[shelf].usable()
    }
    and every holding in holdings { runs[holding.run].height <= shelves[holding.shelf].clearance }
}

// How many millimeters of the collection come before this run.
pub spec fn run_start(runs: [Run], run: Int) -> Int {
  claim result >= 0

  if 0 < run <= runs.size { run_start(runs, run - 1) + runs[run - 1].length } else { 0 }
}

pub spec fn loads_of(holdings: [Holding], shelf_count: Size) -> [Int] {
  claim result.size == shelf_count
  claim every shelf in 0..shelf_count { result[shelf] == length_on_shelf(holdings, shelf) }

  range_list(0, shelf_count).map(shelf => length_on_shelf(holdings, shelf))
}

pub fn shelf_loads(holdings: [Holding], shelf_count: Size) -> List<Int> {
  proved require every holding in holdings { holding.shelf < shelf_count }
  proved require holdings.sum(holding => holding.length) <= Int.max_value()
  claim result == loads_of(holdings, shelf_count)
  claim never panics

  var loads = List.filled(shelf_count, 0)
  for at, holding in holdings {
    invariant every load in loads { 0 <= load <= holdings[..at].sum(earlier => earlier.length) }

    loads[holding.shelf] += holding.length
  }

  loads
}
