// The stacks and the collection. Every length and height is in millimeters, and a shelf or a run is
// identified by its position in shelf order.
import ./config { Config }

pub type Positive = Int where it > 0, "must be more than 0"
pub type NonNegative = Int where it >= 0, "can't be negative"

// `margin` is to be left free, and is chosen by the plan. A closed shelf may hold books now, but
// has to end up empty.
pub data Shelf {
  name: Text,
  width: Positive,
  clearance: Positive,
  margin: NonNegative = 0,
  is_closed: Bool = false,
}

// Books that stand together, such as a subject. `height` is the tallest volume's, and `growth` is
// the length that's added in a year. A marked run is to be kept on its shelves.
pub data Run {
  name: Text,
  length: Positive,
  height: Positive,
  growth: NonNegative,
  is_marked: Bool = false,
}

// The part of one run that's on one shelf.
pub data Holding { shelf: Size, run: Size, length: Positive }

// `survey` says where the books are before the shift, in shelf order.
pub data Library {
  shelves: List<Shelf>,
  runs: List<Run>,
  survey: List<Holding>,
  config: Config = Config(),
}

// How much a plan may leave on this shelf.
pub fn Shelf.usable(self) -> NonNegative {
  claim result == 0 or result + @margin <= @width
  claim if @is_closed { result == 0 } else { result + @margin >= @width }

  if @is_closed or @width <= @margin { 0 } else { @width - @margin }
}

// The run's books needn't leave this shelf.
pub fn Shelf.suits(self, run: Run) -> Bool { not @is_closed and run.height <= @clearance }

pub spec fn length_of_run(holdings: [Holding], run: Int) -> Int {
  holdings.sum(holding => if holding.run == run { holding.length } else { 0 })
}

pub spec fn length_on_shelf(holdings: [Holding], shelf: Int) -> Int {
  holdings.sum(holding => if holding.shelf == shelf { holding.length } else { 0 })
}

pub spec fn is_in_order(holdings: [Holding]) -> Bool {
  every at in 1..holdings.size {
    holdings[at - 1].shelf <= holdings[at].shelf and holdings[at - 1].run <= holdings[at].run
  }
}

// The holdings have all of the runs and nothing else, in order.
pub spec fn is_whole_collection(shelves: [Shelf], runs: [Run], holdings: [Holding]) -> Bool {
  is_in_order(holdings)
    and every holding in holdings { holding.shelf < shelves.size and holding.run < runs.size }
    and every run in 0..runs.size { length_of_run(holdings, run) == runs[run].length }
}

// The survey agrees with the runs and the shelves, and no total of lengths can overflow.
pub spec fn is_consistent(library: Library) -> Bool {
  is_whole_collection(library.shelves, library.runs, library.survey)
    and every at, shelf in library.shelves { length_on_shelf(library.survey, at) <= shelf.width }
    and library.shelves.sum(shelf => shelf.width) <= Int.max_value()
}

// Says of each run whether it's marked.
pub fn Library.marks(self) -> List<Bool> { @runs.map(run => run.is_marked) }

// The holdings are a way that a shift of these runs could end.
pub spec fn is_layout(shelves: [Shelf], runs: [Run], holdings: [Holding]) -> Bool {
  is_whole_collection(shelves, runs, holdings)
    and every shelf in 0..shelves.size {
      length_on_shelf(holdings, shelf) <= shelves[shelf].usable()
    }
    and every holding in holdings { runs[holding.run].height <= shelves[holding.shelf].clearance }
}

// How many millimeters of the collection come before this run.
pub spec fn run_start(runs: [Run], run: Int) -> Int {
  if 0 < run <= runs.size { run_start(runs, run - 1) + runs[run - 1].length } else { 0 }
}
