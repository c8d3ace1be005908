// The stacks and the collection. Every length and height is in millimeters, and a shelf or a run is
// identified by its position in shelf order.
import ./config { Config }

pub type Positive = Int where it > 0, "must be more than 0"
pub type NonNegative = Int where it >= 0, "can't be negative"

// `margin` is to be left free. A closed shelf may hold books now, but has to end up empty.
pub data Shelf {
  name: Text,
  width: Positive,
  clearance: Positive,
  margin: NonNegative = 0,
  is_closed: Bool = false,
}

// Books that stand together, such as a subject. `height` is the tallest volume's, and `growth` is
// the length that's added in a year.
pub data Run { name: Text, length: Positive, height: Positive, growth: NonNegative }

// The part of one run that's on one shelf.
pub data Holding { shelf: Size, run: Size, length: Positive }

// `survey` says where the books are before the shift, in shelf order.
pub data Library {
  shelves: List<Shelf>,
  runs: List<Run>,
  survey: List<Holding>,
  config: Config = Config(),
}

// How much a plan may leave on this shelf.
pub fn Shelf.usable(self) -> NonNegative {
  claim result == 0 or result + @margin <= @width
  claim if @is_closed { result == 0 }

  if @is_closed or @width <= @margin { 0 } else { @width - @margin }
}

pub spec fn length_of_run(holdings: [Holding], run: Int) -> Int {
  holdings.sum(holding => if holding.run == run { holding.length } else { 0 })
}

pub spec fn length_on_shelf(holdings: [Holding], shelf: Int) -> Int {
  holdings.sum(holding => if holding.shelf == shelf { holding.length } else { 0 })
}

pub spec fn is_in_order(holdings: [Holding]) -> Bool {
  every at in 1..holdings.size {
    holdings[at - 1].shelf <= holdings[at].shelf and holdings[at - 1].run <= holdings[at].run
  }
}
