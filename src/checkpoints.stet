// Checkpoints compare a shift with its plan.
//
// Staff fill each shelf to the planned length, so any error in the survey is pushed ahead of them.
// It all gathers between the shelf being filled and the one being emptied, and a single measurement
// there gives the drift of the whole stretch so far.
import ./carts { Cartload, Stretch }
import ./library { Positive }

// The shelves from `first_shelf` to `last_shelf` should hold `expected` between them.
pub data Checkpoint { first_shelf: Size, last_shelf: Size, expected: Int, tolerance: Int }

// Checkpoints are closest at the start of a stretch, when a mistake is cheapest to put right.
pub fn is_due(stretch: Stretch, cartload: Cartload, interval: Positive) -> Bool {
  done = cartload.number - stretch.cartloads[0].number + 1
  is_early = done < interval and (done & (done - 1)) == 0  // 1, 2, 4, 8 and so on.
  is_early or done % interval == 0 or done == stretch.cartloads.size
}

// `loads` is what the plan has on each shelf after `cartload`.
pub fn Checkpoint.new(
  stretch: Stretch,
  cartload: Cartload,
  loads: [Int],
  tolerance: Int,
) -> Checkpoint {
  filling = cartload.last_move().to
  var emptying: Int = cartload.last_move().from, waiting = loads[emptying]

  // A shelf that should be nearly empty can't show that the books are running short.
  while waiting <= tolerance and emptying != stretch.finishing_shelf() {
    emptying += if stretch.is_forward() { -1 } else { 1 }
    waiting += loads[emptying]
  }

  Checkpoint {
    first_shelf: min(filling, emptying),
    last_shelf: max(filling, emptying),
    expected: loads[filling] + waiting,
    tolerance,
  }
}

pub fn Checkpoint.is_drifting(self, measured: Int) -> Bool {
  claim result == not (@expected - @tolerance <= measured <= @expected + @tolerance)

  (measured - @expected).abs() > @tolerance
}
