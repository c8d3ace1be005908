// Checkpoints compare a shift with its plan.
//
// Staff fill each shelf to the planned length, so an error in the survey is usually pushed ahead of
// them. It gathers between the shelf being filled and the one being emptied, where one measurement
// finds it. An error stays behind if a shelf is already too full, or the next books are too tall
// for it. Staff note those as they go, and they count toward the tolerance too. They're added up
// without their signs, so that one error can't hide another. A difference of less than a volume is
// made up on the next shelf instead, so going to whole volumes never builds up into drift.
import ./carts { Cartload, Stretch }
import ./library { NonNegative, Positive }
import ./moves { Move, is_clear_between }
import ./plan { Plan, after_cartload }

// The shelves from `first_shelf` to `last_shelf` should hold `expected` between them.
pub data Checkpoint { first_shelf: Size, last_shelf: Size, expected: Int, tolerance: Int }

// Checkpoints are closest at the start of a stretch, when a mistake is cheapest to put right.
pub fn is_due(stretch: Stretch, cartload: Cartload, interval: Positive) -> Bool {
  done = cartload.number - stretch.first_cartload_number() + 1
  is_early = done < interval and (done & (done - 1)) == 0  // 1, 2, 4, 8 and so on.
  is_early or done % interval == 0 or done == stretch.cartloads.size
}

// `loads` is what the plan has on each shelf after `cartload`.
pub fn Checkpoint.new(
  stretch: Stretch,
  cartload: Cartload,
  loads: [Int],
  tolerance: Int,
) -> Checkpoint {
  proved require is_clear_between(loads, cartload.last_move())
  claim is_true_of(result, cartload, loads) and result.tolerance == tolerance

  filling = cartload.last_move().to
  var emptying: Int = cartload.last_move().from, waiting = loads[emptying]

  // A shelf that should be nearly empty can't show that the books are running short.
  while waiting <= tolerance and emptying != stretch.finishing_shelf() {
    emptying += if cartload.last_move().is_forward() { -1 } else { 1 }
    waiting += loads[emptying]
  }

  Checkpoint {
    first_shelf: min(filling, emptying),
    last_shelf: max(filling, emptying),
    expected: loads[filling] + waiting,
    tolerance,
  }
}

// The checkpoint takes in both ends of the cartload's last move, and expects what's on its shelves.
spec fn is_true_of(checkpoint: Checkpoint, cartload: Cartload, loads: [Int]) -> Bool {
  Checkpoint { first_shelf, last_shelf, expected, .. } = checkpoint
  Move { from, to, .. } = cartload.moves[cartload.moves.size - 1]
  first_shelf <= min(from, to)
    and max(from, to) <= last_shelf < loads.size
    and expected == loads[first_shelf..last_shelf + 1].sum()
}

// Follows a plan from its start, to find checkpoints in the order of their cartloads.
pub type Replay { pub readonly plan: read Plan, pub readonly done: Size, loads: List<Int> }
  claim @done <= @plan.cartloads.size and @loads == @plan.planned(@done)

pub fn Replay.new(plan: Plan) -> Replay { Replay { plan, done: 0, loads: plan.loads_after(0) } }

// Goes on to the cartload with this number, which is in `stretch`, and returns its checkpoint.
pub fn Replay.checkpoint_after(edit self, stretch: Stretch, number: Int) -> Checkpoint {
  require @done < number <= @plan.cartloads.size
  claim is_true_of(result, @plan.cartloads[number - 1], @plan.planned(number))
  claim result.tolerance == @plan.library.config.get(:tolerance_mm)

  while @done < number {
    proof after_cartload(@plan, @done)
    @plan.cartloads[@done].apply(edit @loads)
    @done += 1
  }

  Checkpoint(stretch, @plan.cartloads[number - 1], @loads, @plan.library.config.get(:tolerance_mm))
}

pub data TooMuchNoted {}

// The total of the differences that staff noted.
pub fn add_up(notes: [NonNegative]) -> NonNegative {
  claim succeeds == (notes.sum() <= Int.max_value())
  claim if succeeds { result == notes.sum() }

  var total: NonNegative = 0
  for note in notes { total = total.checked_add(note) else fail TooMuchNoted {} }
  total
}

// `noted` is how far the stretch's other shelves were left from the plan, in all.
pub fn Checkpoint.is_drifting(self, measured: Int, noted: NonNegative) -> Bool {
  claim result == not (@expected - @tolerance + noted <= measured <= @expected + @tolerance - noted)

  noted > @tolerance - (measured - @expected).abs()
}

// `behind` has the error on each of the stretch's other shelves. If staff note them and the
// checkpoint passes, then none of them is past the tolerance, and nor is the stretch as a whole.
pub proof fn passes_only_on_course(
  checkpoint: Checkpoint,
  measured: NonNegative,
  noted: NonNegative,
  behind: [Int],
) {
  require checkpoint.expected >= 0, checkpoint.tolerance >= 0
  require noted == behind.sum(error => max(error, -error))

  spec tolerance = checkpoint.tolerance
  claim if not checkpoint.is_drifting(measured, noted) {
    every error in behind { -tolerance <= error <= tolerance }
      and -tolerance <= behind.sum() + measured - checkpoint.expected <= tolerance
  }
}

// What a measurement says about a shift. A drift is positive if there are more books than planned.
pub data Reading {
  checkpoint: Checkpoint,
  is_drifting: Bool,
  drift: Int,
  noted: Int,
  // The drift at the stretch's end, if that's still ahead and `drift` is too much.
  projected: i128?,
}

pub fn Reading.new(
  plan: Plan,
  cartload_number: Positive,
  measured: NonNegative,
  noted: NonNegative,
) -> Reading {
  claim succeeds == (cartload_number <= plan.cartloads.size)
  claim if succeeds {
    is_true_of(
      result.checkpoint,
      plan.cartloads[cartload_number - 1],
      plan.planned(cartload_number),
    )
      and result.checkpoint.tolerance == plan.library.config.get(:tolerance_mm)
      and result.is_drifting == result.checkpoint.is_drifting(measured, noted)
  }

  // A forecast never contradicts "On course", and never rests on what was noted.
  claim if succeeds and result.projected is not none {
    result.is_drifting and result.checkpoint.is_drifting(measured, 0)
  }

  loads = plan.loads_after(cartload_number)
  cartload = plan.cartloads[cartload_number - 1]
  proof after_cartload(plan, cartload_number - 1)
  stretch = carts.stretches(plan.cartloads)[cartload.stretch - 1]
  checkpoint = Checkpoint(stretch, cartload, loads, plan.library.config.get(:tolerance_mm))
  drift = measured - checkpoint.expected

  // The rest of the stretch is taken to have been surveyed no better than the part that's been
  // seen.
  reached = if stretch.is_forward() { checkpoint.first_shelf } else { checkpoint.last_shelf }
  seen = books_between(loads, stretch.starting_shelf(), reached)
  whole = books_between(loads, stretch.starting_shelf(), stretch.finishing_shelf())

  // A difference within the tolerance may be just a part of one book, which doesn't build up.
  is_out = drift.abs() > checkpoint.tolerance
  projected: i128? = if seen == whole or not is_out { none } else { i128(drift) * whole / seen }
  Reading {
    checkpoint,
    is_drifting: checkpoint.is_drifting(measured, noted),
    drift,
    noted,
    projected,
  }
}

fn books_between(loads: [Int], one_end: Size, other_end: Size) -> Int {
  loads[min(one_end, other_end)..max(one_end, other_end) + 1].sum()
}
