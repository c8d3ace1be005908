import random
import ./library { RunRange }
import ./model
import ./occupancy { Occupancy }
import ./samples { run_of }
import ./zones { Zones }

test "an estimate, if there is one, agrees with sharing the area out" (seed: u64) {
  library = samples.random_library(seed, each(5, 40, 900), margin: each(0, 3))
  var rng = random.new(seed)
  (least, spread) = each((0, 3), (2, 1), (0, 40), (Int.max_value(), 1))

  // Where the years are too many to multiply out, the need is the largest that there can be.
  needs = library.runs.map(
    run => NonNegative(run.growth.checked_mul(least + rng.below(spread)) else Int.max_value())
  )
  occupancy = Occupancy(library)
  zones = Zones(occupancy)
  var estimator = Estimator()
  for first in 0..library.runs.size {
    for end in first + 1..=library.runs.size {
      pieces = zones.pieces_for(RunRange { first, end })
      estimate = estimator.estimate(pieces, library.runs[first..end], needs[first..end])
      is_enough = model.share_out(library, first, end) is some(rooms)
        and List.filled_by(rooms.size, at => rooms[at] >= needs[first + at]).all(is_met => is_met)
      expect estimate is none or estimate == is_enough
    }
  }
}

// Two runs that grow by 10 mm a year have 100 mm to share.
fn estimate_for(needs: [NonNegative]) -> Bool? {
  var estimator = Estimator()
  estimator.estimate(
    [Piece { length: 300, clearance: 1 }],
    [run_of(100, 10), run_of(100, 10)],
    needs,
  )
}

test "needs that fit aren't enough if the sharing goes another way" {
  expect estimate_for([50, 50]) == true and estimate_for([0, 50]) == true
  expect estimate_for([50, 60]) == false
  expect estimate_for([10, 60]) == false
}
