import random
import ./model
import ./samples { run_of, shelves_of }
import ./library { Holding, Library }

test "an estimate, if there is one, agrees with sharing the area out" (seed: u64) {
  stacks = samples.random_library(seed, each(5, 40, 900), margin: each(0, 3))
  var rng = random.new(seed)
  (least, spread) = each((0, 3), (2, 1), (0, 40), (Int.max_value(), 1))
  years = stacks.runs.map(_ => NonNegative(least + rng.below(spread)))
  occupancy = Occupancy(stacks)
  var estimator = Estimator(occupancy, years)
  for first in 0..stacks.runs.size {
    for end in first + 1..=stacks.runs.size {
      expect samples.clearances(estimator.zones(Area { first, end }))
        == samples.clearances(occupancy.shelves_for(first, end))
      estimate = estimator.is_enough(Area { first, end })
      is_enough = model.share_out(stacks, first, end) is some(rooms)
        and List
          .filled_by(
            end - first,
            at => rooms[at] >= i128(stacks.runs[first + at].growth) * years[first + at],
          )
          .all(is_met => is_met)
      expect estimate is none or estimate == is_enough
    }
  }
}

// Two runs that grow by 10 mm a year have 100 mm to share.
fn estimate_for(years: [NonNegative]) -> Bool? {
  stacks = Library {
    shelves: shelves_of([(300, 1)]),
    runs: [run_of(100, 10), run_of(100, 10)],
    survey: [Holding { shelf: 0, run: 0, length: 100 }, Holding { shelf: 0, run: 1, length: 100 }],
  }

  occupancy = Occupancy(stacks)
  var estimator = Estimator(occupancy, years)
  estimator.is_enough(Area { first: 0, end: 2 })
}

test "needs that fit aren't enough if the sharing goes another way" {
  expect estimate_for([5, 5]) == true and estimate_for([0, 5]) == true
  expect estimate_for([5, 6]) == false
  expect estimate_for([1, 6]) == false
}
