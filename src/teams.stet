// Divides a shift among teams that work at once, each on a stretch of its own.
import ./carts { Stretch }
import ./library { Positive }
import ./plan { Plan }

// What's on one team's sheet. `to_inspect` says of each shelf whether it's listed as closed.
pub data Assignment { stretch: Stretch, to_inspect: List<Bool> }

pub data NoSuchStretch { number: Int, count: Size }

pub fn assign(plan: Plan, number: Positive) -> Assignment {
  stretches = carts.stretches(plan.cartloads)
  if number > stretches.size { fail NoSuchStretch { number, count: stretches.size } }
  shelves = plan.library.shelves
  teams = inspectors(stretches, shelves.size)
  Assignment {
    stretch: stretches[number - 1],
    to_inspect: List.filled_by(shelves.size, at => shelves[at].is_closed and teams[at] == number),
  }
}

// For each shelf, the number of the last stretch that reaches it, or of the very last if none does.
fn inspectors(stretches: [Stretch], shelf_count: Size) -> List<Int> {
  var numbers: List<Int> = List.filled(shelf_count, stretches.size)
  for at, stretch in stretches {
    start = stretch.starting_shelf()
    finish = stretch.finishing_shelf()
    for shelf in min(start, finish)..max(start, finish) + 1 { numbers[shelf] = at + 1 }
  }

  numbers
}
