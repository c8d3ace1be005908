import ./model
import ./samples { run_of, shelves_of }

// Each holding is a shelf, a run and a length.
fn surveyed(shelves: [Shelf], heights: [Int], holdings: [(Int, Int, Int)]) -> Library {
  survey = holdings.map(((shelf, run, length)) => Holding { shelf, run, length })
  runs = List.filled_by(heights.size, run => {
    length = survey.sum(holding => if holding.run == run { holding.length } else { 0 })
    run_of(length, 1, heights[run])
  })

  Library { shelves: copy shelves, runs, survey }
}

fn own_rooms(stacks: Library) -> List<Int> {
  List.filled_by(stacks.runs.size, run => Occupancy(stacks).own_room(run))
}

test "a shared shelf is divided at points that are rounded down" {
  stacks = surveyed(shelves_of([(32, 1)]), [1, 1, 1], [(0, 0, 10), (0, 1, 10), (0, 2, 10)])
  expect own_rooms(stacks) == [0, 1, 1]
}

test "a run owns the empty shelves inside it that clear it, and none beyond its ends" {
  shelves = shelves_of([(90, 2), (100, 2), (200, 2), (400, 1), (100, 2), (90, 2)])
  expect own_rooms(surveyed(shelves, [2], [(1, 0, 99), (4, 0, 98)])) == [203]
}

test "a shelf that's filled into its margin has no room, and its books keep their length" {
  shelves = [Shelf { name: "A", width: 100, clearance: 1, margin: 25 }]
  stacks = surveyed(shelves, [1, 1], [(0, 0, 80), (0, 1, 10)])
  expect own_rooms(stacks) == [0, 0]
  expect Occupancy(stacks).shelves_for(0, 1).map(shelf => shelf.usable()) == [80]
  expect Occupancy(stacks).shelves_for(0, 2).map(shelf => shelf.usable()) == [75]
}

test "the largest numbers don't overflow" {
  most = Int.max_value()
  stacks = surveyed(shelves_of([(most, 1)]), [1, 1], [(0, 0, most / 4), (0, 1, most / 4)])
  expect own_rooms(stacks) == [most / 4 + 1, most / 4 + 2]
}

test "rooms and areas are as in the model" (seed: u64) {
  stacks = samples.random_library(seed, each(4, 30, 300), margin: each(0, 3))
  occupancy = Occupancy(stacks)
  for first in 0..stacks.runs.size {
    expect occupancy.own_room(first) == model.own_room(stacks, first)
    for end in first + 1..=stacks.runs.size {
      var lengths = List.filled(occupancy.first_shelf_for(first), 0)
      for shelf in occupancy.shelves_for(first, end) { lengths.push(shelf.usable()) }
      lengths.grow_to(stacks.shelves.size, 0)
      expect lengths == model.shelving(stacks, first, end)
      expect occupancy.holdings(first, end) == stacks.survey.filter(it => first <= it.run < end)
    }
  }
}
