import ./model
import ./samples { run_of, shelves_of }

// Each holding is a shelf, a run and a length.
fn surveyed(shelves: [Shelf], heights: [Int], holdings: [(Int, Int, Int)]) -> Library {
  survey = holdings.map(((shelf, run, length)) => Holding { shelf, run, length })
  runs = List.filled_by(heights.size, run => {
    length = survey.sum(holding => if holding.run == run { holding.length } else { 0 })
    run_of(length, 1, heights[run])
  })

  Library { shelves: copy shelves, runs, survey }
}

fn own_rooms(library: Library) -> List<Int> {
  List.filled_by(library.runs.size, run => Occupancy(library).own_room(run))
}

test "a shared shelf is divided at points that are rounded down" {
  library = surveyed(shelves_of([(32, 1)]), [1, 1, 1], [(0, 0, 10), (0, 1, 10), (0, 2, 10)])
  expect own_rooms(library) == [0, 1, 1]
}

test "a run owns the empty shelves inside it that clear it, and none beyond its ends" {
  shelves = shelves_of([(90, 2), (100, 2), (200, 2), (400, 1), (100, 2), (90, 2)])
  expect own_rooms(surveyed(shelves, [2], [(1, 0, 99), (4, 0, 98)])) == [203]
}

test "a shelf that's filled into its margin has no room, and its books keep their length" {
  shelves = [Shelf { name: "A", width: 100, clearance: 1, margin: 25 }]
  library = surveyed(shelves, [1, 1], [(0, 0, 80), (0, 1, 10)])
  expect own_rooms(library) == [0, 0]
  expect Occupancy(library).shelves_for(0, 1).map(shelf => shelf.usable()) == [80]
  expect Occupancy(library).shelves_for(0, 2).map(shelf => shelf.usable()) == [75]
}

test "the largest numbers don't overflow" {
  most = Int.max_value()
  library = surveyed(shelves_of([(most, 1)]), [1, 1], [(0, 0, most / 4), (0, 1, most / 4)])
  expect own_rooms(library) == [most / 4 + 1, most / 4 + 2]
}

test "rooms and areas are as in the model" (seed: u64) {
  library = samples.random_library(seed, each(4, 30, 300), margin: each(0, 3))
  occupancy = Occupancy(library)
  for first in 0..library.runs.size {
    expect occupancy.own_room(first) == model.own_room(library, first)
    for end in first + 1..=library.runs.size {
      var lengths = List.filled(occupancy.first_area_shelf(first), 0)
      for shelf in occupancy.shelves_for(first, end) { lengths.push(shelf.usable()) }
      lengths.grow_to(library.shelves.size, 0)
      expect lengths == model.shelving(library, first, end)
      expect occupancy.holdings(first, end) == library.survey.filter(it => first <= it.run < end)
    }
  }
}
