import ./library { Library }
import ./samples { run_of, shelves_of }

test "room is in proportion to growth" {
  runs = [run_of(100, 10), run_of(100, 0), run_of(200, 50)]
  expect allot(shelves_of([(500, 1), (500, 1)]), runs) == [200, 100, 700]
}

test "a run that's hemmed in doesn't hold the others back" {
  shelves = shelves_of([(1000, 1), (110, 2), (500, 1)])
  runs = [run_of(100, 1), run_of(100, 3), run_of(100, 99, height: 2), run_of(100, 1)]
  expect allot(shelves, runs) == [300, 700, 110, 500]
}

test "if nothing grows, room is in proportion to length" {
  expect allot(shelves_of([(800, 1)]), [run_of(100, 0), run_of(300, 0)]) == [200, 600]
}

test "the largest numbers don't overflow" {
  most = Int.max_value()
  expect allot(shelves_of([(most, 1)]), [run_of(1, most), run_of(1, 0)]) == [most - 1, 1]
}

test "the first run that doesn't fit is named" {
  folios = run_of(300, 1, height: 2)
  expect allot(shelves_of([(400, 2), (900, 1)]), [run_of(150, 1), folios]) fails DoesNotFit {
    short: 50,
    run: Run { height: 2, .. },
  }
}

// The model shelves one millimeter at a time.
fn can_shelve(cells: [Int], runs: [Run], spaces: [Int]) -> Bool {
  var next = 0
  for index, run in runs {
    for _ in 0..spaces[index] {
      while next < cells.size and cells[next] < run.height { next += 1 }
      if next == cells.size { return false }
      next += 1
    }
  }

  true
}

test "no run could get more room, even by taking it from runs with more years of it" (seed: u64) {
  (max_width, max_shelves) = each((3, 12), (12, 12), (60, 12), (20, 150))
  library = samples.random_library(seed, max_width, max_shelves, margin: each(0, 1))
  runs = library.runs
  cells = samples.clearances(library.shelves)
  if not can_shelve(cells, runs, runs.map(run => Int(run.length))) {
    expect allot(library.shelves, runs) fails DoesNotFit { .. }
    return
  }

  spaces = allot(library.shelves, runs)
  expect can_shelve(cells, runs, spaces)
  for index, run in runs {
    expect spaces[index] >= run.length

    // Cut every run down to the years that this one would have with a millimeter more.
    room = spaces[index] + 1 - run.length
    var fairer = copy spaces
    if run.growth > 0 {
      for other_index, other in runs {
        fairer[other_index] =
          min(spaces[other_index], other.length + (room * other.growth).ceil_div(run.growth))
      }
    }

    fairer[index] = spaces[index] + 1
    expect not can_shelve(cells, runs, fairer)
  }
}

// The room that `allot` gives each run, or none if they don't fit.
fn rooms_allotted(shelves: [Shelf], runs: [Run]) -> List<NonNegative>? {
  spaces = allot(shelves, runs) catch _ { return none }
  List.filled_by(runs.size, at => NonNegative(spaces[at] - runs[at].length))
}

test "would_meet can tell to the millimeter what allot gives" (seed: u64) {
  Library { shelves, runs, .. } = samples.random_library(seed, each(3, 12, 60), max_shelves: 20)
  no_needs = runs.map(_ => NonNegative(0))
  rooms = rooms_allotted(shelves, runs) else {
    expect not would_meet(shelves, runs, no_needs)
    return
  }

  expect would_meet(shelves, runs, rooms)
  for at, given in rooms {
    var needs = copy no_needs
    needs[at] = given
    expect would_meet(shelves, runs, needs)
    needs[at] += 1
    expect not would_meet(shelves, runs, needs)
  }
}

test "would_meet agrees with allot on whole years" (seed: u64) {
  Library { shelves, runs, .. } = samples.random_library(seed, each(12, 60, 900), max_shelves: 20)
  rooms = rooms_allotted(shelves, runs) else return
  for years in [1, 2, 5, 30] {
    // Each run needs its whole years up to that many, and then one run needs a year more.
    needs = List.filled_by(runs.size, at => {
      growth = runs[at].growth
      NonNegative(if growth == 0 { 0 } else { growth * min(years, rooms[at] / growth) })
    })

    for at, run in runs {
      var more = copy needs
      more[at] += run.growth
      expect would_meet(shelves, runs, more) == (more[at] <= rooms[at])
    }
  }
}
