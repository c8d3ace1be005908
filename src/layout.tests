import ./samples { run_of, shelves_of }

// Returns the shelf, the run and the length of each holding.
fn spread_over(sizes: [(Int, Int)], runs: [Run], spaces: [Int]) -> List<(Int, Int, Int)> {
  spread(shelves_of(sizes), runs, [], spaces)
    .map(holding => (Int(holding.shelf), Int(holding.run), Int(holding.length)))
}

test "each of a run's shelves is equally full" {
  expect spread_over([(900, 1), (600, 1), (900, 1)], [run_of(1200, 1), run_of(100, 1)], [1800, 600])
    == [(0, 0, 600), (1, 0, 400), (2, 0, 200), (2, 1, 100)]
}

test "a tall run passes over a low shelf, and can use one of exactly its height" {
  expect spread_over([(900, 380), (900, 379), (900, 400)], [run_of(1000, 1, height: 380)], [1800])
    == [(0, 0, 500), (2, 0, 500)]
}

test "a run doesn't begin or end with a sliver, if it has room not to" {
  expect spread_over([(900, 1), (900, 1)], [run_of(890, 1), run_of(455, 1)], [890, 910])
    == [(0, 0, 890), (1, 1, 455)]
  expect spread_over([(900, 1), (900, 1)], [run_of(455, 1)], [910]) == [(0, 0, 455)]
  expect spread_over([(900, 1), (900, 1)], [run_of(905, 1)], [910]) == [(0, 0, 896), (1, 0, 9)]
}

test "shelves that are within a sliver of even are left as they are" {
  first = each(475, 476, 524, 525)
  survey = [
    Holding { shelf: 0, run: 0, length: first },
    Holding { shelf: 1, run: 0, length: 1000 - first },
  ]
  shelves = shelves_of([(900, 1), (900, 1)])
  expect spread(shelves, [run_of(1000, 1)], survey, [1800])[0].length
    == if first is 476 | 524 { first } else { 500 }
}
