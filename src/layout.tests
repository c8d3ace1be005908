import ./library { Run }
import ./samples { run_of, shelves_of }

// Returns the shelf, the run and the length of each holding.
fn spread_over(sizes: [(Int, Int)], runs: [Run], spaces: [Int]) -> List<(Int, Int, Int)> {
  stacks = Library { shelves: shelves_of(sizes), runs: copy runs, survey: [] }
  spread(stacks, spaces).map(holding => (Int(holding.shelf), Int(holding.run), Int(holding.length)))
}

test "each of a run's shelves is equally full" {
  expect spread_over([(900, 1), (600, 1), (900, 1)], [run_of(1200, 1), run_of(100, 1)], [1800, 600])
    == [(0, 0, 600), (1, 0, 400), (2, 0, 200), (2, 1, 100)]
}

test "a tall run passes over a low shelf, and can use one of exactly its height" {
  expect spread_over([(900, 380), (900, 379), (900, 400)], [run_of(1000, 1, height: 380)], [1800])
    == [(0, 0, 500), (2, 0, 500)]
}
