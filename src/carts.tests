// Returns each cartload's stretch and length.
fn loaded(before: [Int], target: [Int], capacity: Positive) -> List<(Int, Int)> {
  load(moves.sequence(before, target, capacity), capacity)
    .map(cartload => (cartload.stretch, cartload.length()))
}

test "a cart takes as many whole moves as it can" {
  expect loaded([0, 5, 5, 5], [5, 5, 5, 0], 10) == [(1, 10), (1, 5)]
  expect loaded([5, 5, 5, 0], [0, 5, 5, 5], 9) == [(1, 5), (1, 5), (1, 5)]
}

test "a new stretch starts where the direction changes, or past books that stay" {
  expect loaded([0, 9, 0], [3, 4, 2], 99) == [(1, 3), (2, 2)]
  expect loaded([0, 5, 0, 5], [1, 4, 2, 3], 99) == [(1, 1), (2, 2)]
  expect loaded([5, 0, 5, 0], [4, 1, 3, 2], 99) == [(1, 2), (2, 1)]
}
