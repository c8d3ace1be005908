fn steps(before: [Int], target: [Int], longest: Positive = 99) -> Text {
  sequence(before, target, longest).map(move => "{move.length}: {move.from}>{move.to}").join(", ")
}

test "a forward shift starts at the far end" {
  expect steps([9, 9, 0], [6, 6, 6]) == "6: 1>2, 3: 0>1"
}

test "a backward shift starts at the near end" {
  expect steps([0, 9, 9], [6, 6, 6]) == "6: 1>0, 3: 2>1"
}

test "a jam opens both ways, and a gap closes from both sides" {
  expect steps([0, 9, 0], [3, 3, 3]) == "3: 1>0, 3: 1>2"
  expect steps([4, 0, 0, 0, 5], [0, 0, 9, 0, 0]) == "5: 4>2, 4: 0>2"
}

test "a shelf that's more than a cartload takes several moves" {
  expect steps([9, 0], [0, 9], longest: 4) == "4: 0>1, 4: 0>1, 1: 0>1"
}

test "books that are already in place aren't moved" {
  expect steps([5, 0, 7], [5, 0, 7]) == ""
  expect steps([], []) == ""
}
