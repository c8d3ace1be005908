import ./moves

test "checkpoints come early, then regularly, and at the end of each stretch" {
  cartloads = carts.load(moves.sequence([0, 26, 0], [3, 0, 23], 1), 1)
  var due = List<Int>()
  for stretch in carts.stretches(cartloads) {
    for cartload in stretch.cartloads {
      if is_due(stretch, cartload, 10) { due.push(cartload.number) }
    }
  }

  expect due == [1, 2, 3, 4, 5, 7, 11, 13, 23, 26]
}

// Does what the worksheet says: fills each shelf from the stretch's next books, wherever they are.
fn work(edit real: List<Int>, stretch: Stretch, cartload: Cartload) {
  for move in cartload.moves {
    var source: Int = move.to
    while real[move.to] < move.fills_to and source != stretch.finishing_shelf() {
      source += (move.from - move.to).sign()
      length = min(real[source], move.fills_to - real[move.to])
      real[source] -= length
      real[move.to] += length
    }
  }
}

test "a mismeasured shelf shows from the cartload that empties it, and a small error never does" {
  var before = List.filled(4, 0) + List.filled(8, 900), target = List.filled(12, 600)
  var wrong_shelf = each(4..12)
  if each(false, true) {
    before.reverse()
    wrong_shelf = 11 - wrong_shelf
  }

  error = each(-200, -51, -50, 0, 50, 51, 200)
  var real = copy before, planned = copy before, is_passed = false
  real[wrong_shelf] += error

  capacity = each(600, 900, 2000)
  cartloads = carts.load(moves.sequence(before, target, capacity), capacity)
  stretch = Stretch { cartloads }
  for cartload in cartloads {
    work(edit real, stretch, cartload)
    cartload.apply(edit planned)
    is_passed =
      is_passed or planned[wrong_shelf] == 0 or cartload.moves.any(move => move.to == wrong_shelf)

    checkpoint = Checkpoint(stretch, cartload, planned, 50)
    measured = real[checkpoint.first_shelf..checkpoint.last_shelf + 1].sum()
    if error.abs() <= 50 {
      expect not checkpoint.is_drifting(measured, 0)
    } else if is_passed {
      expect checkpoint.is_drifting(measured, 0)
    }
  }
}

test "a shift that follows its plan passes every checkpoint exactly" (shelves: List<(u8, u8)>) {
  var real = shelves.map(((load, _)) => Int(load))
  var planned = copy real
  target = shelves.sorted_by(((_, rank)) => rank).map(((load, _)) => Int(load))
  cartloads = carts.load(moves.sequence(real, target, 100), 100)
  for stretch in carts.stretches(cartloads) {
    for cartload in stretch.cartloads {
      work(edit real, stretch, cartload)
      cartload.apply(edit planned)
      checkpoint = Checkpoint(stretch, cartload, planned, 20)
      expect real[checkpoint.first_shelf..checkpoint.last_shelf + 1].sum() == checkpoint.expected
    }
  }

  expect real == target
}
