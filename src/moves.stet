// Finds an order of moves that clears the way.
//
// The books stay in order, so an arrangement is fixed by its loads, which are the lengths of books
// on each shelf. Books that go backward are moved from the first shelf on, and those that go
// forward from the last shelf back. That way a shelf has given up what it must before anything
// arrives.
part proofs/moves

import ./library { Positive }

// Carries books from the near end of one shelf to the near end of another.
pub data Move {
  from: Size,
  to: Size,
  position: Int,  // How many millimeters of the collection come before these books.
  length: Positive,
  fills_to: Int,  // The load on `to` afterward.
}

pub fn Move.is_forward(self) -> Bool { @to > @from }

// Returns moves, none longer than `longest`, that turn the loads `before` into `target`.
pub fn sequence(before: [Int], target: [Int], longest: Positive) -> List<Move> {
  require before.size == target.size, before.sum() == target.sum()
  require before.all(load => load >= 0), target.all(load => load >= 0)
  proved require before.sum() <= Int.max_value()
  claim never panics
  claim terminates
  claim loads_after(before, result) == target
  claim are_sound(before, result, target)
  claim every move in result { move.length <= longest }
  claim every move in result {
    move.to < target.size and 0 < move.fills_to <= target[move.to]
  }

  claim every move in result {
    goes_to_final_shelf(move, target) and is_to_new_shelf(move, before)
  }

  var shift = Shift { before, target, longest, loads: copy before, moves: [] }
  shift.sweep_backward()
  shift.sweep_forward()
  proof same_loads(shift.loads, target)
  shift.moves
}

pub spec fn loads_after(before: [Int], moves: [Move]) -> [Int] {
  last = moves.last() else return before
  moved(loads_after(before, moves[..moves.size - 1]), last)
}

spec fn moved(loads: [Int], move: Move) -> [Int] {
  if move.from >= loads.size or move.to >= loads.size { return loads }
  lifted = loads.with_item_at(move.from, loads[move.from] - move.length)
  lifted.with_item_at(move.to, lifted[move.to] + move.length)
}

// Each move is sound when its turn comes.
pub spec fn are_sound(before: [Int], moves: [Move], target: [Int]) -> Bool {
  last = moves.last() else return true
  earlier = moves[..moves.size - 1]
  are_sound(before, earlier, target) and is_sound(loads_after(before, earlier), last, target)
}

spec fn is_sound(loads: [Int], move: Move, target: [Int]) -> Bool {
  Move { from, to, position, length, fills_to } = move
  if from == to or from >= loads.size or to >= loads.size or target.size != loads.size {
    return false
  }

  books_are_there = length <= loads[from]
    and position
      == if to < from { books_before(loads, from) } else { books_before(loads, from + 1) - length }
  there_is_room = fills_to == loads[to] + length and fills_to <= target[to]
  books_are_there
    and there_is_room
    and is_clear_between(loads, move)
    and goes_to_final_shelf(move, target)
}

// The move passes no books.
pub spec fn is_clear_between(loads: [Int], move: Move) -> Bool {
  Move { from, to, .. } = move
  from != to
    and max(from, to) < loads.size
    and every between in min(from, to) + 1..max(from, to) { loads[between] == 0 }
}

pub spec fn goes_to_final_shelf(move: Move, target: [Int]) -> Bool {
  books_before(target, move.to) <= move.position
    and move.position + move.length <= books_before(target, move.to + 1)
}

// None of the move's books were on its shelf `to` before the shift.
pub spec fn is_to_new_shelf(move: Move, before: [Int]) -> Bool {
  move.position + move.length <= books_before(before, move.to)
    or books_before(before, move.to + 1) <= move.position
}

pub spec fn books_before(loads: [Int], shelf: Int) -> Int {
  if 0 < shelf <= loads.size { books_before(loads, shelf - 1) + loads[shelf - 1] } else { 0 }
}

// A shift that's under way.
type Shift { before: [Int], target: [Int], longest: Positive, loads: List<Int>, moves: List<Move> }
  claim @loads == loads_after(@before, @moves) and are_sound(@before, @moves, @target)
  claim every move in @moves { move.length <= @longest }
  claim every move in @moves {
    move.to < @target.size and 0 < move.fills_to <= @target[move.to]
  }
  claim every move in @moves {
    goes_to_final_shelf(move, @target) and is_to_new_shelf(move, @before)
  }
  claim @loads.size == @target.size and @loads.sum() == @target.sum() <= Int.max_value()
  claim @loads.all(load => load >= 0) and @target.all(load => load >= 0)

fn Shift.sweep_backward(edit self) {
  proved require @loads == @before
  claim is_not_overshot(@before, @loads, @target)

  // No books are left beyond their final shelf.
  claim every shelf in 0..=@loads.size {
    books_before(@loads, shelf) >= books_before(@target, shelf)
  }

  // `end` is where the books on `to` end in the collection, and `goal` is where they should.
  var from = 0, end = 0, goal = 0
  for to in 0..@target.size {
    invariant end == books_before(@loads, to) and goal == books_before(@target, to)
    invariant from <= @loads.size and every between in to..from { @loads[between] == 0 }
    invariant is_not_overshot(@before, @loads, @target)
    invariant every shelf in 0..=@loads.size {
      books_before(@loads, shelf) >= books_before(@before, shelf)
    }

    proof within_the_collection(@loads)
    proof within_the_collection(@target)
    end += @loads[to]
    goal += @target[to]
    from = max(from, to + 1)
    while end < goal {
      invariant end == books_before(@loads, to + 1)
      invariant every shelf in 0..=to {
        books_before(@loads, shelf) >= books_before(@target, shelf)
      }

      invariant is_not_overshot(@before, @loads, @target)
      invariant every shelf in 0..=@loads.size {
        books_before(@loads, shelf) >= books_before(@before, shelf)
      }

      invariant to < from <= @loads.size and every between in to + 1..from { @loads[between] == 0 }

      // The books that are still to come are on a later shelf.
      proof across_empty_shelves(@loads, to + 1, from)
      proof within_the_collection(@loads)
      length = min(min(goal - end, @loads[from]), @longest)
      if length == 0 {
        from += 1
      } else {
        proof earlier_shelves_start_earlier(@target, from)
        proof later_shelves_start_later(@target, to + 1)
        @carry(Move { from, to, position: end, length, fills_to: @loads[to] + length })
        end += length
      }
    }
  }
}

fn Shift.sweep_forward(edit self) {
  proved require is_not_overshot(@before, @loads, @target)
  proved require every shelf in 0..=@loads.size {
    books_before(@loads, shelf) >= books_before(@target, shelf)
  }

  claim every shelf in 0..=@loads.size {
    books_before(@loads, shelf) == books_before(@target, shelf)
  }

  // `start` is where the books on `to` start in the collection, and `goal` is where they should.
  proof within_the_collection(@target)
  var from: Int = @target.size, start = @target.sum(), goal = @target.sum()
  proof all_books(@loads)
  proof all_books(@target)  // Both hold the whole collection, so they agree at the far end.
  for to in reverse 0..@target.size {
    invariant start == goal and goal == books_before(@target, to)
    invariant is_settled_from(@loads, @target, to)
    invariant is_not_overshot(@before, @loads, @target)

    // The shelves that have been emptied lie between the two, so no books are passed.
    invariant from >= -1 and every between in from + 1..to { @loads[between] == 0 }

    start -= @loads[to]
    goal -= @target[to]
    from = min(from, to - 1)
    while start > goal {
      invariant start == books_before(@loads, to)
      invariant is_settled_from(@loads, @target, to + 1)
      invariant is_not_overshot(@before, @loads, @target)

      proof across_empty_shelves(@loads, from + 1, to)
      proof within_the_collection(@target)
      length = min(min(start - goal, @loads[from]), @longest)
      if length == 0 {
        from -= 1
      } else {
        proof earlier_shelves_start_earlier(@target, to)
        start -= length
        @carry(Move { from, to, position: start, length, fills_to: @loads[to] + length })
      }
    }
  }
}

// No books have been carried backward past their final shelf.
spec fn is_not_overshot(before: [Int], loads: [Int], target: [Int]) -> Bool {
  every shelf in 0..=loads.size {
    books_before(loads, shelf) <= max(books_before(before, shelf), books_before(target, shelf))
  }
}

// No books are beyond their final shelf, and the shelves from `first` on are finished.
spec fn is_settled_from(loads: [Int], target: [Int], first: Int) -> Bool {
  every shelf in 0..=loads.size {
    books_before(loads, shelf) >= books_before(target, shelf)
      and (shelf < first or books_before(loads, shelf) == books_before(target, shelf))
  }
}

fn Shift.carry(edit self, move: Move) {
  proved require is_sound(@loads, move, @target) and move.length <= @longest
  proved require is_to_new_shelf(move, @before)
  claim @loads == moved(old @loads, move)
  claim every shelf in 0..=@loads.size {
    books_before(@loads, shelf) == books_before(old @loads, shelf) + gain_before(move, shelf)
  }

  @loads[move.from] -= move.length
  @loads[move.to] += move.length
  @moves.push(move)
}

spec fn gain_before(move: Move, shelf: Int) -> Int {
  (if move.to < shelf { move.length } else { 0 })
    - (if move.from < shelf { move.length } else { 0 })
}
