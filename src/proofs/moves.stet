// Lemmas about where each shelf's books start in the collection.
part of moves

proof fn move_shifts_starts(loads: [Int], move: Move, last: Int) {
  require move.from < loads.size, move.to < loads.size, 0 <= last <= loads.size
  claim every shelf in 0..=last {
    books_before(moved(loads, move), shelf) == books_before(loads, shelf) + gain_before(move, shelf)
  }

  if last > 0 { move_shifts_starts(loads, move, last - 1) }
}

proof fn across_empty_shelves(loads: [Int], first: Int, end: Int) {
  require 0 <= first <= end <= loads.size, every shelf in first..end { loads[shelf] == 0 }
  claim every shelf in first..=end { books_before(loads, shelf) == books_before(loads, first) }

  if first < end { across_empty_shelves(loads, first, end - 1) }
}

proof fn earlier_shelves_start_earlier(loads: [Int], last: Int) {
  require 0 <= last <= loads.size, loads.all(load => load >= 0)
  claim every shelf in 0..=last { books_before(loads, shelf) <= books_before(loads, last) }

  if last > 0 { earlier_shelves_start_earlier(loads, last - 1) }
}

proof fn all_books(loads: [Int]) {
  claim books_before(loads, loads.size) == loads.sum()

  books_before_is_a_sum(loads, loads.size)
}

proof fn books_before_is_a_sum(loads: [Int], shelf: Int) {
  require 0 <= shelf <= loads.size
  claim books_before(loads, shelf) == loads[..shelf].sum()

  if shelf > 0 { books_before_is_a_sum(loads, shelf - 1) }
}

proof fn same_loads(loads: [Int], target: [Int]) {
  require loads.size == target.size
  require every shelf in 0..=loads.size {
    books_before(loads, shelf) == books_before(target, shelf)
  }

  claim loads == target

  prove every shelf in 0..loads.size { loads[shelf] == target[shelf] } by {
    prove books_before(loads, shelf + 1) == books_before(target, shelf + 1)
  }
}
